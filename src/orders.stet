// An order, as it stood when its folder was read. Two orders are equal only if nothing was edited.
import json { Json }
import ./notes { Note }

// `name` is the file's path below its order's or its run's folder.
pub data FileDigest { name: Text, sha256: Text }

pub FileDigest is Json

// `name` is the folder's name, and is what identifies a job.
pub data Order { name: Text, note: Note, artwork: List<FileDigest> }

pub Order is Json
