// Each run's folder has a manifest, by which it's known wherever it's dragged and whatever it's
// renamed to.
import json { Json }
import ./orders { FileDigest, Order }

pub const file_name = "run.json"

// `files` has the folder's other files.
pub data Manifest { name: Text, jobs: List<Order>, files: List<FileDigest> }

pub Manifest is Json { is_saved = true }

// So the orders that are frozen are those that the run was made from.
claim every manifest: Manifest {
  json.decode_saved<Manifest>(json.encode(manifest)) == manifest
}

// The rest of a run's folder.
pub const ticket_name = "ticket.txt"
pub const drawing_name = "sheet.svg"
pub const artwork_name = "artwork"
