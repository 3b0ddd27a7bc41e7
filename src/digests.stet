// Tells files apart by their contents. Artwork is large and is looked at on every pass, so a file
// is only read again when the system says that it has been touched.
import codec
import file_details
import io
import sha256
import system { FileTime }

// The system sets `changed` at every write, even one that puts `modified` back, as `cp -p` does.
data Version { device: Int, inode: Int, size: Int, modified: FileTime, changed: FileTime }

// A second write within one tick of the disk's clock leaves a file's times as they were.
const longest_tick = 2s

pub type Digests { current: Map<Version, Text> = Map(), previous: Map<Version, Text> = Map() }

pub fn Digests.new() -> Digests { Digests {} }

// Forgets the files that haven't been asked about since the last call.
pub fn Digests.forget_unused(edit self) { @previous = replace(edit @current, Map()) }

pub fn of_bytes(bytes: [u8]) -> Text { codec.hex(sha256.sha256(bytes)) }

// Passes a file to `each_chunk`, and returns the digest of just what it passed.
pub fn read_through(folder: io.Folder, path: Str, each_chunk: fn([u8]) fails io.Error) -> Text {
  var hash = sha256.Sha256.new()
  folder.open(path).read_with(chunk => {
    hash.add(chunk)
    each_chunk(chunk)
  })

  codec.hex(hash.digest())
}

pub fn Digests.of_file(edit self, folder: io.Folder, path: Str) -> Text {
  now = Clock.now()
  version = version_of(folder, path)
  digest =
    copy (@current.get(version) else @previous.get(version) else read_whole(folder, path, version))
  if version.changed.moment() + longest_tick < now { @current[version] = digest }
  digest
}

fn read_whole(folder: io.Folder, path: Str, version: Version) -> Text {
  digest = read_through(folder, path, _ => {})
  if version_of(folder, path) != version { fail folder.error(path, :changed) }
  digest
}

fn version_of(folder: io.Folder, path: Str) -> Version {
  found = file_details.metadata_in(folder, path) else fail folder.error(path, :missing)
  Version {
    device: found.device,
    inode: found.inode,
    size: found.size,
    modified: found.modified,
    changed: found.changed,
  }
}
