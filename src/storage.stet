// The assessment's file on disk.
import io
import sha256

pub type StorageError = io(io.Error) | changed_elsewhere

pub StorageError is Shown {
  fn text(self) -> LogLine {
    match self {
      :io(problem) => "{problem}"
      :changed_elsewhere => "something else has changed the file"
    }
  }
}

// The hashes of what the file may hold if nobody else has changed it. There's more than one after a
// save that failed, since that may still have replaced the file.
pub type Ownership { hashes: Set<[u8; 32]> }

// Returns the file's contents, or none if it doesn't exist yet.
pub fn read(path: Path) -> (List<u8>?, Ownership) {
  contents = io.read(path) catch e {
    if e.reason is :missing { return (none, Ownership { hashes: Set() }) }
    fail StorageError.io(e)
  }

  hash = sha256.sha256(contents)
  (contents, Ownership { hashes: Set.of([hash]) })
}

// Replaces the file all at once, unless it holds something that this run didn't read or write.
pub fn save(path: Path, edit ownership: Ownership, contents: Str) {
  hash = sha256.sha256(contents)
  _ = ownership.hashes.add(hash)
  io.update(path, wait: 2s, existing => {
    if existing is some(bytes) and not ownership.hashes.has(sha256.sha256(bytes)) {
      fail StorageError.changed_elsewhere
    }

    copy contents.bytes
  }) catch io.Error(e) {
    fail StorageError.io(e)
  }

  ownership.hashes = Set.of([hash])
}
