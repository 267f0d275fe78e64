// The assessment's file on disk, and the text report beside it.
import file_details
import io
import sha256
import ./checksum

pub type StorageError = io(io.Error) | changed_elsewhere

pub StorageError is Shown {
  fn text(self) -> LogLine {
    match self {
      :io(problem) => "{problem}"
      :changed_elsewhere => "something else has changed the file"
    }
  }
}

// The hash of what this run last read from the file or wrote to it, if there was anything.
pub type Ownership { hash: [u8; 32]? }

// A file that has gone holds nobody else's work.
pub fn Ownership.covers(self, contents: [u8]?) -> Bool {
  bytes = contents else return true
  @hash == sha256.sha256(bytes)
}

// Returns the file's contents, or none if it doesn't exist yet.
pub fn read(path: Path) -> (List<u8>?, Ownership) {
  contents = io.read(path) catch e {
    if e.reason is :missing { return (none, Ownership { hash: none }) }
    fail StorageError.io(e)
  }

  hash = sha256.sha256(contents)
  (contents, Ownership { hash })
}

// Replaces the file all at once, unless it holds something that this run didn't last read or write.
pub fn save(path: Path, edit ownership: Ownership, contents: Str, may_create: Bool = true) {
  owned = ownership
  replace_file(
    path,
    contents,
    check_before: existing => {
      if not owned.covers(existing) { fail StorageError.changed_elsewhere }
      if existing is none and not may_create { fail io.error(path, :missing) }
    },
    check_after: () => {},
    on_written: () => ownership.hash = sha256.sha256(contents),
  ) catch io.Error(e) {
    fail StorageError.io(e)
  }
}

pub type ReportError = io(io.Error) | is_assessment(Path) | taken(Path)

pub ReportError is Shown {
  fn text(self) -> LogLine {
    match self {
      :io(problem) => "{problem}"
      :is_assessment(path) => "{path} is the assessment's own file"
      :taken(path) => "{path} was edited, or isn't this assessment's report. Move it first"
    }
  }
}

// Writes a report of the file `assessment` all at once. It replaces nothing but the report whose
// checksum is `last_report`, unchanged, and leaves the new one's there.
pub fn save_report(path: Path, assessment: Path, edit last_report: Text?, text: Str) {
  claim never uses files except [files.read, io.update, io.remove]
  claim before io.update(target, _, _, _) { target.bytes == path.bytes }
  claim before io.remove(target, _) { target.bytes == path.bytes and io.update returned _ }
  claim if succeeds { io.update returned _ and io.remove never called }

  replaceable = last_report
  new_report = checksum.of(text, assessment)
  {
    if io.is_within(assessment, path) { fail ReportError.is_assessment(path) }
    if file_details.metadata(path, follow: false) is some(found) and found.kind is not :file {
      fail ReportError.taken(path)
    }

    replace_file(
      path,
      concat([text, checksum.line(new_report)]),
      check_before: existing => {
        bytes = existing else return
        is_mine = replaceable is some(sum) and checksum.matches(bytes, assessment, sum)
        if not is_mine { fail ReportError.taken(path) }
      },
      // On a disk that ignores case, frog.txt turns out to be the file of a new frog.TXT.
      check_after: () => if io.is_same_file(path, assessment) {
        io.remove(path)
        fail ReportError.is_assessment(path)
      },
      on_written: () => last_report = new_report,
    )
  } catch io.Error(e) {
    fail ReportError.io(e)
  }
}

// Replaces a file all at once. `check_before` is given what the file holds, and either check fails
// to refuse the write.
//
// A write that fails, or that a signal cuts short, may still have replaced the file, so
// `on_written` can be called even then. If the file can't be read to find out, it counts as someone
// else's.
fn replace_file<E>(
  path: Path,
  contents: [u8],
  check_before: readonly fn([u8]?) fails E | io.Error,
  check_after: fn() fails E | io.Error,
  on_written: fn(),
) {
  var was_tried = false
  {
    io.update(path, wait: 2s, existing => {
      check_before(existing)
      was_tried = true
      copy contents
    })

    check_after()
  } catch io.Error(e) {
    if was_tried and holds(path, contents) { on_written() }
    fail e
  }

  on_written()
}

fn holds(path: Path, contents: [u8]) -> Bool {
  (as_cleanup(() => io.read(path)) == contents) catch _ { false }
}
