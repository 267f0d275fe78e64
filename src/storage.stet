// The assessment's file on disk, and the text report beside it.
import codec
import file_details
import io
import sha256

pub type StorageError = io(io.Error) | changed_elsewhere

pub StorageError is Shown {
  fn text(self) -> LogLine {
    match self {
      :io(problem) => "{problem}"
      :changed_elsewhere => "something else has changed the file"
    }
  }
}

// The hash of what this run last read from the file or wrote to it, if there was anything.
pub type Ownership { hash: [u8; 32]? }

// A file that has gone holds nobody else's work.
pub fn Ownership.covers(self, contents: [u8]?) -> Bool {
  bytes = contents else return true
  @hash == sha256.sha256(bytes)
}

// Returns the file's contents, or none if it doesn't exist yet.
pub fn read(path: Path) -> (List<u8>?, Ownership) {
  contents = io.read(path) catch e {
    if e.reason is :missing { return (none, Ownership { hash: none }) }
    fail StorageError.io(e)
  }

  hash = sha256.sha256(contents)
  (contents, Ownership { hash })
}

// Replaces the file all at once, unless it holds something that this run didn't last read or write.
pub fn save(path: Path, edit ownership: Ownership, contents: Str, may_create: Bool = true) {
  var was_tried = false
  io.update(path, wait: 2s, existing => {
    if not ownership.covers(existing) { fail StorageError.changed_elsewhere }
    if existing is none and not may_create { fail io.error(path, :missing) }
    was_tried = true
    copy contents.bytes
  }) catch io.Error(e) {
    if was_tried and is_written(path, contents) { ownership.hash = sha256.sha256(contents) }
    fail StorageError.io(e)
  }

  ownership.hash = sha256.sha256(contents)
}

// A write that failed, or that a signal cut short, may still have replaced the file. If it can't be
// read to find out, it has to count as someone else's.
fn is_written(path: Path, contents: [u8]) -> Bool {
  (as_cleanup(() => io.read(path)) == contents) catch _ { false }
}

pub type ReportError = io(io.Error) | is_assessment(Path) | taken(Path)

pub ReportError is Shown {
  fn text(self) -> LogLine {
    match self {
      :io(problem) => "{problem}"
      :is_assessment(path) => "{path} is the assessment's own file"
      :taken(path) => "{path} was edited, or isn't this assessment's report. Move it first"
    }
  }
}

// Writes a report of the file `assessment` all at once. It replaces nothing but the report whose
// checksum is `last_report`, unchanged, and leaves the new one's there.
pub fn save_report(path: Path, assessment: Path, edit last_report: Text?, text: Str) {
  claim never uses files except [files.read, io.update, io.remove]
  claim before io.update(target, _, _, _) { target.bytes == path.bytes }
  claim before io.remove(target, _) { target.bytes == path.bytes and io.update returned _ }
  claim if succeeds { io.update returned _ and io.remove never called }

  ending = ending_of(assessment)
  new_report = checksum(text.bytes, ending)
  contents = concat([text, last_line(new_report)])
  var was_tried = false
  {
    if io.is_within(assessment, path) { fail ReportError.is_assessment(path) }
    if file_details.metadata(path, follow: false) is some(found) and found.kind is not :file {
      fail ReportError.taken(path)
    }

    io.update(path, wait: 2s, existing => {
      if existing is some(bytes) and not is_report(bytes, ending, last_report) {
        fail ReportError.taken(path)
      }

      was_tried = true
      contents
    })

    // On a disk that ignores case, frog.txt turns out to be the file of a new frog.TXT.
    if io.is_same_file(path, assessment) {
      io.remove(path)
      fail ReportError.is_assessment(path)
    }
  } catch io.Error(e) {
    if was_tried and is_written(path, contents) { last_report = new_report }
    fail ReportError.io(e)
  }

  last_report = new_report
}

// A copy such as frog.bak has the same last report as frog.json, and differs only in this.
fn ending_of(assessment: Path) -> List<u8> {
  name = assessment.name() else return []
  copy (name.bytes.cut_last('.').1 else [])
}

fn checksum(text: [u8], ending: [u8]) -> Text {
  codec.hex(sha256.sha256(concat([ending, "/", text]))[..8])
}

fn last_line(sum: Str) -> Text { "\nChecksum: {sum}\n" }

fn is_report(contents: [u8], ending: [u8], expected: Text?) -> Bool {
  sum = expected else return false
  contents.strip_suffix(last_line(sum)) is some(text) and checksum(text, ending) == sum
}
