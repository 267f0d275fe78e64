// The assessment's file and the text report beside it, and what a window may overwrite there.
import file_details
import io
import sha256
import ./assessment { Assessment }
import ./checksum
import ./file_format
import ./findings { Findings }

// What a window may overwrite: the assessment that it last read or wrote, and that assessment's
// last text report.
pub type Ownership {
  // The hash of what the window last read from the assessment's file or wrote to it, if anything.
  hash: [u8; 32]?,
  // The checksum of the last text report, and the one in the assessment's file. They differ while
  // there's no file to record it in, or if that has failed.
  last_report: Text?,
  recorded_report: Text?,
}

// Returns what a window owns once it has read these contents, which have this record of a report.
pub fn Ownership.of(contents: [u8]?, record: Text? = none) -> Ownership {
  hash = contents.map(bytes => sha256.sha256(bytes))
  Ownership { hash, last_report: record, recorded_report: record }
}

// A file that has gone holds nobody else's work.
fn Ownership.covers(self, contents: [u8]?) -> Bool {
  bytes = contents else return true
  @hash == sha256.sha256(bytes)
}

// Returns whether the file would be this window's if it still had the record that the window knows.
fn Ownership.covers_all_but_record(self, contents: [u8]) -> Bool {
  restored = file_format.with_last_report(contents, @recorded_report) catch _ { return false }
  @covers(restored.bytes)
}

fn Ownership.covers_report(self, contents: [u8], assessment: Path) -> Bool {
  @last_report is some(sum) and checksum.matches(contents, assessment, sum)
}

pub type StorageError = io(io.Error) | changed_elsewhere

pub StorageError is Shown {
  fn text(self) -> LogLine {
    match self {
      :io(problem) => "{problem}"
      :changed_elsewhere => "something else has changed the file"
    }
  }
}

// Returns the file's contents, or none if it doesn't exist.
pub fn read(path: Path) -> List<u8>? {
  io.read(path) catch e {
    if e.reason is :missing { return none }
    fail StorageError.io(e)
  }
}

// Reads the assessment's file, and fails if something else has changed the assessment there. A w in
// another window changes only the record of the last report, which this window then takes over.
fn check_and_take_over_record(path: Path, edit ownership: Ownership) -> List<u8>? {
  contents = read(path) else return none
  if ownership.covers(contents) { return contents }

  theirs = file_format.recorded_report(contents)
  if theirs == ownership.recorded_report or not ownership.covers_all_but_record(contents) {
    fail StorageError.changed_elsewhere
  }

  ownership = Ownership.of(contents, theirs)
  contents
}

// Saves the assessment with the record of its last report, unless something else has changed it.
pub fn save(path: Path, edit ownership: Ownership, entered: Assessment, found: Findings) {
  loop {
    _ = check_and_take_over_record(path, edit ownership)

    // Another window's w may come between the checking and the replacing.
    contents = file_format.encode(entered, found, ownership.last_report)
    replace_assessment(path, edit ownership, contents) catch :changed_elsewhere { continue }
    break
  }

  ownership.recorded_report = ownership.last_report
}

// Lets a later run know the last report. It isn't the assessor's work, so this doesn't create the
// file, and a failure only means that such a run won't replace the report.
pub fn record_report(path: Path, edit ownership: Ownership) {
  claim never uses files except [files.read, replace_assessment]
  claim before replace_assessment(_, _, contents, may_create) {
    not may_create and any file_format.with_last_report(was, _) returned recorded {
      contents == recorded and any check_and_take_over_record returned found { found == was }
    }
  }

  if ownership.last_report == ownership.recorded_report { return }

  {
    bytes = check_and_take_over_record(path, edit ownership) else return
    contents = file_format.with_last_report(bytes, ownership.last_report)
    replace_assessment(path, edit ownership, contents, may_create: false)
    ownership.recorded_report = ownership.last_report
  } catch _ {}
}

// Replaces the file, unless it holds something that this window didn't last read or write.
fn replace_assessment(
  path: Path,
  edit ownership: Ownership,
  contents: Str,
  may_create: Bool = true,
) {
  owned = ownership
  replace_file(
    path,
    contents,
    check_before: existing => {
      if not owned.covers(existing) { fail StorageError.changed_elsewhere }
      if existing is none and not may_create { fail io.error(path, :missing) }
    },
    check_after: () => {},
    on_written: () => ownership.hash = sha256.sha256(contents),
  ) catch io.Error(e) {
    fail StorageError.io(e)
  }
}

pub type ReportError = io(io.Error) | assessment_changed | is_assessment(Path) | taken(Path)

pub ReportError is Shown {
  fn text(self) -> LogLine {
    match self {
      :io(problem) => "{problem}"
      :assessment_changed => "something else has changed the assessment"
      :is_assessment(path) => "{path} is the assessment's own file"
      :taken(path) => "{path} was edited, or isn't this assessment's report. Move it first"
    }
  }
}

// Writes a report of the file `assessment`, unless something else has changed that assessment.
pub fn save_report(path: Path, assessment: Path, edit ownership: Ownership, text: Str) {
  _ = check_and_take_over_record(assessment, edit ownership) catch e {
    fail match e {
      :io(problem) => ReportError.io(problem)
      :changed_elsewhere => ReportError.assessment_changed
    }
  }

  replace_report(path, assessment, edit ownership, text)
}

// Replaces nothing but the assessment's last report, unchanged.
fn replace_report(path: Path, assessment: Path, edit ownership: Ownership, text: Str) {
  claim never uses files except [files.read, io.update, io.remove]
  claim before io.update(target, _, _, _) { target.bytes == path.bytes }
  claim before io.remove(target, _) { target.bytes == path.bytes and io.update returned _ }
  claim if succeeds { io.update returned _ and io.remove never called }

  owned = ownership
  new_report = checksum.of(text, assessment)
  {
    if io.is_within(assessment, path) { fail ReportError.is_assessment(path) }
    if file_details.metadata(path, follow: false) is some(found) and found.kind is not :file {
      fail ReportError.taken(path)
    }

    replace_file(
      path,
      concat([text, checksum.line(new_report)]),
      check_before: existing => if existing is some(bytes) {
        if not owned.covers_report(bytes, assessment) { fail ReportError.taken(path) }
      },
      // On a disk that ignores case, frog.txt turns out to be the file of a new frog.TXT.
      check_after: () => if io.is_same_file(path, assessment) {
        io.remove(path)
        fail ReportError.is_assessment(path)
      },
      on_written: () => ownership.last_report = new_report,
    )
  } catch io.Error(e) {
    fail ReportError.io(e)
  }
}

// Replaces a file all at once. `check_before` is given what the file holds, and either check fails
// to refuse the write.
//
// A write that fails, or that a signal cuts short, may still have replaced the file, so
// `on_written` can be called even then. If the file can't be read to find out, it counts as someone
// else's.
fn replace_file<E>(
  path: Path,
  contents: [u8],
  check_before: readonly fn([u8]?) fails E | io.Error,
  check_after: fn() fails E | io.Error,
  on_written: fn(),
) {
  var was_tried = false
  {
    io.update(path, wait: 2s, existing => {
      check_before(existing)
      was_tried = true
      copy contents
    })

    check_after()
  } catch io.Error(e) {
    if was_tried and holds(path, contents) { on_written() }
    fail e
  }

  on_written()
}

fn holds(path: Path, contents: [u8]) -> Bool {
  (as_cleanup(() => io.read(path)) == contents) catch _ { false }
}
