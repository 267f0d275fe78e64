import system { FakeDisk }
import ./helpers { WindowIndex }

with Fs, Disk, FileInfo, FileControl = FakeDisk.new()

const file: Path = "frog.json"

test "a save that fails at any step isn't mistaken for someone else's change" {
  var ownership = Ownership.of(read(file))
  replace_assessment(file, edit ownership, "first")
  Fs.failing_changes = [each(0..8)]
  replace_assessment(file, edit ownership, "second") catch _ {}
  Fs.failing_changes = []

  replace_assessment(file, edit ownership, "third")
  expect io.read_text(file) == "third"
}

test "someone else's change is kept, even if it puts back what this run saved earlier" {
  io.save(file, "opened")
  var ownership = Ownership.of(read(file))
  for contents in ["first", "second"] { replace_assessment(file, edit ownership, contents) }

  theirs = each("theirs", "", "opened", "first")
  io.save(file, theirs)
  for _ in 0..2 {
    expect replace_assessment(file, edit ownership, "third") fails :changed_elsewhere
  }

  expect io.read_text(file) == theirs
}

test "what a full disk kept out isn't this run's when someone else saves it" {
  io.save(file, "opened")
  var ownership = Ownership.of(read(file))
  Fs.free_bytes = 0
  expect replace_assessment(file, edit ownership, "second") fails :io(_)
  Fs.free_bytes = 1 << 20

  io.save(file, "second")
  expect replace_assessment(file, edit ownership, "third") fails :changed_elsewhere
}

test "a save that may not create the file doesn't bring it back" {
  io.save(file, "opened")
  var ownership = Ownership.of(read(file))
  io.remove(file)
  expect replace_assessment(file, edit ownership, "second", may_create: false) fails :io(_)
  expect not io.exists(file)
}

test "a file that can't be read isn't taken for a new one" {
  io.save(file, "private")
  Fs.denied = ["frog.json"]
  expect read(file) fails :io(io.Error { reason: :denied, .. })
}

test "what was saved survives a power cut" {
  var ownership = Ownership.of(read(file))
  for contents in ["first", "second"] { replace_assessment(file, edit ownership, contents) }
  Disk.restart(each(0..10))
  expect io.read_text(file) == "second"
}

const report: Path = "frog.txt"

fn has_report(text: Str) -> Bool { io.read_text(report).starts_with("{text}\nChecksum: ") }

// Returns the checksum of the report that it writes.
fn write_over(last_report: Text?, text: Str, assessment: Path = file) -> Text? {
  var ownership = Ownership.of(none, last_report)
  replace_report(report, assessment, edit ownership, text)
  ownership.last_report
}

test "a report replaces the one before it, and is the only file that's left" {
  var last: Text? = none
  for text in ["a long first one\n", "second\n", "second\n"] {
    last = write_over(last, text)
    expect has_report(text) and io.list_names(".") == ["frog.txt"]
  }
}

test "a report is known only by a record of its checksum, even if it's what would be written" {
  io.save(report, "first\n\nChecksum: 6c43edcb404a6f9b\n")
  expect write_over(none, each("first\n", "second\n")) fails :taken(_)
  _ = write_over("6c43edcb404a6f9b", "second\n")
  expect has_report("second\n")
}

test "a file that isn't a report is left alone" (theirs: List<u8>, last: Text?) {
  io.save(report, theirs)
  expect write_over(last, "mine\n") fails :taken(_)
  expect io.read(report) == theirs
}

test "a report that was edited anywhere is left alone" {
  last = write_over(none, "first\n")
  written = io.read(report)
  at = each(0..written.size)
  theirs = concat(match each(0..4) {
    0 => [written[..at], "!", written[at + 1..]]
    1 => [written[..at], "", written[at + 1..]]
    2 => [written[..at + 1], "!", written[at + 1..]]
    else => [written[..at], "", ""]
  })

  io.save(report, theirs)
  expect write_over(last, "second\n") fails :taken(_)
  expect io.read(report) == theirs
}

test "the report of another assessment with the same first name is left alone" {
  // A copy of that assessment has the same record.
  last = write_over(none, "theirs\n", each("frog.bak", "frog"))
  expect write_over(last, "mine\n") fails :taken(_)
  expect has_report("theirs\n")
}

test "a report that was renamed along with its assessment is still known" {
  var ownership = Ownership.of(none)
  replace_report("assessment.txt", "assessment.json", edit ownership, "first\n")
  io.rename("assessment.txt", report)
  replace_report(report, file, edit ownership, "second\n")
  expect has_report("second\n")
}

test "a report isn't written through a link" {
  file_details.make_symlink(each("elsewhere", "frog.json"), report)
  expect write_over(none, "mine\n") fails
  expect io.list_names(".") == ["frog.txt"] and io.stat(report) is none
}

test "a report neither creates nor replaces the assessment's own file" {
  Fs.ignores_case = true
  file_details.make_symlink(report, "link.json")
  assessment: Path = each("frog.txt", "link.json", "frog.TXT")
  expect write_over(none, "mine\n", assessment) fails :is_assessment(_)
  expect not io.exists(report)

  io.save(report, "saved")
  expect write_over(none, "mine\n", assessment) fails :is_assessment(_) | :taken(_)
  expect io.read_text(report) == "saved"
}

test "a report that fails at any step leaves a whole one, and can be written again" {
  var ownership = Ownership.of(none, write_over(none, "first\n"))
  Fs.failing_changes = [each(0..8)]
  replace_report(report, file, edit ownership, "second\n") catch _ {}
  Fs.failing_changes = []
  expect has_report("first\n") or has_report("second\n")

  replace_report(report, file, edit ownership, "third\n")
  Disk.restart(each(0..3))
  expect has_report("third\n")
}

// There are few versions, so that windows often try to write the same one.
type Version = Int where 0 <= it <= 2
type DiskStep = Int where 0 <= it <= 7

type Event =
  | save(WindowIndex, Version, failing_at: DiskStep?)
  | reopen(WindowIndex)
  | edit_by_hand(Version)

type Events = List<Event> where it.size <= 20

test "a save replaces just what its window last read or wrote, whoever saves and whatever fails" (
  events: Events,
) {
  io.save(file, "0")
  var windows = List.filled(2, Ownership.of(read(file))), last_seen: List<Text> = ["0", "0"]
  for event in events {
    before = io.read_text(file)
    match event {
      :edit_by_hand(version) => io.save(file, "{version}")
      :reopen(at) => (windows[at], last_seen[at]) = (Ownership.of(read(file)), before)
      :save(at, version, failing_at) => {
        Fs.failing_changes = if failing_at is some(step) { [step] } else { [] }
        is_saved = {
          replace_assessment(file, edit windows[at], "{version}")
          true
        } catch _ {
          false
        }

        Fs.failing_changes = []
        after = io.read_text(file)
        if before == last_seen[at] {
          expect is_saved or failing_at is not none
          expect after == "{version}" or (after == before and not is_saved)
          last_seen[at] = after
        } else {
          expect after == before and not is_saved
        }
      }
    }
  }
}
