import system { FakeDisk }

with Fs, Disk, FileInfo, FileControl = FakeDisk.new()

const file: Path = "frog.json"

test "a save that fails at any step isn't mistaken for someone else's change" {
  var ownership = read(file).1
  save(file, edit ownership, "first")
  Fs.failing_changes = [each(0..8)]
  save(file, edit ownership, "second") catch _ {}
  Fs.failing_changes = []

  save(file, edit ownership, "third")
  expect io.read_text(file) == "third"
}

test "someone else's change is kept, even if it puts back what this run saved earlier" {
  io.save(file, "opened")
  var ownership = read(file).1
  for contents in ["first", "second"] { save(file, edit ownership, contents) }

  theirs = each("theirs", "", "opened", "first")
  io.save(file, theirs)
  for _ in 0..2 {
    expect save(file, edit ownership, "third") fails :changed_elsewhere
  }

  expect io.read_text(file) == theirs
}

test "a file that can't be read isn't taken for a new one" {
  io.save(file, "private")
  Fs.denied = ["frog.json"]
  expect read(file) fails :io(io.Error { reason: :denied, .. })
}

test "what was saved survives a power cut" {
  var ownership = read(file).1
  for contents in ["first", "second"] { save(file, edit ownership, contents) }
  Disk.restart(each(0..10))
  expect io.read_text(file) == "second"
}
