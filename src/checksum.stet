// The last line of a text report, by which the program knows a report that it wrote.
import codec
import sha256

// Returns the checksum of a report of the file `assessment`. A copy such as frog.bak has the same
// record of its last report as frog.json, so the ending of the file's name counts too.
pub fn of(text: [u8], assessment: Path) -> Text {
  codec.hex(sha256.sha256(concat([ending_of(assessment), "/", text]))[..8])
}

fn ending_of(assessment: Path) -> List<u8> {
  name = assessment.name() else return []
  copy (name.bytes.cut_last('.').1 else [])
}

pub fn line(sum: Str) -> Text { "\nChecksum: {sum}\n" }

// Returns whether these contents are the report that has this checksum, unchanged.
pub fn matches(contents: [u8], assessment: Path, sum: Str) -> Bool {
  contents.strip_suffix(line(sum)) is some(text) and of(text, assessment) == sum
}
