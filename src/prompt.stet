// Text that's being typed into a field, and hasn't been accepted yet.
import extra/tui { Editor }
import ./facts { Fact, Part }
import ./sighting { BadLine }

// Something that text can be entered into.
pub type Field =
  | species
  | figure(Fact, Part)
  | new_sightings
  | sighting(Size)
  | new_criterion
  | criterion(Size)

// A list's text is in an editor, so that its cursor can be put on a bad line.
pub type Input = line(Text) | list(Editor)

// `problem` says why the text was last refused.
pub data Prompt { field: Field, input: Input, problem: Text = "" }

pub fn Prompt.new(field: Field, text: Str) -> Prompt {
  input: Input = if field is :new_sightings {
    :list(Editor.with_text(text, []))
  } else {
    :line(text)
  }

  Prompt { field, input }
}

pub fn Prompt.text(self) -> Text {
  match @input {
    :line(text) => text
    :list(editor) => editor.text()
  }
}

// Says why the list was refused, and puts the cursor at the end of the line that's at fault.
pub fn Prompt.point_to(edit self, bad: BadLine) {
  claim @field == old @field and @text() == (old self).text()

  @problem = bad.message
  if edit @input is :list(editor) { editor.set_cursor(end_of_line(editor.text(), bad.line)) }
}

fn end_of_line(text: Str, line: Size) -> Int {
  text.lines()[..line + 1].sum(before => before.size + 1) - 1
}
