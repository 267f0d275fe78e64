// Typing the name and the figures.
import /src/app { App }
import /src/assessment { Assessment }
import /src/criteria { Criterion }
import /src/facts { Estimate, Fact }
import /src/helpers { clear_line, delete, down, escape, go_to, left, right, up, words_on }
import /src/prompt { Field }
import ./session { Digit, Index, after_typing, entered, notice_on, screen }

test "a new form is filled in with no key but Enter between its entries" {
  (app, text) = after_typing(["Orchid\r200\r900\r1200\r85\r90\r95\r"], App.blank())
  expect app.assessment.value == Assessment {
    species: "Orchid",
    population: Estimate { low: 200, best: 900, high: 1200 },
    decline: Estimate { low: 85_00, best: 90_00, high: 95_00 },
  }

  expect app.assessment.criteria.size == 20 and app.findings.span.text() == "CR"
  expect text.contains("Critically Endangered (CR) under A2 ")
  expect app.row is :range and app.part is :low
}

test "a new form's name may begin with a command" {
  (app, _) = after_typing(["curlew sandpiper\r"], App.blank())
  expect app.assessment.value == Assessment { species: "curlew sandpiper" }
  expect app.page is :form and app.row is :population and app.part is :low
}

test "Escape closes a new form's prompt, and leaves the cursor on Species" {
  (app, _) = after_typing(["Frog", escape], App.blank())
  expect app.prompt is none and app.row is :species and app.saving is :no_file
}

test "the species is typed in, and its letters aren't shortcuts" {
  expect entered(["\rSpotted quoll \r"]).species == "Spotted quoll"
}

test "the name is followed by the low population, whichever column the cursor came from" {
  (app, _) = after_typing([go_to(1, each(0..3)), up, "Frog\r"])
  expect app.row is :population and app.part is :low
}

test "three numbers fill a row from left to right" {
  keys: List<Text> = [down, "200\r1500\r4,000\r"]
  expect entered(keys).population == Estimate { low: 200, best: 1500, high: 4000 }
  expect screen(keys).contains("200         1,500         4,000")
}

test "a decline that's typed as .5 is half a percent" {
  expect entered([down, down, ".5\r"]).decline == Estimate { low: 50 }
}

test "a figure that's refused stays in the prompt, with the reason" {
  (app, text) = after_typing([down, "200\r100\r"])
  expect app.assessment.population == Estimate { low: 200 }
  expect app.prompt?.text() == "100" and text.contains("must be in that order")
}

test "a sign or a word before a number is refused along with it" {
  typed = each("-35", "−35", "<25", "about 30")
  (app, text) = after_typing([down, "900\r", down, "{typed}\r"])
  expect app.assessment.value == Assessment { population: Estimate { low: 900 } }
  expect app.prompt?.text() == typed and text.contains("A decline is 0 to 100")
}

test "the locations are typed as whole numbers, and reach the criteria" {
  start = App.new(Assessment { criteria: [Criterion.parse("D2 VU locations <= 5")] })
  expect words_on(after_typing([], start).1)
    .contains("Data Deficient (DD) Plausible span LC to VU ")

  keys: List<Text> = [go_to(5, 2), "5\r"]
  expect words_on(after_typing(keys, start).1)
    .contains("Vulnerable (VU) under D2 Plausible span VU lc")
  expect notice_on(after_typing(keys + ["d"], start).1) == "Blanked the locations' high figure, 5"

  (app, text) = after_typing(keys + ["2.5\r"], start)
  expect app.assessment.locations == Estimate { high: 5 }
  expect app.prompt?.text() == "2.5" and text.contains("Locations needs a whole number")
}

test "Escape leaves a figure as it was" {
  expect entered([down, down, "12.5\r", left, "7", escape]).decline == Estimate { low: 12_50 }
}

test "a high figure that's refused or canceled keeps the cursor" {
  (app, _) = after_typing([down, "200\r900\r", each("5\r", "1200"), escape])
  expect app.row is :population and app.part is :high
}

test "a figure that's erased is unknown again" {
  erase: Text = each("d", delete, "\r{clear_line}\r")
  expect entered([down, "200\r", left, erase]).population == Estimate {}
}

test "= makes the best figure exact" {
  expect entered([down, "1\r20\r="]).population == Estimate { low: 20, best: 20, high: 20 }
}

test "a figure is opened for editing as it stands, and a blank one as a blank" {
  keys: List<Text> = [down, "1000\r2000\r3000\r", go_to(2, 0), "1.5\r", right, "3\r"]
  opened = [(1, 0), (1, 1), (1, 2), (2, 0), (2, 1), (2, 2)].map(
    ((row, column)) => after_typing(keys + [go_to(row, column), "\r"]).0.prompt?.text()
      else "closed"
  )
  expect opened == ["1,000", "2,000", "3,000", "1.5", "", "3"]
}

// The keys that mean something else while the cursor is on a figure.
const figure_commands = "fscrudq= "

test "a command doesn't begin a figure, even if it has nothing to do" {
  command = each(figure_commands.char_list())
  (app, _) = after_typing([down, "{command}"])
  expect app.prompt is none and app.assessment.value == Assessment {}
}

test "a figure isn't typed from another page" {
  expect after_typing([down, each("s", "c", "r"), "-5"]).0.prompt is none
}

// The keys that mean something else while the cursor is on the name.
const name_commands = "fscruq "

test "a command or a space doesn't begin a name" {
  (app, _) = after_typing(["{each(name_commands.char_list())}"])
  expect app.prompt is none and app.assessment.value == Assessment {}
}

fn prompt_of(app: App) -> (Field, Text, Text)? {
  app.prompt.map(open => (open.field, open.text(), open.problem))
}

type Visible = u8 where '!' <= it <= '~'

test "typing over a figure does the same as typing into its empty prompt" (
  fact: Fact,
  part: Index,
  first: Visible,
  digits: (Digit, Digit),
) {
  if figure_commands.has(first) { return }

  before = "{down}50\r{go_to(1 + Int(fact), part)}"
  typed = "{Char(first)}{digits.0}{digits.1}\r"
  (direct, _) = after_typing([before, typed])
  (prompted, _) = after_typing([before, "\r{clear_line}", typed])
  expect direct.assessment == prompted.assessment and prompt_of(direct) == prompt_of(prompted)
}

test "typing over the name does the same as typing into its empty prompt" (
  first: Visible,
  rest: [Visible; 5],
) {
  if name_commands.has(first) { return }

  before = "\rFrog\r{go_to(0, 0)}"
  typed = "{Char(first)}{rest.map(letter => "{Char(letter)}").join("")}\r"
  (direct, _) = after_typing([before, typed])
  (prompted, _) = after_typing([before, "\r{clear_line}", typed])
  expect direct.assessment == prompted.assessment and prompt_of(direct) == prompt_of(prompted)
}
