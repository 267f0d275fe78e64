# Species Risk Assessment

This is a full-screen terminal form for assessing how likely a species is to die out, when your
figures are uncertain. You enter low, best and high estimates, and the places where the species was
seen. The form tests them against a set of criteria, and shows the best category, the plausible span
around it, and the missing fact that matters most.

The criteria that it starts with are a simplified set after the IUCN Red List's, so the result isn't
an official category. Severe fragmentation isn't covered: B1 and B2 go by the number of locations
alone, where the Red List accepts either.

## A first assessment

In a terminal of 80 by 24 or more, build the program and start it on a new file:

    stet build
    tmp/main frog.json

1. Type `Frog` as the species, and press Enter.
2. Type `200`, `900` and `1200`, with Enter after each. These are the low, best and high population.
3. Type `5`, `8` and `9` in the same way, for the decline in percent. Leave the other figures blank,
   which means that they're unknown.
4. Press `s` for the Sightings page. Press `a`, type `-18.93, 48.41` (latitude first), and press
   Enter. Add `-18.80, 48.50` and `-19.00, 48.60` in the same way. The result is now:

   ```
   ╭ Result ──────────────────────────────────────────────────────────────────────╮
   │ Best category   Vulnerable (VU) under D                                      │
   │ Plausible span  NT to EN     lc  ══NT═══[VU]═══EN══  cr                      │
   │ Matters most    Population (200 to 1,200) could give NT to EN by itself      │
   │                                                                              │
   ╰──────────────────────────────────────────────────────────────────────────────╯
   ```

5. Press `r` for the Report page, which lists the unknowns and the criteria met. Press `w` to write
   the report as text, and `q` to quit.

The assessment is now in frog.json, and the report is in frog.txt, which begins:

    Species: Frog
    Best category: Vulnerable (VU) under D
    Plausible span: NT to EN

From the mildest, the categories are Least Concern (LC), Near Threatened (NT), Vulnerable (VU),
Endangered (EN) and Critically Endangered (CR). The frog is Vulnerable because its best population
is below 1,000, which is criterion D. Its low and high figures allow anything from NT to EN.

## Criteria

A criterion is a code, a category (NT, VU, EN or CR), and conditions that all have to hold:

    C1 EN population < 2500 and decline >= 20

A condition is about one of five facts. `decline` (%) takes `>` or `>=`. The others take `<` or
`<=`: `population`, the enclosing `range` (km²), the occupied 2 × 2 km `squares`, and `locations`,
which are areas that one threat could wipe out.

The most severe category of any criterion that's met wins. If none is met, but one could be once a
blank best figure is filled in, the best category is Data Deficient (DD). The Criteria page lets you
edit the criteria, and gives each a status. It's "certainly met" if all plausible figures meet it,
"met" if the best ones do, "ruled out" if none do, and otherwise "could be met".

## Keys

| Page | Keys |
|-|-|
| Any | `f`, `s`, `c` and `r` choose a page, as does Tab. `u` undoes a change, and `q` quits. |
| Figures | The arrows move. Type a name or a number, or press Enter to edit. `d` blanks a figure, `=` sets low and high to the best one, and Space marks the survey as complete. |
| Sightings | `a` adds one, Enter edits, and `d` deletes. You can paste a list, with one on each line. |
| Criteria | `a` adds one, Enter edits, and `d` deletes. |
| Report | Up and Down scroll, and `w` writes the report as a text file. |

Press Enter before you type a word. Outside a prompt, the form can't tell a command from the start
of a word, so typing `unknown` on a figure undoes the last change by its `u`. (A new assessment
opens in the Species prompt, where any name is safe.) Whenever a key deletes, blanks or undoes
something, or `=` replaces figures, a notice at the top says what went, until the next change.

## Sightings

The sightings give a range and a number of squares, which the Figures page shows below your own.
They can only raise your low and best figures, until you mark the survey as complete, when the seen
figure is used for all three. Your own stay as you typed them, and the report says "estimated" where
it cites a range or squares other than the seen figure. A change is refused as a contradiction if it
would put a seen figure above your high one or, in a complete survey, below your low one.

Two whole numbers with only a comma between them, and no sign on the second, are refused, since
`-18,93` could be one coordinate with a decimal comma. Use a decimal point, or a space after the
comma. That holds whether the line is typed, edited, pasted or in a file.

## Files

**The assessment** is saved as it changes, in the file that you name, or else in assessment.json. It
is JSON, and begins with the criteria met and the unknowns. If something else changes the file, such
as another window, your work isn't saved over it: the window says "Not saved", and prints your
assessment when you quit. A file from before the range, the squares and the locations could be typed
opens with those blank, and keeps its own criteria, so add locations to its B1 and B2 to count them.

**The text report** is for sending to a reviewer, and only `w` on the Report page writes it. It
counts the sightings and doesn't say where they were, though the species' name and the criteria's
codes are there as you typed them. `w` writes nothing while frog.json holds a change that something
else made.

`w` replaces only the report that this assessment last wrote, unchanged. It knows that by a checksum
on the report's last line, which it keeps in frog.json. So you can rename the two files together,
and a copy of frog.json takes the report from before the copying for its own. If frog.txt is
anything else, `w` says so, and you have to move it. That includes your own report if its checksum
wasn't kept, because an earlier version wrote it, the assessment had no file yet or couldn't be
written, or the program was killed just then.

NOTES.md has the finer rules.

## What's proved

- **The result is right for any criteria and figures.** The most severe category that's met wins.
  The span holds the best category and every other that the figures allow, and both of its ends
  could really happen. A blank rules nothing out, and a criterion is met only if it holds whatever
  the blank best figures turn out to be. Each criterion's status is right, and the best category is
  Least Concern only if no way of filling in the blank best figures would meet a criterion.
- **A fact is listed as an unknown exactly if it could change the category.** The order of the list,
  the categories that it quotes, and whether a fact acts "by itself" are right too.
- **Narrowing never widens the span,** whether you raise a low figure, lower a high one, fill in a
  blank or mark the survey as complete. Nor does adding sightings to a survey that isn't complete,
  provided that the measured area doesn't fall.
- **The sightings count as described.** A square counts once, and the range seen is the measured
  area, or 4 km² for each square if that's more. The figures used are never less than what's seen,
  or outside your own low and high ones. The form never holds a contradiction.
- **What you enter is what's assessed.** An entry changes only its own field, a refusal changes
  nothing, and the result always follows from what's entered now. Every undo sets a notice, and so
  does `=` when it changes something.
- **The JSON that's made for saving has all that you entered,** blanks included, with the result,
  the criteria met and the unknowns. Each entry is read back into its own field.
- **The text report's lines have the result, unknowns and citations** that are worked out for the
  Report page. Its text is the same wherever the sightings were, so long as they give the same
  count, range and squares. It counts as written only if the write succeeded.
- **Only saving and `w` change files,** and `w` writes the report only after its check for a change
  by something else has passed. That the check finds such a change is only tested.

The proofs have these limits:

- They take the five facts to vary independently, though more squares can force a larger range.
- They begin once a field has its text, and end before the screen is drawn or the disk written. So
  they don't say which file is written, that the text reaches it unchanged, or that what was there
  was safe to replace. Nor does package.stet limit which files the program may change.
- They say nothing of a call that panics. A few conditions, such as that a selected row exists, are
  checked as the program runs. If one fails while a key is handled, that key is undone.

## What's only tested

- The tests cover which square a sighting is in, and the measured area. They check only to within
  0.001 km² that another sighting doesn't shrink it, and rounding can take 1 km² off the range.
- They cover reading and writing text: that valid input is accepted, that a sighting needs exactly
  two columns, that a saved assessment reads back the same, and joining the report's lines.
- They cover the standard criteria, the codes after "under", the figures that a citation quotes, and
  the wording of unknowns, notices and refusals.
- They cover the keys and the screen, and that a deletion or a blanking shows its notice. Generated
  edits are compared with a plain sheet of figures.
- They run the program on a simulated disk, with crashes, a full disk, outside edits and two
  windows. That checks that a change is saved, that opening an older file doesn't rewrite it, and
  that neither a save nor `w` overwrites anybody else's work.
- A script runs the built program on 100,000 sightings, and on a paste of 800,000.

`stet prove` checks the proofs, and `stet test --scripts` runs the tests.

## The code

| In src/ | What it has |
|-|-|
| facts, estimates, criteria | Figures and their bounds, and the criteria |
| verdict, unknowns | The best category, the span, and what could change them |
| sighting, grid, hull, survey | Coordinates, squares and the enclosing range |
| evidence | How your range and squares combine with what's seen |
| assessment, findings, report | What was entered, what follows from it, and that in words |
| file_format, text_report, checksum | What the saved file and the text report hold |
| storage, window, main | What may be overwritten, when it's written, and starting and stopping |
| app, prompt, status_line, notice | The state of the interface, and what it tells you |
| view, *_page, result_panel, range_map | The screen and the keys |
| screen_tests/, program_tests/ | Tests of the screen and of the whole program, by subject |
