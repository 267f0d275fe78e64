# Species Risk Assessment

A full-screen terminal form for assessing a species from uncertain figures. Enter low, best and high
estimates of its population, decline, enclosing range, occupied 2 × 2 km squares and locations
(areas that one threat could wipe out), and the places where it was seen. The form combines your
range and squares with those that the sightings give, tests a set of criteria that you can edit, and
shows the best category, the plausible span around it, and the missing fact that matters most.

```
╭ Result ──────────────────────────────────────────────────────────────────────╮
│ Best category   Vulnerable (VU) under D                                      │
│ Plausible span  NT to CR     lc  ══NT═══[VU]═══EN════CR══                    │
│ Matters most    Decline (unknown) could give VU to CR by itself              │
│                                                                              │
╰──────────────────────────────────────────────────────────────────────────────╯
```

The criteria that it starts with are a simplified set after the IUCN Red List's, so the result isn't
an official category. Severe fragmentation isn't covered: B1 and B2 go by the number of locations
alone, where the Red List accepts either.

## Running it

    stet build
    tmp/main frog.json

It needs a terminal of 80 by 24 or more. To get the result above, type a name, 200, 900 and 1200,
with Enter after each.

The assessment is saved in that file as it changes, or in assessment.json if you name none. The file
is JSON, and begins with a report that cites the criteria met and lists the unknowns. If something
else changes the file, your next change isn't saved over it: the window says "Not saved", and prints
your assessment when you quit. A file from before the range, the squares and the locations could be
typed opens with those blank, and keeps its own criteria. To count locations there, add them to its
B1 and B2.

| Page | Keys |
|-|-|
| Any | `f`, `s`, `c` and `r` choose a page, as does Tab. `u` undoes a change, and `q` quits. |
| Figures | The arrows move. Type a name or a number, or press Enter to edit. `d` blanks a figure, `=` sets low and high to the best one, and Space marks the survey as complete. |
| Sightings | `a` adds one, such as `-18.93, 48.41` (latitude first). Enter edits, and `d` deletes. You can paste a list, with one on each line. If a line is refused, the prompt goes to it. |
| Criteria | `a` adds one, Enter edits, and `d` deletes. |
| Report | Up and Down scroll, and `w` writes the report as a text file. |

A line that's two whole numbers with only a comma between them, and no sign on the second, is
refused, since `-18,93` could be one coordinate with a decimal comma. Use a decimal point, or a
space after the comma. That holds whether the line is typed, edited, pasted or in a file.

Outside a prompt, the form can't tell a command from the start of a word. Typing `unknown` on a
figure undoes the last change by its `u`, and `curlew` on Species turns to the criteria and runs on
as commands. So press Enter before you type a word. (A new assessment opens in the Species prompt,
where any name is safe.) Whenever a key deletes, blanks or undoes something, or `=` replaces
figures, a notice at the top says what went, and stays until the next change.

The Figures page has your own figures, and below them what's seen and the range and squares that are
used. Sightings can only raise your low and best figures, until you mark the survey as complete,
when the seen figure is used for all three. Your own stay as you typed them, and a citation of a
range or squares other than the seen figure says "estimated". A change is refused if it would put a
seen figure above your high one or, in a complete survey, below your low one. NOTES.md has the whole
rule.

The text report is for sending to a reviewer. It goes beside the assessment, so frog.json gives
frog.txt, and only `w` brings it up to date. It counts the sightings, and doesn't say where they
were, though the species' name and the criteria's codes are there as you typed them. `w` writes
nothing while frog.json holds a change that something else made, such as another window.

`w` replaces only the report that this assessment last wrote, unchanged. It knows that by the
checksum on its last line, which it keeps in frog.json, so you can rename the two files together. If
frog.txt is anything else, `w` leaves it alone and says so, and you have to move it. That includes
your own report where `w` can't tell whose it is:

- one that was written by a version that didn't keep the checksum in the assessment's file
- one from an earlier run that couldn't keep it, because the assessment had no file yet, the file
  couldn't be written, or the program was killed just then.

A copy of frog.json can't be told from the original, so it takes the report from before the copying
for its own.

A criterion is a code, a category (NT, VU, EN or CR), and conditions that all have to hold:

    C1 EN population < 2500 and decline >= 20

`population`, `range` (km²), `squares` and `locations` take `<` or `<=`, and `decline` (%) takes `>`
or `>=`.

## What's proved

**The result,** for any criteria and any estimates of the five facts:

- The most severe category of any criterion that's met wins.
- The span holds the category of every set of figures within the estimates, where a blank rules
  nothing out. Both of its ends could really happen, and the best category lies in it.
- A criterion counts as met exactly if it holds whatever the blank best figures turn out to be. It's
  "certainly met" if every plausible set of figures meets it, "ruled out" if none does, and "could be
  met" if it's none of those three.
- The best category is Least Concern only if no way of filling in the blank best figures would meet
  a criterion.

**The unknowns:**

- A fact is listed exactly if it could change the category, and they come in the order that NOTES.md
  gives.
- It's said to act "by itself" exactly if it changes the category with the other facts at their best
  estimates, or at their mildest where those are blank. The categories quoted are the mildest and
  the worst that it gives there. For one that needs other unknowns, they're the widest swing that it
  has for any plausible figures.

All of that takes the five facts to vary independently, though more squares can force a larger
range.

**From the form to the file:**

- A figure that's accepted goes into its own field and changes no other, and one that's refused
  changes nothing. A blank is entered and saved as a blank, and read back as one. It's assessed as
  one too, unless a seen figure stands in for it.
- The result always follows from what's entered now, with each figure reaching its own fact.
- The squares seen are the number of different squares with a sighting, so a repeat doesn't change
  them. The range seen is the area measured around the sightings, or 4 km² for each square if that's
  more. With no sightings, neither is known.
- The range and the squares used follow the rule in NOTES.md. They're never less than what's seen,
  and never outside your own low and high figures.
- Adding, editing or deleting sightings, and marking the survey, alter no figure that you typed.
- The form never holds a contradiction, whether from a change or a file. Deleting a sighting,
  marking the survey and `=` are refused exactly if they'd cause one. A refusal leaves the
  assessment, the notice and the steps to undo as they were, and a prompt keeps its text.
- The JSON that's made for saving has everything that you entered, with your own figures and not
  those used. It also has the best category, the span, each criterion met (the most severe first)
  and each unknown, in order.
- Each entry is read back into its own field, and one that an older file lacks is read as blank.

**The text report:**

- It's made from the assessment as it stands, with the same best category, span, unknowns and
  citations that are worked out for the Report page. Joining its lines into one text is only tested.
- Its text is the same wherever the sightings were, so long as they give the same count, range and
  number of squares.
- It's written to just one file, and counts as written only if that write succeeded.
- It's written only after the check for a change by something else has passed. That the check finds
  such a change is only tested.

**Files** are changed only by saving the assessment and by `w`, which writes the text report and
records its checksum. The JSON that's made for that record has all else as it was read from the
file.

**A notice is set** by every undo, and by `=` when it changes something. An entry, `=` or an undo
that changes nothing leaves the notice as it was. A deletion or a blanking also sets one as it's
recorded, but it's only tested that each such key ends with that notice showing. The words of every
notice are only tested too.

**Narrowing that's accepted never widens the span,** whether you raise a low figure, lower a high
one, fill in a blank or mark the survey as complete. Nor does adding sightings to a survey that
isn't complete, provided that the measured area doesn't fall.

### Where the proofs stop

- That the measured area doesn't fall is only tested, to within 0.001 km². It's worked out with
  floats, so a sighting on the very edge of a range that's within rounding of a whole km² can
  take 1 km² off it. NOTES.md has an example.
- They take as given which square a sighting is in, and how a number, a sighting or a criterion is
  read from text and written as text.
- They begin once the keys or a paste have chosen a field and given it its text, and end before the
  screen is drawn or the disk written.
- So they don't say which file is saved or written, that the text reaches it unchanged, or that
  what was there before was safe to replace. Those are only tested, and package.stet doesn't limit
  which files the program may change.
- They say nothing of a call that panics. A few conditions are checked as the program runs, such as
  that a selected row exists. If one fails while a key is handled, that key is undone.

## What's only tested

- The grid, the area of the range, and reading and writing text, which includes that a saved
  assessment reads back the same, and that valid input is accepted.
- The codes after "under", the figures that a citation quotes and whether it calls them estimated,
  and the words for what's missing.
- The standard criteria, what a refusal says and how long it shows, and that opening an older file
  doesn't rewrite it.
- The keys and the screen. Generated edits and their refusals are compared with a plain sheet of
  figures, and typing over the name or a figure with typing into its prompt. Generated names are
  typed into a new form, and each notice is compared with what generated keys took away.
- That a sighting needs exactly two columns, and can't be one number with a decimal comma, on
  generated lines that are typed, edited, pasted and read from a file. That the prompt goes to a
  list's bad line.
- That a change is saved, and that nobody else's is overwritten, on a simulated disk with crashes, a
  full disk, outside edits and two assessors on one file. Generated saves by two windows are
  compared with what each last read or wrote.
- The text report's species and figures, which are compared with the plain sheet too. That only `w`
  writes it, what the screen then says, and that it replaces nothing but this assessment's last
  report, on a simulated disk with failures, outside edits, other reports and two windows.
- A script runs the built program on 100,000 sightings, and on a paste of 800,000, and writes the
  text report of each. It also corrects a bad line in the middle of such a paste.

## The code

| In src/ | What it has |
|-|-|
| facts, estimates, criteria | Figures and their bounds, and the criteria |
| verdict, unknowns | The best category, the span, and what could change them |
| sighting, grid, hull, survey | Coordinates, squares and the enclosing range |
| evidence | How your range and squares combine with what's seen |
| assessment, findings, report | What was entered, what follows from it, and that in words |
| file_format, text_report, checksum | What the saved file and the text report hold |
| storage, window, main | What may be overwritten, when it's written, and starting and stopping |
| app, prompt, status_line, notice, view, *_page, result_panel, range_map | The interface |
