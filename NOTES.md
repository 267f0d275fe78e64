# Notes

## Open questions about the spec
- Should `u` stay on the Report page? It used to turn to the page of the change, where the `w` of
  `r`, `w`, `u`, `w` would begin a figure. I asked for those keys to write two reports, so it stays.
- Should a window with no change of its own say that the file has changed? I took "Not saved" to be
  about my own work, so it goes on saying "Saved", and finds out at its next change or `w`.
- Should a window that says "Not saved" wait for a key once the file is again what it last read, as
  when the other window undoes its change? For now it saves by itself, and replaces that.

## Rules that must always hold
1. A blank is unknown, never zero. It neither meets a criterion nor rules one out.
2. The most severe category that any criterion supports wins.
3. The plausible span holds every category that my figures and the sightings together allow, and the
   best category too.
4. Narrowing an estimate of any of the five facts never widens the plausible span. That includes
   marking the survey as complete, and adding a sighting to one that isn't. The one exception is
   rounding: a new sighting can take 1 km² off a range that's within about 0.00000001 km² of a whole
   number, and that may cross a threshold.
5. Repeated sightings in one grid square count as one square.
6. My saved assessment cites the criteria met, and lists every unknown that could change the
   category.
7. I get back what I saved, and nobody else's file or changes are overwritten. A save never replaces
   anything that this window didn't read or write.
8. Typing a name into a new form changes the name and nothing else.
9. No key deletes, blanks or undoes anything without the screen saying what it was.
10. A sighting is only ever made from a line with exactly two columns, neither of them blank.
11. The range and the squares that are used are never less than the sightings show, and never
    outside my own low and high figures.
12. Sightings and the survey's mark never alter a figure that I typed. The file keeps my own
    figures, and never the ones used in their place.
13. A refusal changes nothing, and isn't a step to undo.
14. The text report has the same result, unknowns and citations as the screen had when I pressed
    `w`.
15. The text report never has a sighting's coordinates, or the number of its grid square.
16. `w` never replaces anything but this assessment's last report.
17. Every file that an earlier version saved still opens, and opening it doesn't rewrite it.

## Other rules
- A new assessment starts with a simplified set of criteria, after the IUCN Red List's A2, B1, B2,
  C1 and D. It has one decline figure, no test of severe fragmentation, and Near Threatened
  thresholds of our own, so it doesn't give an official Red List category. B1 and B2 need at most 1
  location for CR, 5 for EN, 10 for VU and 15 for NT.
- Sightings never supply the locations. My range, squares and locations aren't checked against each
  other.
- The figures used for the range, and likewise for the squares, come from mine and the seen one.
  - With no sightings, they're mine.
  - With sightings and a complete survey, all three are the seen figure.
  - With sightings and an incomplete survey, the high one is mine. The low and the best one are each
    the larger of mine and the seen one. The seen figure stands in for my blank low, and for my
    blank best unless it's below my low, when the best is unknown.
- The result, the statuses, the citations and the unknowns follow the figures used. A citation adds
  "estimated" to a range or squares that isn't the seen figure, even if it's a bound.
- It's a contradiction if a seen figure is above my high one or, while the survey is complete, below
  my low one. Whatever would cause one is refused whole. The refusal names the fact, my figure and
  what the sightings would give, and it names the range if both facts clash.
- A refusal outside a prompt takes the notice's place until the next key or paste.
- If no criterion is met, but one could be once a blank best estimate is filled in, the best
  category is Data Deficient and not Least Concern.
- A blank low or high figure is unbounded, so a best figure alone doesn't narrow the span.
- Where a best figure is blank, a bound can still meet a criterion: at most 200 is fewer than 250.
- Low, best and high have to be in order, and a figure that would break that is refused.
- A decline is 0 to 100% with up to two decimals, and a population that's stable or growing has a
  decline of 0. Every other figure is a whole number, which may be 0.
- A new assessment, whose file doesn't exist yet, opens in the Species prompt. Esc closes it, and
  leaves the cursor on Species.
- On the name or a figure, any character that isn't a command or a space begins a new one. So `.5`
  is half a percent, and `-35` or `<250` is refused whole. `d` and `=` aren't commands on the name.
- Accepting the name moves the cursor to the population's low figure, and accepting a figure moves
  it to the next one that's typed. It stays on the last, which is the locations' high figure.
- A criterion can't ask for a small decline, or for a large figure of any other fact. So a worse
  figure never gives a milder category.
- Unknowns that change the category with the other facts at their best estimates come first. (A
  blank best estimate is taken at its mild end for this.) Next, they go by how many categories they
  cross, how severe a one they reach, and how many of their figures are blank. Ties keep the form's
  order, which has the locations last.
- Each comma, semicolon or tab separates two columns, and a line with none of those is split at its
  spaces. A sighting's two columns each hold one number, perhaps with spaces around it. Any other
  line is refused, whether it's typed, edited, pasted or in a file. So is one that could be a single
  coordinate with a decimal comma, by the rule in README.md.
- A prompt's text is read as it's shown. The Tab key types nothing there, though a tab can be
  pasted, and a line break that's pasted into a prompt of one line becomes a space.
- Coordinates are decimal degrees, rounded to six places. A pasted list with one bad line adds
  nothing, and stays in a prompt to be corrected. Its blank lines are skipped. Whenever a list is
  refused for a line, the prompt shows that line, with the cursor at its end.
- The grid is fixed: rows 2 km tall from the South Pole, each cut into squares from longitude 180.
- The range is the convex hull on a sphere, sea included, rounded down to whole km². It's never
  less than the area of the occupied squares. If no hemisphere holds every sighting with about 6 m
  to spare, it's the whole Earth.
- A survey that's marked as complete stays so when sightings change.
- Deleting, blanking, `=` and undo each put up a notice with the action and the values that went,
  or the number of sightings if undo removes several. Undo also says what came back, or how it left
  the survey's mark. Accepting an empty prompt over the name or a figure counts as blanking it.
- A notice stays, on every page and while a prompt is open, until the assessment next changes. It
  hides nothing, is cut with "…" if it's longer than a line, and isn't saved.
- Undo goes back 100 changes, within one run. It turns to the page where the change was made, unless
  it's pressed on the Report page.
- A change is saved within about half a second, and on the way out. A new file is created only by a
  change.
- A save that fails is shown and tried again. If the last save fails, the assessment is printed
  instead, and the exit code is 1.
- A window with a change to save says "Not saved" for as long as the file differs from what it last
  read or saved, even if the file has the very same change. A save that failed counts as saved only
  if the file can be read straight afterwards, and has it.
- A file that isn't a valid assessment, or has a contradiction, is refused and left alone. In one
  that was edited by hand, the report is worked out afresh and saved.
- A file from before the range, the squares and the locations were typed opens with those blank, and
  keeps its own criteria. Opening it doesn't rewrite it, unless an edit by hand has left its report
  wrong, which rule 6 doesn't allow.
- Only `w` on the Report page writes the text report. That isn't a step to undo, and doesn't create
  a new assessment's file.
- `w` writes nothing while the assessment's file holds a change that something else made, or can't
  be read. A file that has been deleted doesn't stop it.
- The text report is beside the assessment, with .txt in place of its name's last ending, or added
  if it has none. A dot that begins a name isn't an ending, so `.frog` gives `.frog.txt`.
- It has the species, the result, my figures, the survey with what's seen and used, the unknowns and
  the criteria met, in that order. With no sightings, the range and squares seen are "unknown".
- Nothing in it is wrapped or cut. A control character in a name or a code becomes a space.
- The name and the codes are written as typed, even with a place in them.
- Its last line is a checksum, which `w` records in the assessment's file as `last_text_report`. It
  replaces only the report with that checksum, unchanged even in its line endings, and never offers
  to replace anything else: a link, an earlier report, the report of `frog.bak` from `frog.json`, or
  an assessment that's itself named .txt. It doesn't make a missing folder.
- That record isn't unsaved work. If there's no file, or it can't be written, the window remembers
  its report, and records it with the next save or `w`, or on the way out if there's a file.
- Another window's record doesn't count as a change to the file. This window takes it over, and can
  still save and write the report.
- After `w`, the screen names the file or says why it wasn't written. That takes the notice's place
  until the next key or paste. A report that fails isn't tried again, and doesn't alter the exit
  code.

### Known limits, which the owner accepts
- The range is worked out with floats, which gives rule 4 its exception. With the criterion
  `X VU range < 14183388` and the sightings `0, 0`, `0, 45.058734` and `47.47125, 22.546955`, adding
  `0, 3` widens the span from LC to "LC to VU".
- Each fact varies separately, though more squares can force a larger range. So with
  `X EN squares < 100`, `Y VU range < 200` and one sighting, the squares are said to give "VU to EN
  by itself", though 100 squares would cover 400 km² and give LC. The span, LC to EN, is right.
- A file that's deleted while open comes back only with a change, and Ctrl-Z can delay a save.
- Work that can't be saved is only printed on the way out, so it's lost if the terminal is closed
  while "Not saved" is showing. The program writes no file but the one that it's given, and the text
  report.
- The form cuts off a figure of 10 billion or more with "…". Enter shows all of it, and it's
  assessed and saved in full.
