# Notes

## Open questions about the spec
There are none.

## Rules that must always hold
1. A blank is unknown, never zero. It neither meets a criterion nor rules one out.
2. The most severe category that any criterion supports wins.
3. The plausible span holds every category that my figures and the sightings together allow, and the
   best category too.
4. Narrowing an estimate of any of the five facts never widens the plausible span. That includes
   marking the survey as complete, and adding a sighting to one that isn't. The one exception is
   rounding: a new sighting can take 1 km² off a range that's within about 0.00000001 km² of a whole
   number, and that may cross a threshold.
5. Repeated sightings in one grid square count as one square.
6. My saved assessment cites the criteria met, and lists every unknown that could change the
   category.
7. Nobody else's file or changes are overwritten. A save replaces only what this window last read or
   wrote, and `w` replaces only this assessment's last report.
8. I get back what I saved. Every file that an earlier version saved still opens, and opening it
   doesn't rewrite it.
9. Typing a name into a new form changes the name and nothing else.
10. No key deletes, blanks or undoes anything without the screen saying what it was.
11. A sighting is only ever made from a line with exactly two columns, neither of them blank.
12. The range and the squares that are used are never less than the sightings show, and never
    outside my own low and high figures.
13. Sightings and the survey's mark never alter a figure that I typed. The file keeps my own
    figures, and never the ones used in their place.
14. A refusal changes nothing, and isn't a step to undo.
15. The text report has the same result, unknowns and citations as the screen had when I pressed
    `w`. It never has a sighting's coordinates, or the number of its grid square.

## Other rules

### Figures and the result
- A decline is 0 to 100% with up to two decimals, and a population that's stable or growing has a
  decline of 0. Every other figure is a whole number, which may be 0. A figure that would put low,
  best and high out of order is refused.
- A blank low or high figure is unbounded, so a best figure alone doesn't narrow the span. Where a
  best figure is blank, a bound can still meet a criterion: at most 200 is fewer than 250.
- An unknown acts "by itself" if it changes the category with the other facts at their best
  estimates, or at their mildest where those are blank. It quotes the mildest and the worst category
  that it gives there. Any other quotes the widest swing that it has for any plausible figures.
- Unknowns that act by themselves come first. Next, they go by how many categories they cross, how
  severe a one they reach, and how many of their figures are blank. Ties keep the form's order.
- A new assessment's criteria follow the Red List's A2, B1, B2, C1 and D, with one decline figure
  and Near Threatened thresholds of our own. B1 and B2 need at most 1 location for CR, 5 for EN, 10
  for VU and 15 for NT.

### Sightings
- Each comma, semicolon or tab separates two columns, and a line with none of those is split at its
  spaces. Each column holds one number in decimal degrees, perhaps with spaces around it, which is
  rounded to six places.
- A list's blank lines are skipped. A list with a bad line adds nothing, and stays in a prompt that
  shows that line, with the cursor at its end.
- The grid is fixed: rows 2 km tall from the South Pole, each cut into squares from longitude 180.
- The range is the convex hull on a sphere, sea included, rounded down to whole km². If no
  hemisphere holds every sighting with about 6 m to spare, it's the whole Earth.
- The figures used for the range, and likewise for the squares, come from mine and the seen one. The
  result, the statuses, the citations and the unknowns all follow them.
  - With no sightings, they're mine.
  - With sightings and a complete survey, all three are the seen figure. The survey stays complete
    when the sightings change.
  - With sightings and an incomplete survey, the high one is mine. The low and the best one are each
    the larger of mine and the seen one. The seen figure stands in for my blank low, and for my
    blank best unless it's below my low, when the best is unknown.
- Sightings never supply the locations. My range, squares and locations aren't checked against each
  other.
- The refusal of a contradiction names the fact, my figure and what the sightings would give. It
  names the range if both facts clash.

### Keys and messages
- Esc closes a new assessment's Species prompt, and leaves the cursor on Species.
- On the name or a figure, any character that isn't a command or a space begins a new one. So `.5`
  is half a percent, and `-35` or `<250` is refused whole. `d` and `=` aren't commands on the name.
- Accepting the name or a figure moves the cursor to the next figure that's typed. It stays on the
  last, which is the locations' high figure.
- A prompt's text is read as it's shown, and stays there if it's refused. The Tab key types nothing
  there, though a tab can be pasted. A line break pasted into a prompt of one line becomes a space.
- The form cuts off a figure of 10 billion or more with "…". Enter shows all of it, and it's
  assessed and saved in full.
- A notice gives the action and the values that went, or the number of sightings if undo removes
  several. Undo also says what came back, or how it left the survey's mark. Accepting an empty
  prompt over the name or a figure counts as blanking it.
- A notice shows on every page and while a prompt is open. It hides nothing, is cut with "…" if it's
  longer than a line, and isn't saved. A refusal outside a prompt takes its place until the next key
  or paste, and so does the news of `w`, which names the file or says why it wasn't written.
- Undo goes back 100 changes, within one run. It turns to the page where the change was made, except
  on the Report page, where it stays.

### Saving
- A change is saved within about half a second, though Ctrl-Z can delay that, and on the way out.
  Only a change creates the file, or brings back one that was deleted while open.
- A save that fails is shown and tried again. It counts as written only if the file can be read
  straight afterwards, and has it. If the last save fails, the assessment is printed instead, and
  the exit code is 1. So that work is lost if the terminal is closed while "Not saved" is showing.
- While the file differs from what a window last read or saved, a window with a change to save says
  "Not saved", even if the file has the very same change. It saves by itself once the file is back
  as it was. A window with no change of its own goes on saying "Saved".
- A file that isn't a valid assessment, or has a contradiction, is refused and left alone. In one
  that was edited by hand, the report is worked out afresh and saved. If it's from before the range,
  the squares and the locations were typed, that's only done if its report is wrong.

### The text report
- Its name has .txt in place of the assessment's last ending, or added if there's none, so `.frog`
  gives `.frog.txt`. The program writes no other file but the assessment, and makes no folder.
- It has the species, the result, my figures, the survey with what's seen and used, the unknowns and
  the criteria met, in that order. With no sightings, the range and squares seen are "unknown".
  Nothing is wrapped or cut, and a control character in a name or a code becomes a space.
- `w` isn't a step to undo. It writes nothing if the assessment's file can't be read, but a deleted
  one doesn't stop it. A report that fails isn't tried again, and doesn't alter the exit code.
- `w` never offers to replace what isn't its last report: that report with other line endings, an
  earlier one, a link, the report of `frog.bak` from `frog.json`, or an assessment named .txt.
- The report's checksum is recorded in the assessment's file as `last_text_report`. That isn't
  unsaved work: if there's no file, or it can't be written, the window records it with the next save
  or `w`, or on the way out if there's a file. Nor is it a change to another window, which takes the
  record over.

### Known limits, which the owner accepts
- Rule 4's exception can be seen with the criterion `X VU range < 14183388` and the sightings
  `0, 0`, `0, 45.058734` and `47.47125, 22.546955`. Adding `0, 3` widens the span from LC to
  "LC to VU".
- Each fact varies separately, though more squares can force a larger range. So with
  `X EN squares < 100`, `Y VU range < 200` and one sighting, the squares are said to give "VU to EN
  by itself", though 100 squares would cover 400 km² and give LC. The span, LC to EN, is right.
