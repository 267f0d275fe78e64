# Reviews

## 2027-01-07, at 78fc183

One bug, which is in what `w` replaces. I found no wrong result, no panic and no slow input.

### What I tried
All of it was with the built program, on a terminal of 80 by 24.

- 2,000 generated assessments against a separate model, with figures at their thresholds, blanks,
  contradictions, and sightings at the poles, across longitude 180 and in lines. The range, squares,
  best category, span, criteria met and which facts are unknowns all agreed, and the text report had
  the saved file's span, unknowns and citations.
- Odd numbers and coordinates, control characters in a name and a code, and 22 odd file names.
- `w` twice, and with `q`, `u` or Ctrl-C straight after. A folder, a pipe, a link, an empty file and
  a 3 GB file in the report's place.
- An assessment that's cut short, has a misspelled or repeated key, is reached through a link, is
  replaced while open or was saved by the four-fact version. Signals, and closing the terminal.
- 100,000 sightings pasted, refused and deleted from, and 2,000 criteria.

### Bug: `w` overwrites another assessment's report
**Input,** in an empty folder:
1. Run `tmp/main toad.json`. Type `Toad`, 10, 10 and 10, with Enter after each, then `r`, `w`, `q`.
2. Run `mv toad.txt frog.txt`.
3. Run `tmp/main frog.json`. Type `Frog` and Enter, then `r` and `w`.

**Right answer:** it refuses, and leaves frog.txt alone. NOTES.md says that `w` knows "this
assessment's report" and "replaces nothing else", README.md says the same, and rule 7 forbids
overwriting anybody else's file.

**What it did:** it said "The report was written to frog.txt", and the toad's report (CR) was gone,
with the frog's (DD) in its place.

The same happened in two likelier ways:
- A colleague's report of her own frog.json, put in my folder as frog.txt, was replaced by mine. I
  don't have her assessment, so I can't write it again.
- With no file named, I assessed Frog, pressed `w`, and renamed assessment.json to frog.json. Then I
  began Toad with no file named, and `w` replaced Frog's assessment.txt.

### For the owner to decide
I saw each of these. An owner could fairly have wanted them, but each could hurt a user.

- **An older window can put back an older report.** Open a frog.json with a population of 200, 900
  and 1200 twice. In one, make it 10, 10 and 10 and press `w`: the report says CR. Press `w` in the
  other, which still shows "Saved": frog.txt now says VU, while frog.json says CR, and nothing warns
  of it. Should `w` refuse or warn once something else has changed the assessment?
- **A word typed outside a prompt can rewrite the report unseen.** On Species, `reed warbler` turns
  to the Report page by its `r` and writes by its `w`, and the next letter clears the message. So
  my copy of what I sent the reviewer is replaced, and `u` can't bring it back. README.md's
  `curlew` first undoes a change, and then writes the report without it.
- **A place in the name is sent.** `Frog at -18.93, 48.41` is in the report as typed, even when it's
  exactly a sighting, though rule 15 says "never". This is NOTES.md's second open question.
- **A report whose line endings became CR LF counts as edited,** as may happen in a shared folder or
  in git. `w` refuses and says so, until it's moved. This is NOTES.md's first open question.
- **The range and the squares used can be impossible together.** A range of 1, 2 and 3 km² with 500,
  600 and 700 squares, which cover at least 2,000 km², is assessed and reported without a warning.
  NOTES.md says that they aren't checked against each other.

The four limits that NOTES.md lists as accepted all happen as it describes.
