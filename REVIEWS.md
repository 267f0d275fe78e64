# Reviews

## 2027-01-07, at 78fc183

One bug, which is in what `w` replaces. I found no wrong result, no panic and no slow input.

### What I tried
All of it was with the built program, on a terminal of 80 by 24.

- 2,000 generated assessments against a separate model, with figures at their thresholds, blanks,
  contradictions, and sightings at the poles, across longitude 180 and in lines. The range, squares,
  best category, span, criteria met and which facts are unknowns all agreed, and the text report had
  the saved file's span, unknowns and citations.
- Odd numbers and coordinates, control characters in a name and a code, and 22 odd file names.
- `w` twice, and with `q`, `u` or Ctrl-C straight after. A folder, a pipe, a link, an empty file and
  a 3 GB file in the report's place.
- An assessment that's cut short, has a misspelled or repeated key, is reached through a link, is
  replaced while open or was saved by the four-fact version. Signals, and closing the terminal.
- 100,000 sightings pasted, refused and deleted from, and 2,000 criteria.

### Bug: `w` overwrites another assessment's report
**Input,** in an empty folder:
1. Run `tmp/main toad.json`. Type `Toad`, 10, 10 and 10, with Enter after each, then `r`, `w`, `q`.
2. Run `mv toad.txt frog.txt`.
3. Run `tmp/main frog.json`. Type `Frog` and Enter, then `r` and `w`.

**Right answer:** it refuses, and leaves frog.txt alone. NOTES.md says that `w` knows "this
assessment's report" and "replaces nothing else", README.md says the same, and rule 7 forbids
overwriting anybody else's file.

**What it did:** it said "The report was written to frog.txt", and the toad's report (CR) was gone,
with the frog's (DD) in its place.

The same happened in two likelier ways:
- A colleague's report of her own frog.json, put in my folder as frog.txt, was replaced by mine. I
  don't have her assessment, so I can't write it again.
- With no file named, I assessed Frog, pressed `w`, and renamed assessment.json to frog.json. Then I
  began Toad with no file named, and `w` replaced Frog's assessment.txt.

### For the owner to decide
I saw each of these. An owner could fairly have wanted them, but each could hurt a user.

- **An older window can put back an older report.** Open a frog.json with a population of 200, 900
  and 1200 twice. In one, make it 10, 10 and 10 and press `w`: the report says CR. Press `w` in the
  other, which still shows "Saved": frog.txt now says VU, while frog.json says CR, and nothing warns
  of it. Should `w` refuse or warn once something else has changed the assessment?
- **A word typed outside a prompt can rewrite the report unseen.** On Species, `reed warbler` turns
  to the Report page by its `r` and writes by its `w`, and the next letter clears the message. So
  my copy of what I sent the reviewer is replaced, and `u` can't bring it back. README.md's
  `curlew` first undoes a change, and then writes the report without it.
- **A place in the name is sent.** `Frog at -18.93, 48.41` is in the report as typed, even when it's
  exactly a sighting, though rule 15 says "never". This is NOTES.md's second open question.
- **A report whose line endings became CR LF counts as edited,** as may happen in a shared folder or
  in git. `w` refuses and says so, until it's moved. This is NOTES.md's first open question.
- **The range and the squares used can be impossible together.** A range of 1, 2 and 3 km² with 500,
  600 and 700 squares, which cover at least 2,000 km², is assessed and reported without a warning.
  NOTES.md says that they aren't checked against each other.

The four limits that NOTES.md lists as accepted all happen as it describes.

## 2027-01-07, at 4a0d09a

One new bug, which loses saved work. The bug above is still open, since the code hasn't changed.

### What I tried
I looked where the first review didn't, with the built program.

- Two windows on one file, going on after one of them says "Not saved".
- 300 generated files from two earlier builds (6117c0e and 35bdce5). Each opened, and was left the
  same, byte for byte.
- 1,200 ranges against a separate model: sightings on regular grids, and in rings that nearly fill a
  hemisphere. All agreed, and none was slow.
- 250 runs of 300 random keys, pastes and resizes, from 1 by 1 to 500 by 200. None panicked, and
  each file opened again unchanged.
- Saving 1,500,000 sightings and opening them again. Correcting a refused list in its prompt, pastes
  with invisible characters or bytes that aren't UTF-8, and oddly written criteria.
- A file that's renamed or deleted while open, or is too large to save. File permissions, which are
  kept. Ctrl-Z, and closing the terminal while it's suspended.

### Bug: a window that says "Not saved" overwrites another window's saved changes
**Input,** in an empty folder, with a second's pause after each step:
1. Run `tmp/main frog.json`. Type `Frog`, 200, 900 and 1200, with Enter after each, then `q`.
2. Run `tmp/main frog.json` in two terminals, A and B. In each, press Down and Right, to reach the
   best population.
3. In A, type 800 and Enter. It's saved.
4. In B, type 240 and Enter. It rightly says "Not saved: something else has changed the file".
5. That was the wrong window, so press `u` in B. It's back at 900, and still says "Not saved".
6. In A, press Left, and type 240 and Enter.
7. Press `q` in both.

**Right answer:** frog.json has A's 240 and `Endangered (EN) under D`. B goes on saying "Not saved",
and at `q` prints its assessment and exits with code 1. Rule 7 says that nobody else's changes are
overwritten, and NOTES.md says "A file that something else has changed isn't overwritten".

**What it did:** after step 6, with no key pressed in B, frog.json went back to 900 and
`Vulnerable (VU) under D`. A showed 240, EN and "Saved", and B showed "Saved" too. Both exited with
code 0 and printed nothing, so A's work was lost without a warning. It happened three times of three.

- It doesn't need the undo. With 700 in steps 4 and 6, and 600 typed over it in B at step 5, the file
  ended with 600. With 750 in step 6, A's change was kept.
- It loses sightings too. Both windows open a file with `1, 1`. A adds `2, 2`. B adds `3, 3` and
  undoes it. A edits its `2, 2` to `3, 3`, and the file is left with only `1, 1`.

### For the owner to decide
I saw each of these. An owner could fairly have wanted them, but each could hurt a user.

- **One coordinate with a decimal comma becomes a place.** `-18,93`, a latitude with no longitude,
  is added as 18° S, 93° E. With the ticket's three sightings, that takes the range from 181 to
  51,551 km². It follows NOTES.md's rule for columns, and a pasted column of them is accepted too.
- **It still says "Saved" once its file has gone.** Delete frog.json while it's open, and press `q`
  without another change. It exits with code 0, and doesn't save or print the only copy that's left.
- **A long refused list is hard to correct.** Paste a spreadsheet's columns with their heading. The
  prompt says "Line 1", but shows the last six lines with no numbers. Page Up, Home and Ctrl-Home
  don't go to the top, so it takes one Up for each line, or Esc and a new paste.
- **Ctrl-Z within half a second of a change leaves it unsaved** for as long as the program is
  suspended, though NOTES.md says "within about half a second". It's saved after `fg`, or when the
  terminal is closed.
