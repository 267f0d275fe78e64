# Species Risk Assessment

A full-screen terminal form for assessing a species from uncertain figures. Enter low, best and high
estimates of its population and decline, and the places where it was seen. The form works out the
enclosing range and the occupied 2 × 2 km squares, tests a set of criteria that you can edit, and
shows the best category, the plausible span around it, and the missing fact that matters most.

```
╭ Result ──────────────────────────────────────────────────────────────────────╮
│ Best category   Vulnerable (VU) under D                                      │
│ Plausible span  NT to CR     lc  ══NT═══[VU]═══EN════CR══                    │
│ Matters most    Decline (unknown) could give VU to CR by itself              │
│                                                                              │
╰──────────────────────────────────────────────────────────────────────────────╯
```

The criteria that it starts with are a simplified set after the IUCN Red List's, so the result isn't
an official category.

## Running it

    stet build
    tmp/main frog.json

It needs a terminal of 80 by 24 or more. To get the result above, press Down, and type 200, 900 and
1200 with Enter after each.

The assessment is saved in that file as it changes, or in assessment.json if you name none. The file
is JSON, and begins with a report that cites the criteria met and lists the unknowns.

| Page | Keys |
|-|-|
| Any | `f`, `s`, `c` and `r` choose a page, as does Tab. `u` undoes a change, and `q` quits. |
| Figures | The arrows move. Type a number, or press Enter to edit. `d` blanks a figure, `=` sets low and high to the best one, and Space marks the survey as complete. |
| Sightings | `a` adds one, such as `-18.93, 48.41` (latitude first). Enter edits, and `d` deletes. You can paste a list, with one on each line. |
| Criteria | `a` adds one, Enter edits, and `d` deletes. |
| Report | Up and Down scroll. |

A criterion is a code, a category (NT, VU, EN or CR), and conditions that all have to hold:

    C1 EN population < 2500 and decline >= 20

`population`, `range` (km²) and `squares` take `<` or `<=`, and `decline` (%) takes `>` or `>=`.

## What's proved

For any criteria, and any estimates of the four facts:

- The most severe category of any criterion that's met wins.
- The span holds the category of every set of figures within the estimates, where a blank rules
  nothing out. Both of its ends could really happen, and the best category lies in it.
- Raising a low figure, lowering a high one or filling in a blank never widens the span.
- A criterion counts as met exactly if it holds whatever the blank best figures turn out to be. The
  best category is Least Concern only if no way of filling them in would meet a criterion.
- A fact is listed as an unknown exactly if it could change the category. This takes the four facts
  to vary independently.

For any sightings, another in a square that's already occupied adds no square, and with none at all,
the range and the squares are unknown.

## What's only tested

Which square a sighting is in, the area of the range, the order of the unknowns and the categories
quoted for each, reading what's typed, passing it to the rules, the report's words, and the screen.
So is saving, on a simulated disk with crashes, a full disk and two assessors on one file. A script
runs the built program on 100,000 sightings.

## The code

| In src/ | What it has |
|-|-|
| facts, estimates, criteria | Figures and their bounds, and the criteria |
| verdict, unknowns | The best category, the span, and what could change them |
| sighting, grid, hull, survey | Coordinates, squares and the enclosing range |
| assessment, findings, report | What was entered, what follows from it, and that in words |
| file_format, storage, main | The saved file, and starting and stopping |
| app, view, *_page, result_panel, range_map | The interface |
