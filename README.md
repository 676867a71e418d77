# Battery Current Limit Map

An editor for a battery's charging-current table, by temperature and charge level. The vehicle
interpolates between the cells, so a table whose every cell is safe can still be over the tested
ceiling in between. This page finds those places as you edit, shows where capacity goes unused, and
exports whole numbers for the controller.

It runs in the browser, has no server, and keeps your work in the browser's storage. It's written in
Stet, whose pages are experimental, and it has only been tried in Chromium.

    stet run --watch    # serves it at http://127.0.0.1:8080, with Node 22.15 or later
    stet test           # runs the tests
    stet prove          # proves the claims
    stet release        # writes the site to site/dist

## Using it

It opens on a made-up sample that doesn't pass. To mend that, drag the 55 °C tab on the margin map
up to 50 °C, select everything, and press F. Then open your own tables with **Tables**, or paste
cells from a spreadsheet.

| Keys | What they do |
|-|-|
| Arrows, with Shift to select | Move about the table. Typing a number fills the selection |
| `*`, `+`, `-` | Scale by a percentage, or go up or down by a controller step |
| H, V, B | Blend across, down, or between the selection's corners |
| S, L | Smooth, and lock or unlock |
| F, R | Fit under the ceiling, or raise to it |
| T, C, A | Move, add or remove a temperature or a charge level, or resample both axes |
| G, O, E | Show the other table, open and save tables, export |
| Ctrl Z, Ctrl K, ? | Undo, find a command, list the keys |

A red diamond is a crossing that's over the ceiling, amber is unused capacity, and hatching is
untested. Point at the margin map, or choose a finding, to see both surfaces sliced through there.

## The rules

A *crossing* is a temperature from either table with a charge level from either table. Both tables
are interpolated bilinearly, in exact fractions.

These are proved for all tables, in site/src/rules:

- **The check covers every crossing.** The map passes exactly when no crossing is over the ceiling
  or untested.
- **Nothing hides between crossings.** If no crossing is over the ceiling, then no spot is, at any
  0.1 °C and 0.1 %. If none is untested, then no spot within the two tables' axes is.
- **Untested regions never pass,** even at 0 A. A spot is untested exactly when it's outside the
  ceiling's axes, or a blank cell of the ceiling has a share in it.
- **Exported currents round down** to whole controller steps, and lose less than one. The rounded
  table is nowhere over a tested ceiling, and counts as passed only if all of it is tested. Writing
  its numbers into the CSV or the C header is only tested.
- **Axis values strictly increase.** No axis that doesn't can be made, and one in storage is refused.
- **Smoothing never changes a locked cell,** or one outside the selection. Nor do scaling, stepping,
  blending, fitting or raising. Resampling either keeps every locked cell or is refused.

The rest is only tested: the currents that smoothing, blending, fitting, raising and resampling work
out, the reading of numbers and files, the findings and percentages, the drawings, and that each key
and button calls the right rule. Whatever an edit does, the proved check then judges its result.

The proofs are about exact interpolation. A controller that rounds upward as it interpolates can
exceed them by that much, so have it truncate, or scale the map down a little.

## Where the brief was silent

- A map that overshoots can't be exported for the controller. One whose only fault is an untested
  region can, once you agree, and its file's name and text then say NOT PASSED.
- Past the map's edges the vehicle is taken to hold the edge's currents, and that's checked as far as
  the ceiling reaches. Beyond both tables nothing is tested, and the page says where that begins.
- A limit may equal the ceiling. Capacity is unused where more than 20 % of the ceiling is spare,
  which you can change, and that never fails the check.
- Numbers are kept in tenths, and a finer current is rounded down. An axis has 2 to 32 points,
  temperatures run from -100 to 200 °C, and currents go up to 9999.9 A.
- A row or a column with a locked cell can't be moved or removed. Undo, opening a file and bringing
  back the sample replace the whole map, locks included.
- The ceiling is never resampled. A point that's added to it or moved is untested until it's filled.
- Another tab's change shows here at once, and clears this tab's Undo.

## The code

In site/src, rules/ has the tables, the check and the proofs, and drawing/ has the geometry. Neither
has any state. state/ has the vars and the commands, views/ has the markup, and the .tests files
beside app.stet drive the page.

It uses Stet's look, dialogs, tabs, toasts, tooltips, shortcuts, uploads, icons, undo, code_view and
data_table, which draws the findings. These parts were left:

- **data_table's grid** edits a record's named fields, and the columns here come and go. So the table
  of currents has its own markup, over that package's cursor rules and clipboard format.
- **panes and zoomable:** the panels fit together without dividers, and dragging on the pictures
  already moves axis points and turns the surface.
