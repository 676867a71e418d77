# Battery Current Limit Map

An editor for a battery's charging-current table, by temperature and charge level. The vehicle
interpolates between the cells, so a table whose every cell is safe can still be over the tested
ceiling in between. This page finds those places as you edit, shows where capacity goes unused, and
exports whole numbers for the controller.

It runs in the browser, has no server, and keeps your work in the browser's storage. It's written in
Stet, whose pages are experimental, and it has only been tried in Chromium.

    stet run --watch    # serves it at http://127.0.0.1:8080, with Node 22.15 or later
    stet test           # runs the tests, and with --scripts, compiles a header too
    stet prove          # proves the claims
    stet release        # writes the site to site/dist

## Questions for the owner

1. **Does the controller stop charging outside the map?** The check takes it to hold the edge's
   currents, but looks no further than the two tables reach. So the mended sample passes, though such a
   controller would charge at 133 A at 55 °C, where it had 50 A and nothing was tested. The files don't
   mention that. The alternative is to refuse, or mark, a map whose edges aren't 0 A.
2. **May a row or a column be removed from the ceiling?** It may now, and the ceiling is then
   interpolated across the gap. That can make an overshoot or a blank cell pass with no new
   measurement, as removing the sample's 0 °C row does. The alternative is to leave the gap untested.
3. **Should a map be exported against the sample's made-up ceiling?** The page warns, but the file
   says that it passed. It could be refused, or marked NOT PASSED.
4. **Does the controller round down as it interpolates?** The proofs are about exact interpolation,
   and one that rounds upward can exceed the ceiling by that much. Fit and Raise could leave a step spare.
5. **Should Save mark a map that doesn't pass?** It gives the working table in amps, unchecked and
   without its locks, and someone could take that for a finished one.
6. **Is one saved project enough?** Opening a table or bringing back the sample replaces it without
   asking, and Undo ends at a reload or another tab's change. A browser that's killed can also lose its
   last minute. The page could ask first, or keep earlier projects.

## Using it

It opens on a made-up sample that doesn't pass. To mend that, drag the 55 °C tab on the margin map
up to 50 °C, select everything, and press F. Then open your own tables with **Tables**, or paste
cells from a spreadsheet. While a whole row or column of the sample's ceiling is left, the verdict and
the export say that it's made up.

| Keys | What they do |
|-|-|
| Arrows, with Shift to select | Move about the table. Typing a number fills the selection |
| `*`, `+`, `-` | Scale by a percentage, or go up or down by a controller step |
| H, V, B | Blend across, down, or between the selection's corners |
| S, L | Smooth, and lock or unlock |
| F, R | Fit under the ceiling, or raise to it |
| T, C, A | Move, add or remove a temperature or a charge level, or resample both axes |
| P | Read both tables at any spot |
| G, O, E | Show the other table, open and save tables, export |
| Ctrl Z, Ctrl K, ? | Undo, find a command, list the keys |

A red diamond is a crossing that's over the ceiling, amber is unused capacity, and hatching is
untested. Point at the margin map, choose a finding or press P to see both surfaces sliced through
there.

## The rules

A *crossing* is a temperature from either table with a charge level from either table. Both tables
are interpolated bilinearly, in exact fractions.

### Proved for all tables

These are in site/src/rules.

- **The check covers every crossing.** It has a reading of both tables at each crossing, and nowhere
  else. The map passes exactly when no crossing is over the ceiling or untested, and exactly then
  does the count say that all of them pass.
- **Nothing hides between crossings.** If no crossing is over the ceiling, then no spot is, at any
  0.1 °C and 0.1 %. If none is untested, then no spot within the two tables' axes is.
- **Untested regions never pass,** even at 0 A. A spot is untested exactly when it's outside the
  ceiling's axes, or a blank cell of the ceiling has a share in it.
- **No failing crossing is left out.** Each is within a finding of its kind, and if it isn't a cell,
  its gap has a mark. Each finding and mark shows a crossing that really has that trouble. How
  crossings are grouped, which is called the worst, and drawing them are only tested.
- **Exported currents round down** to whole controller steps, and lose less than one. The rounded
  table is nowhere over a tested ceiling, and counts as passed only if all of it is tested. If it
  doesn't, the file's name says NOT-PASSED. The CSV reads back as just those axes and steps. The
  step's size in its corner, and all of the C header's text, are only tested.
- **Axis values strictly increase.** No axis that doesn't can be made, and one in storage is refused.
- **Smoothing never changes a locked cell,** or one outside the selection. Nor do typing, pasting,
  scaling, stepping, blending, fitting or raising.
- **A pasted block lands cell for cell** in either table, apart from locked cells. Reading the
  clipboard and its numbers, and choosing the block's corner, are only tested.
- **Resampling onto valid axes is refused exactly when it would lose a locked cell.** A cell that's
  on the new axes too stays as it is. A new one has the interpolated current rounded down, or in the
  ceiling, is untested.
- **Fit never raises a cell,** or makes a new overshoot, and leaves a map that has none alone. If a
  crossing is still over, no change to the selected, unlocked cells could have mended it. That it
  takes no more than it must is only tested.
- **Raise makes no new overshoot,** and never lowers a cell. Wherever it changes the current within
  the two tables' axes, between cells too, that spot passes. That it uses all the room is only tested,
  and only in a map that passes.

### Proved for every handler

These also cover a handler that's added later. They begin at the top of site/src/app.stet, and rest
on Stet's model of a page, which is experimental.

- **No edit changes, unlocks or loses a locked cell.** The Lock command may unlock one, and keeps its
  current. Undo, Redo, opening a map and bringing back the sample may replace anything. Nothing else
  in this tab saves the tables. What another tab has saved is taken as it is. That a tab which missed
  such a save doesn't erase it is only tested. No claim keeps a handler from changing the ceiling.
- **No save changes the controller's step along with anything else.** That only Download changes it
  is tested.
- **A file for the controller is made from the map as it stands, and never if that overshoots.** If
  any of it is untested, it takes an agreement to that very project, which only the tick box can give.
  The only other download is Save, which gives a working table in amps, unchecked. This covers Stet's
  calls for downloads and the clipboard, and not a link in markup or text that's copied by hand.

A page that never saved or downloaded would keep these, so tests check that it does.

### Only tested

- Both exported files are read back for tables of any shape, and test/header.sh compiles one header.
- The findings are compared with a slow, plain search.
- Other tests cover the currents that smoothing and blending work out, the reading of numbers and
  files, the percentages, the drawings, and that each key and button calls the right rule. Whatever an
  edit does, the proved check then judges its result.

A claim says nothing about a call that panics. Indexes and sums that aren't proved safe are checked
as the page runs, and a failure there stops that one handler or view.

## Where the brief was silent

- A map that overshoots can't be exported for the controller. One whose only fault is an untested
  region can, once you agree, and its file's name and text then say NOT PASSED.
- Past the map's edges the vehicle is taken to hold the edge's currents, and that's checked as far as
  the ceiling reaches. Beyond both tables nothing is tested, and the page says where that begins.
- A limit may equal the ceiling. Capacity is unused where more than 20 % of the ceiling is spare,
  which you can change, and that never fails the check.
- Numbers are kept in tenths, and a finer current is rounded down. An axis has 2 to 32 points,
  temperatures run from -100 to 200 °C, and currents go up to 9999.9 A.
- A decimal may have a comma, except in a list of points, where "2,5" could be one point or two.
- A row or a column with a locked cell can't be moved or removed. Undo, opening a map and bringing
  back the sample replace the whole map, locks included. The sample replaces the ceiling too.
- The controller's step is the one that was last exported with. Undo and the sample leave it alone.
- The ceiling is never resampled. A point that's added to it or moved is untested until it's filled.
- If the browser can't save, editing goes on under a notice, and it asks before the tab is left.
- Another tab's change shows here at once, and clears this tab's Undo. A tab that missed one, as a
  frozen tab may, drops its own next change, says so, and shows the newer tables.

## The code

In site/src, rules/ has the tables, the check and the proofs, and drawing/ has the geometry. Neither
has any state. state/ has the vars and the commands, views/ has the markup, and the .tests files
beside app.stet drive the page. A new edit is saved by `document.commit`, and `stet prove` refuses it
unless it keeps the locked cells, as any that goes through `edits.revised` does.

It uses Stet's look, dialogs, tabs, toasts, tooltips, shortcuts, uploads, icons, undo, code_view and
data_table, which draws the findings. These parts were left:

- **data_table's grid** edits a record's named fields, and the columns here come and go. So the table
  of currents has its own markup, over that package's cursor rules and clipboard format.
- **panes and zoomable:** the panels fit together without dividers, and dragging on the pictures
  already moves axis points and turns the surface.
