# Battery Current Limit Map

An editor for a battery's charging-current table, by temperature and charge level. The vehicle
interpolates between the cells, so a table whose every cell is safe can still be over the tested
ceiling in between. This page finds those places as you edit, allowing for sensor error and a safety
margin. It shows where capacity goes unused, and exports whole numbers for the controller.

It runs in the browser, has no server, and keeps your work in the browser's storage. It's written in
Stet, whose pages are experimental, and it has only been tried in Chromium.

    stet run --watch    # serves it at http://127.0.0.1:8080, with Node 22.15 or later
    stet test           # runs the tests, and with --scripts, compiles three headers too
    stet prove          # proves the claims
    stet release        # writes the site to site/dist

## Using it

It opens on a made-up sample that doesn't pass. To mend that, drag the 55 °C tab on the margin map
up to 50 °C, select everything, and press F. Then open your own tables with **Tables**, or paste
cells from a spreadsheet. While a whole row or column of the sample's ceiling is left, or every cell
of yours is the sample's, the page says that the ceiling is made up, and exports are marked NOT PASSED.
If you build your ceiling on the sample's, clear it first, with Ctrl A and Delete. Otherwise a few
made-up currents can stay after that warning has gone.

| Keys | What they do |
|-|-|
| Arrows, with Shift to select | Move about the table. Typing a number fills the selection |
| `*`, `+`, `-` | Scale by a percentage, or go up or down by a controller step |
| H, V, B | Blend across, down, or between the selection's corners |
| S, L | Smooth, and lock or unlock |
| F, R | Fit under the allowed current, or raise to it |
| M | Set the allowances: the sensors' errors and the safety margin |
| T, C, A | Move, add or remove a temperature or a charge level, or resample both axes |
| P | Read both tables, and the allowed current, at any spot |
| G, O, E | Show the other table, open and save tables, export |
| Ctrl Z, Ctrl K, ? | Undo, find a command, list the keys |

Caps Lock makes no difference to these, and Undo keeps 200 steps. A click selects just the cell that
was pressed, even if a new verdict moves the table under the pointer. Drag or Shift-click for a range.
On the margin map, a finger taps a row's or column's tab to move it, and can't drag it.

What you've typed is kept when you go on to anything else. If it isn't a current, no command runs, no
dialog opens and the other table isn't shown. It stays open with its refusal until you correct it,
press Escape or click another cell.

A red diamond is a crossing that's over the allowed current, amber is unused capacity, and hatching
is untested. Point at the margin map, choose a finding or press P to see the surfaces sliced through
there. "Uses N %" is the share of the tested capacity that the map uses, and may be too low while the
map overshoots.

## The rules

Both tables are interpolated bilinearly, in exact fractions. The vehicle looks the map up by
*readings*, which are never exact, so there are three *allowances*: a temperature error of up to
10 °C, a charge-level error of up to 20 points of %, and a safety margin of up to 50 %. They're in
tenths, start at 0 and are saved. A change to them is one step for Undo, and changes neither table.
Opening a table or the sample leaves them alone.

The margin comes off each cell of the ceiling, rounding down to 0.1 A. At a reading, the battery may
truly be at any spot within both errors and within the ceiling's axes. The *allowed current* is the
lowest reduced ceiling at any of those spots that's tested. With no allowances, it's the ceiling.

- A reading outside the ceiling's axes is untested.
- Any other *overshoots* if the map is above the allowed current.
- Otherwise it's untested if any of its spots is.

Everything goes by the allowed current, except the ceiling's own figures, its saved file and
"Uses N %", which stay as measured.

A *crossing* is a temperature with a charge level, each of which is a point of either table, or is
within the ceiling's axes and just its error away from one of their points. The check holds on two
conditions:

- **The controller interpolates exactly, or rounds down.** One that rounds up can exceed the ceiling.
- **The vehicle stops charging at readings outside the cut-offs,** since the map doesn't. Those are the
  ends of the ceiling's axes, each moved inward by its error unless it's at 0 % or 100 %. Every
  controller file says so and gives them: the CSV in its corner, and the header as four `CHARGE_STOP_`
  constants, in the axes' units. If any allowance is set, both state all three. While a map passes, a
  note by the verdict and in the export names each cut-off, with the most that the map allows at or
  beyond it, rounded up. The note leaves out one at 0 A, 0 % or 100 %. If two cut-offs meet or cross,
  the page says that no reading is left to charge at, and there's no export.

### The axis unit

The export gives its axes and cut-offs in **Tenths** or in **Whole** degrees and percent, and the file
says which. The page's tables, the verdict and its note stay in tenths, and are about the map and not
the file. With Whole, each axis point goes to the nearest whole number, with halves going away from
zero, and each cell keeps its steps. Whatever is refused or marked NOT PASSED in Tenths is in Whole too.

Moving a point changes what the controller interpolates, so the file has to keep the rules above by
itself. Where rounding to the nearest would break one, the rule wins:

- **A cut-off rounds inward.** That's the nearest whole number, unless the nearest would let a battery
  that's outside the ceiling's axes be charged. So a lower cut-off of 1.4 °C is 2, and not 1. If two
  cut-offs then meet or cross, there's no export.
- **If two points of an axis round to the same number,** there's no export.
- **If the file's own table overshoots,** with its points moved and its currents in steps, there's no
  export.
- **If a point moves past the ceiling's axes,** that part is untested, so the file takes the tick box
  and is marked NOT PASSED.

The export says which of these refused or marked a file. When the map passes and Whole offers a file,
the export's note is about that file, which can charge where the map doesn't. It names the file's own
cut-offs, each with the most that its steps allow at or beyond it, rounded up to 0.1 A. It too leaves
out one at 0 A, 0 % or 100 %.

A controller's CSV is in steps and not amps, so Tables refuses to open one, in either unit and as
either table. It's told by a corner cell that has both "steps of" and "mA by".

### Proved for all tables

These are in site/src/rules, and hold at every 0.1 °C and 0.1 %. They share three gaps, which are only
tested:

- **What goes in:** reading files and typed numbers, and that each rule is given the ceiling, the
  allowances and the selection that the page shows.
- **What the page shows** of each rule's answer.
- **The files' text,** except where a rule below names it. So the whole C header is only tested, and so
  are the step, the unit, the cut-offs and the allowances as the CSV's corner writes them.

What's proved:

- **An export that has passed is safe while the sensors stay within their errors.** At any reading
  between its cut-offs, wherever the battery truly is, that spot was tested, and the exported current is
  at or under its ceiling less the margin. That holds in either unit.
- **Raising an allowance never makes a failing map pass,** or lets out a file that was refused, in
  either unit.
- **Each reading gets the verdict above.** It overshoots exactly when the map is over the reduced
  ceiling at some spot where the battery may be. Otherwise it's untested, even at 0 A, exactly when it's
  outside the ceiling's axes or a blank cell has a share in one of those spots.
- **The check covers every crossing,** and nothing else. The map passes exactly when no crossing
  overshoots or is untested, and exactly then does the count say that all of them pass.
- **Nothing hides between crossings.** If no crossing overshoots, then no reading does. If none has an
  untested spot, then no reading within the two tables' axes has.
- **No failing crossing is left out.** Each is within a finding of its kind, and if it isn't a cell,
  its gap has a mark. Each finding and mark shows a crossing that really has that trouble. How
  crossings are grouped, and which is called the worst, are only tested.
- **Exported currents round down** to whole controller steps, and lose less than one. The rounded
  table overshoots nowhere, in either unit. The CSV reads back as just that table's axes and steps.
- **An export's axes and cut-offs are all whole numbers of its one unit.** Each point goes to the
  nearest, with halves going away from zero. Each cut-off is as given above, rounded inward no further
  than it must be. Tenths move nothing.
- **Every controller's CSV has a corner that marks it as in steps.** That Tables then refuses it is
  only tested.
- **An export counts as passed only if all of it is tested, against a ceiling that isn't called made
  up.** With Whole, that's both the map and the file's own table. Otherwise the file's name says
  NOT-PASSED, and the CSV begins with NOT PASSED. Telling a made-up ceiling is only tested, and one
  that mixes the sample's cells with yours may not be called made up.
- **An export is refused exactly when** the map overshoots, two cut-offs meet or cross, or Whole is
  refused as above.
- **At or beyond a cut-off, the map allows no more than the note's current.** If the note leaves out a
  cut-off that isn't at 0 % or 100 %, the map allows nothing there. For a Whole file of a passing map,
  the same holds of the file's own table and cut-offs, and the export's note. That a note's current is
  no higher than it need be is only tested.
- **Axis values strictly increase.** No axis that doesn't can be made, and one in storage is refused.
- **Smoothing never changes a locked cell,** or one outside the selection. Nor do typing, scaling,
  stepping, blending, fitting or raising.
- **A pasted block lands cell for cell** in either table, apart from locked cells. It may reach past
  the selection, but changes nothing outside the block. Reading the clipboard, and starting the block
  at the selection's corner, are only tested.
- **Resampling the map onto valid axes is refused exactly when it would lose a locked cell.** A cell
  that's on the new axes too stays as it is. A new one has the interpolated current rounded down.
- **After any edit of the ceiling's axes, a spot that's tested was tested before, with the same
  ceiling.** Valid axes are refused exactly when they'd leave two old points side by side that had
  another between them. A cell that's on the new axes too stays as it is, and a new one is untested.
- **Fit never raises a cell,** or makes a new overshoot, and leaves a map that has none alone. If a
  crossing is still over, no change to the selected, unlocked cells could have mended it. That it
  takes no more than it must is only tested.
- **Raise makes no new overshoot,** and never lowers a cell. Wherever it changes the current within
  the two tables' axes, between cells too, that spot passes. That it uses all the room is only tested,
  and only in a map that passes.

### Proved for every handler

A handler is the code that a key, a click or another event runs, and these also cover one that's added
later. They begin at the top of site/src/app.stet, and rest on Stet's model of a page, which is
experimental. The three gaps above apply here too.

- **No edit changes, unlocks or loses a locked cell.** The Lock command may unlock one, and keeps its
  current. Undo, Redo, opening a map and bringing back the sample may replace anything. Nothing else
  in this tab saves the tables. What another tab has saved is taken as it is. That a tab which missed
  such a save doesn't erase it is only tested.
- **Work on the map or the settings never changes the ceiling.** An edit changes it only while it's
  shown, and then changes nothing else, and keeps the rule above about its axes. Otherwise only opening
  a ceiling, bringing back the sample, Undo, Redo and another tab's save change it. That a typed entry
  ends in the table where it began is checked on every call. That Undo and Redo bring back the right
  ceiling, and that a file is opened as the table that she chose, are only tested.
- **No command runs while an entry is open,** and only a key, a cell's own handler or another tab's save
  cancels one. It's only tested that the first two are Escape and a click on another cell, that a
  refused entry otherwise stays open, and that it holds back the tabs, the headings' dialogs, drags,
  pastes and the "Unused past" setting too. So is which cells a click or a drag selects.
- **Only their dialog changes the allowances, and it changes nothing else.** Undo, Redo and another
  tab's save may change them too. That it saves what was typed is only tested.
- **Download saves the controller's step and axis unit, and nothing else,** so it changes neither
  table nor the allowances. No other save changes those two along with anything else. That only
  Download changes them, and that choosing a unit saves nothing, are tested.
- **A file for the controller is made from the map as it stands, and never if that overshoots or no
  reading is left to charge at.** If any of it or of the file's table is untested, or the ceiling is
  called made up, the tick box has to be ticked for the project as it stands. The only other download
  is Save, which gives a working table in amps, unchecked. This covers Stet's calls for downloads and
  the clipboard, and not a link in markup or text that's copied by hand.

A page that never saved or downloaded would keep these, so tests check that it does.

### Only tested

- Both exported files are read back for tables of any shape, and test/header.sh compiles three headers.
  With Whole, they're compared with a search of every reading. With Tenths, they're compared byte for
  byte with files from before there was a choice.
- The findings, the allowed current, the verdict and the note are compared with slow, plain searches.
- Other tests cover the currents that smoothing and blending work out, the reading of numbers and
  files, the percentages, the drawings, and that each key and button calls the right rule. Whatever an
  edit does, the proved check then judges its result.

A claim says nothing about a call that panics. Indexes and sums that aren't proved safe are checked
as the page runs, and a failure there stops that one handler or view.

## Where the brief was silent

- A map that overshoots can't be exported for the controller. One with an untested region or a
  made-up ceiling can, once you agree. Its file's name and text then say NOT PASSED, and the text why.
- Past the map's edges the vehicle holds the edge's currents, and that's checked as far as
  the ceiling reaches. Beyond both tables nothing is tested, and the page says where that begins.
- A limit may equal the allowed current. Capacity is unused where more than 20 % of that is spare,
  which you can change, and that never fails the check.
- Findings are made of crossings. With an error, the allowed current can peak between them, as it does
  beside a peak of the ceiling. The margin map and the slices draw the room under such a peak, but the
  list of unused capacity and the 3D view leave it out.
- The ceiling's table keeps its measured figures, and its marks go by the allowed current. The net in
  the 3D view is the measured ceiling.
- Cut-offs that meet don't change the verdict, which may still be "Passes". The page says so under it.
- Numbers are kept in tenths, and a finer current is rounded down. An axis has 2 to 32 points,
  temperatures run from -100 to 200 °C, and currents go up to 9999.9 A.
- A decimal may have a comma, except in a list of points, where "2,5" could be one point or two. In
  a current, a lone comma with no dot is a decimal comma, so "33,3333" and "0,125" are read. The
  exception has exactly three digits after it and a number other than 0 before it, as in "1,200". That
  could be read two ways, so it's refused, whether it's typed, pasted or opened.
- A row or a column with a locked cell can't be moved or removed. Undo, opening a map and bringing
  back the sample replace the whole map, locks included. The sample replaces the ceiling too.
- The controller's step and axis unit are the ones that were last exported with, and the unit starts as
  Tenths. Undo and the sample leave them alone.
- The ceiling is never resampled. A point that's added to it or moved is untested until it's filled.
  One can be removed only from an end. Inside, clear its cells, or open a corrected ceiling.
- There's one saved project. Opening a table or the sample changes it without asking, and Undo ends at
  a reload.
- If the browser can't save, editing goes on under a notice, and it asks before the tab is left.
- Another tab's change shows here at once, clears this tab's Undo and drops an open entry, whose cells
  may have gone. A tab that missed one, as a frozen tab may, drops its own next change, says so, and
  shows the newer tables.

## The code

In site/src, rules/ has the tables, the check and the proofs, and drawing/ has the geometry. Neither
has any state. state/ has the vars and the commands, views/ has the markup, and the .tests files
beside app.stet drive the page. A new edit is saved by `document.commit`, and `stet prove` refuses it
unless it keeps the locked cells, as any that goes through `edits.revised` does, and the ceiling too
unless that's what is shown.

It uses Stet's look, dialogs, tabs, toasts, tooltips, shortcuts, uploads, icons, undo, code_view and
data_table, which draws the findings. These parts were left:

- **data_table's grid** edits a record's named fields, and the columns here come and go. So the table
  of currents has its own markup, over that package's cursor rules and clipboard format.
- **panes and zoomable:** the panels fit together without dividers, and dragging on the pictures
  already moves axis points and turns the surface.
