# Battery Current Limit Map

This page edits the table that tells a vehicle how much current it may charge at, by temperature and
charge level. That table is the *map*. The page checks it against the *ceiling*, which is a second
table, of the highest currents that the battery was tested at.

The vehicle interpolates between the map's cells, so a map whose every cell is safe can still be over
the ceiling in between. The page finds those places as you edit, allowing for sensor error and a safety
margin. It shows where capacity goes unused, and exports whole numbers for the controller.

It runs in the browser, with no server. It's written in Stet, whose pages are experimental, and it has
only been tried in Chromium.

## An example

1. Run `stet run --watch` in this folder, with Node 22.15 or later, and go to http://127.0.0.1:8080.
   The page opens on a made-up sample.

2. Save this as ceiling.csv. It's in amps, with charge levels along the top and temperatures down the
   left. Click **Tables**, and then **Open** under "Tested ceiling".

   ```csv
   A by degC and %,0,50,100
   10,80,50,40
   40,120,70,60
   ```

3. Save this as map.csv, and open it in the same way under "Limit map".

   ```csv
   A by degC and %,0,100
   10,80,40
   40,120,60
   ```

4. Every cell of the map equals the ceiling there, but the page says "Doesn't pass: 1 overshoot". At
   40 °C and 50 %, the vehicle would interpolate 90 A where only 70 A was tested. So the findings say
   "Hidden between cells" and "20.0 A over".

5. Press M for the allowances. Enter a temperature error of 2, a charge-level error of 3 and a safety
   margin of 5, and press Enter. The map is now "26.6 A over".

6. Press Ctrl A to select every cell, and F to fit them. The rows become 62.4, 28.0 and 88.4, 39.1, and
   the page says "Passes".

7. Press E, and click **Download**. You get charge-limits.csv, with its currents in steps of 0.5 A and
   its axes in tenths.

   ```csv
   steps of 500 mA by 0.1 degC (down) and 0.1 % (across). Allows for a temperature error of 2 degC and a charge-level error of 3 % with a safety margin of 5 %. Charging must be stopped at readings outside the cut-offs of 12 to 38 degC and 0 to 100 %,0,1000
   100,124,56
   400,176,78
   ```

## Rules and limits

### Opening tables and keeping your work

- Numbers are kept in tenths. An axis has 2 to 32 points, which strictly increase. Temperatures run
  from -100 to 200 °C, charge levels from 0 to 100 %, and currents from 0 to 9999.9 A.
- **Tables** opens a UTF-8 CSV file of up to 1,000,000 bytes. A blank cell is untested in the ceiling,
  and is refused in the map. Its Save gives a working table in amps, unchecked and without locks.
- A controller's CSV is in steps and not amps, so Tables refuses it, in either unit and as either
  table. It's told by a corner cell that has both "steps of" and "mA by".
- There's one project, which the browser saves. Opening a table or bringing back the sample changes it
  without asking. Opening a map replaces the locks too, and the sample replaces both tables.
- Undo keeps 200 steps, and ends at a reload. It brings back the whole map, locks included.
- If the browser can't save, editing goes on under a notice, and it asks before the tab is left.
- Another tab's change shows here at once, and clears this tab's Undo. A tab that missed one, as a
  frozen tab may, drops its own next change, says so, and shows the newer tables.
- The sample doesn't pass. To mend it, drag the 55 °C tab on the margin map up to 50 °C, select
  everything, and press F.
- The page calls a ceiling *made up* while a whole row or column of the sample's is left in it, or every
  cell of it is the sample's. If you build yours on the sample's, clear that first, with Ctrl A and
  Delete. Otherwise a few made-up currents can stay after the warning has gone.

### Editing currents

| Keys | What they do |
|-|-|
| Arrows, with Shift to select | Move about the table. Typing a number fills the selection |
| `*`, `+`, `-` | Scale by a percentage, or go up or down by a controller step |
| H, V, B | Blend across, down, or between the selection's corners |
| S, L | Smooth, and lock or unlock |
| F, R | Fit under the allowed current, or raise to it |
| M | Set the allowances: the sensors' errors and the safety margin |
| T, C, A | Move, add or remove a temperature or a charge level, or resample both axes |
| P | Read both tables, and the allowed current, at any spot |
| G, O, E | Show the other table, open and save tables, export |
| Ctrl Z, Ctrl K, ? | Undo, find a command, list the keys |

- Caps Lock makes no difference to these keys.
- A click selects just the cell that was pressed, even if a new verdict moves the table under the
  pointer. Drag or Shift-click for a range.
- What you're typing in a cell is an *entry*, which is kept when you go on to anything else. If it
  isn't a current, it stays open with its refusal and holds everything back, including commands,
  dialogs, the other table, drags, pastes and the "Unused past" setting. Correct it, or drop it with
  Escape or a click on another cell. Another tab's change drops any entry, since its cells may have gone.
- A current that's finer than a tenth is rounded down, whether it's typed, pasted or opened.
- A decimal may have a comma, with three exceptions. In a current, "33,3333" and "0,125" are read, but
  exactly three digits after a number other than 0, as in "1,200", could be read two ways and are
  refused. Any other number is refused with three or more digits after its comma. In a list of points,
  "2,5" could be one point or two, so write a dot there.
- Typing, scaling, stepping, blending, smoothing, fitting and raising change only the selected cells
  that aren't locked.
- A block that's pasted from a spreadsheet lands cell for cell in either table, from the selection's
  corner, apart from locked cells. It may reach past the selection, and changes nothing outside itself.
- Fit lowers cells to mend every overshoot that they can, and takes no more than it must. Raise uses
  the room that's left, except beside a place that doesn't pass.

### Changing the axes

- A tab on the margin map can be dragged to move its row or column. A finger can't drag one, and taps it
  instead.
- A cell that's on the new axes too stays as it is. A new cell of the map has the interpolated current,
  rounded down.
- A row or a column with a locked cell can't be moved, removed or resampled away.
- The ceiling is never resampled, so a point that's added to it or moved is untested until it's filled.
  Its new axes can't leave two old points side by side that had another between them, so a point can
  be removed only from an end. Inside, clear its cells, or open a corrected ceiling.

### Setting the allowances

The vehicle looks the map up by *readings*, which are never exact. So there are three *allowances*: a
temperature error of up to 10 °C, a charge-level error of up to 20 points of %, and a safety margin of
up to 50 %. They start at 0 and are saved. A change to them is one step for Undo, and changes neither
table. Opening a table or the sample leaves them alone.

The margin comes off each cell of the ceiling, rounding down to 0.1 A. At a reading, the battery may
truly be at any spot within both errors and within the ceiling's axes. The *allowed current* is the
lowest reduced ceiling at any of those spots that's tested. With no allowances, it's the ceiling.

Everything goes by the allowed current, including the marks in the ceiling's table. Only the ceiling's
own figures, its saved file, its net in the 3D view and "Uses N %" stay as measured.

### Reading the check

Both tables are interpolated bilinearly, in exact fractions. Past the map's edges the vehicle holds the
edge's currents, and that's checked as far as the ceiling reaches. Beyond both tables nothing is
tested, and the page says where that begins. Each reading gets one verdict:

- It's *untested* if it's outside the ceiling's axes.
- Otherwise it *overshoots* if the map is above the allowed current. The two may be equal.
- Otherwise it's untested, even at 0 A, if a blank cell has a share in any of its spots.
- Otherwise it *passes*.

The map passes if every *crossing* does. A crossing is a temperature with a charge level, each of which
is a point of either table, or is within the ceiling's axes and just its error away from one of their
points.

- A red diamond is a crossing that overshoots, amber is unused capacity, and hatching is untested. Point
  at the margin map, choose a finding or press P to see the surfaces sliced through there.
- Capacity is *unused* where more than 20 % of the allowed current is spare. You can change that share,
  and it never fails the check.
- Findings are made of crossings. With an error, the allowed current can peak between them, as it does
  beside a peak of the ceiling. The margin map and the slices draw the room under such a peak, but the
  list of unused capacity and the 3D view leave it out.
- "Uses N %" is the share of the tested capacity that the map uses. It may be too low while the map
  overshoots.

### Exporting

The export is a CSV file or a C header. Each current is rounded down to whole controller steps, and a
step is from 0.1 to 100 A. The check holds for the vehicle on two conditions:

- **The controller interpolates exactly, or rounds down.** One that rounds up can exceed the ceiling.
- **The vehicle stops charging at readings outside the cut-offs,** since the map doesn't. The *cut-offs*
  are the ends of the ceiling's axes, each moved inward by its error unless it's at 0 % or 100 %.

Every controller's file gives that second condition and its cut-offs: the CSV in its corner, and the
header as four `CHARGE_STOP_` constants, in the axes' unit. If any allowance is set, both state all three.

**The axis unit.** A file gives its axes and cut-offs in **Tenths** or in **Whole** degrees and percent,
and says which. With Whole, each point goes to the nearest whole number, with halves going away from
zero, and each cell keeps its steps. A cut-off rounds inward, so that no battery outside the ceiling's
axes is charged, and a lower one of 1.4 °C is 2. The page's tables, its verdict and the note beside that
stay in tenths, and are about the map and not the file. The export opens on the step and the unit that
were last downloaded, at first 0.5 A and Tenths. Undo and the sample leave those alone.

**There's no export** in these cases, and the dialog says which applies:

- The map overshoots.
- Two cut-offs meet or cross. That doesn't change the verdict, which may still be "Passes", but the page
  says under it that no reading is left to charge at.
- With Whole, two cut-offs meet or cross once they're rounded, two points of an axis round to the same
  number, or the file's own table overshoots, with its points moved and its currents in steps.

**A file is marked NOT PASSED,** in its name and its text, if part of the map is untested, the ceiling is
made up, or Whole moves a point past the ceiling's axes. The dialog and the text say why, and you have to
tick a box to download it.

**The note.** While a map passes, a note by the verdict and in the export names each cut-off, with the
most that the map allows at or beyond it, rounded up to 0.1 A. It leaves out one at 0 A, 0 % or 100 %. A
Whole file can charge where the map doesn't, so when Whole offers a file of a passing map, the export's
note goes by that file's own cut-offs and steps.

## What's proved, and what's only tested

Every proof here has three gaps, which are only tested:

- **What goes in:** reading files, the clipboard and typed numbers, and that each rule is given the
  ceiling, the allowances and the selection that the page shows.
- **What the page shows** of each rule's answer.
- **The files' text,** except where it's named below. So the whole C header is only tested, and so are
  the step, the unit, the cut-offs and the allowances as the CSV's corner writes them.

A claim also says nothing about a call that panics. Indexes and sums that aren't proved safe are checked
as the page runs, and a failure there stops that one handler or view.

### Proved for all tables

These hold at every 0.1 °C and 0.1 %, and for an export, in either unit.

- **An export that has passed is safe while the sensors stay within their errors.** At any reading
  between its cut-offs, wherever the battery truly is, that spot was tested, and the exported current is
  at or under its ceiling less the margin.
- **Each reading gets the verdict above,** going by every spot where the battery may be.
- **The check covers every crossing,** and nothing else. The map passes, and the count says that all of
  them pass, exactly when no crossing overshoots or is untested.
- **Nothing hides between crossings.** If no crossing overshoots, then no reading does. If none has an
  untested spot, then no reading within the two tables' axes has.
- **No failing crossing is left out.** Each is within a finding of its kind, and if it isn't a cell,
  its gap has a mark. Each finding and mark shows a crossing that really has that trouble. How
  crossings are grouped, and which is called the worst, are only tested.
- **Raising an allowance never makes a failing map pass,** or lets out a file that was refused.
- **An export with a valid step is refused exactly in the cases above.**
- **An export counts as passed only if the map and the file's own table are all tested,** against a
  ceiling that isn't called made up. Otherwise the file's name says NOT-PASSED, and the CSV begins with
  NOT PASSED. Telling a made-up ceiling is only tested.
- **An export rounds as above.** Each current loses less than a step, and the rounded table overshoots
  nowhere. Its points and cut-offs are whole numbers of its one unit, no cut-off goes further in than it
  must, and Tenths move nothing. The CSV reads back as just that table's axes and steps.
- **Every controller's CSV has a corner that marks it as in steps.** That Tables then refuses it is
  only tested.
- **At or beyond a cut-off, no more is allowed than the note says,** by the map, or by the Whole file
  if the note is about that. Nothing is allowed at one that it leaves out, unless that's at 0 % or
  100 %. That a note's current is no higher than it need be is only tested.
- **No axis can be made that doesn't strictly increase,** and one in storage is refused.
- **Edits and pastes keep to their cells, as above,** so smoothing never changes a locked one. That a
  paste starts at the selection's corner is only tested.
- **New axes get the cells given above,** and valid ones are refused exactly for a locked cell or a
  skipped point of the ceiling. After any edit of the ceiling's axes, a spot that's tested was tested
  before, with the same ceiling.
- **Fit never raises a cell,** or makes a new overshoot, and leaves a map that has none alone. If a
  crossing is still over, no change to the selected, unlocked cells could have mended it. That it
  takes no more than it must is only tested.
- **Raise never lowers a cell,** or makes a new overshoot. Wherever it changes the current within
  the two tables' axes, between cells too, that spot passes. That it uses all the room is only tested,
  and only in a map that passes.

### Proved for every handler

A handler is the code that a key, a click or another event runs, and these also cover one that's added
later. They rest on Stet's model of a page, which is experimental. A page that never saved or downloaded
would keep them, so tests check that it does.

- **No edit changes, unlocks or loses a locked cell.** The Lock command may unlock one, and keeps its
  current. Undo, Redo, opening a map and bringing back the sample may replace it. Nothing else in this
  tab saves the tables. What another tab has saved is taken as it is. That a tab which missed such a
  save doesn't erase it is only tested.
- **Work on the map or the settings never changes the ceiling.** An edit changes it only while it's
  shown, and then changes nothing else, and keeps the rule above about its axes. Otherwise only opening
  a ceiling, bringing back the sample, Undo, Redo and another tab's save change it. That an entry ends
  in the table where it began is checked on every call. That Undo and Redo bring back the right ceiling,
  and that a file is opened as the table that was chosen, are only tested.
- **No command runs while an entry is open,** and only a key, a cell's own handler or another tab's save
  drops one. It's only tested that the first two are Escape and a click on another cell, that a refused
  entry otherwise stays open, and that it holds back everything else. So is which cells a click or a
  drag selects.
- **Only their dialog changes the allowances, and it changes nothing else.** Undo, Redo and another
  tab's save may change them too. That it saves what was typed is only tested.
- **Download saves the controller's step and axis unit, and nothing else.** No other save changes those
  two along with anything else. That only Download changes them, and that choosing a unit saves nothing,
  are only tested.
- **A file for the controller is made from the map as it stands, and never if that overshoots or no
  reading is left to charge at.** If it hasn't passed, the box has to be ticked for the project as it
  stands. The only other download is Save. This covers Stet's calls for downloads and the clipboard,
  and not a link in markup or text that's copied by hand.

### Only tested

- Both exported files are read back for tables of any shape, and three headers are compiled. With Whole,
  the files are compared with a search of every reading. With Tenths, they're compared byte for byte
  with files from before there was a choice.
- The findings, the allowed current, the verdict and the note are compared with slow, plain searches.
- Other tests cover the example above, the currents that smoothing and blending work out, the
  percentages, the drawings, and that each key and button calls the right rule. Whatever an edit does,
  the proved check then judges its result.

## Where things are

    stet test       # runs the tests, and with --scripts, compiles the headers too
    stet prove      # proves the claims
    stet release    # writes the site to site/dist

| In site/src | What's there |
|-|-|
| app.stet | The page's frame, and the claims about every handler |
| rules/ | The tables, the check, the edits and the export, with their claims and tests, and no state |
| rules/lemmas/ | The longer proofs, none of which runs. Begin with between.stet |
| drawing/ | The pictures' geometry, with no state |
| state/ | The vars and the commands. document.stet saves, and analysis.stet has the check's results |
| views/ | The markup and its styles |
| sample/ | The sample's two tables |
| tests/ | The page's tests, by what a person is doing. Their helpers are in driving.tests and fixtures.tests |

A new control goes through state/requests.stet, which keeps any open entry first. A new edit is saved by
`document.commit`, and `stet prove` refuses it unless it meets `Project.allows_edit`, as any change of
currents that goes through `edits.revised` does. rules/saves.stet says what each other kind of save may
change.

The page uses Stet's look, dialogs, tabs, toasts, tooltips, shortcuts, uploads, icons, undo, code_view
and data_table, which draws the findings. These parts were left:

- **data_table's grid** edits a record's named fields, and the columns here come and go. So the table
  of currents has its own markup, over that package's cursor rules and clipboard format.
- **panes and zoomable** aren't needed, since the panels fit together without dividers, and dragging on
  the pictures already moves axis points and turns the surface.
