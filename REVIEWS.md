# Reviews

## 2027-01-09, at b8162d8

Two small bugs, both in input. No wrong verdict or wrong export was found.

### What was tried

The built page was driven in Chromium, with its real clipboard, storage and downloads.

- 110 random pairs of small tables, with blanks, allowances, Fit and Raise, were compared with a
  separate search of every reading. The verdicts agreed, and so did the C header's axes, steps,
  cut-offs, marks and refusals, in both units.
- Files with a BOM, semicolons, tabs and units, a controller's CSV with other separators, and pastes
  with blank cells.
- Fast typing, keys behind an open dialog, a drag, two tabs, full storage, and replacing a locked map
  and getting it back.
- Two 32 × 32 tables with errors of 9.9 °C and 19.9 %. No command took over 2 s.

### Bugs

1. **With Caps Lock on, Ctrl C copies nothing, so Ctrl V pastes what was copied before.** Have "45" on
   the clipboard. On a cell of 10 A, press Ctrl C, go down one cell, and press Ctrl V.
   - It should become 10 A, since the help says that Ctrl with A, C and V selects all, copies and
     pastes. Ctrl V and Ctrl Z do work with Caps Lock.
   - It became 45 A, and the page said "Set 1 cell." Ctrl A also left just one cell selected.
   - The keys were sent to Chromium as capitals without Shift, which is what Caps Lock gives. No
     physical keyboard was tried.
2. **A current with a decimal comma and more than three decimals is refused.** Open this ceiling, as a
   German spreadsheet saves a computed value: `T;0;100`, `0;33,3333;20`, `20;80;80`. Or paste `33,3333`.
   - It should be 33.3 A, as `33.3333` and `33,33` are. README.md says that a decimal may have a comma,
     and that a finer current is rounded down. Unlike `1,200`, this can't be a thousands separator.
   - The whole file was refused: "“33,3333” isn't a current from 0 to 9999.9 A." So was a paste of
     `0,125`. Nothing changed.

### For the owner to decide

README.md allows each of these, and each was seen.

1. **The sample's made-up currents can go out in a file that has passed.** On the sample, show the
   ceiling and set its axes to -10, 0, 10, 25, 40 °C and 0, 50, 100 %. Eight made-up currents stay, such
   as 270 A at 25 °C and 0 %, but "against a made-up ceiling" goes at once. Fill only the blank cells
   and fit a map, and it exports as charge-limits.csv, with no tick box or warning. Should the warning
   last while any of the sample's cells is left?
2. **A Whole file can charge beyond the cut-offs when the page shows no note.** The ceiling is 100 A
   from 0 to 40 °C, and the temperature error is 1.4 °C. The map has rows at 0, 1.4, 5, 30, 38.6 and
   40 °C of 0, 0, 90, 90, 0 and 0 A, so it stops by itself, and there's no note. The Whole file moves
   1.4 to 1, and gives 22.5 A at its cut-off of 2 °C. At a reading of 1.3 °C it gives 6.75 A, though the
   battery may be at -0.1 °C. The file does state its cut-offs, but someone who takes "no note" to mean
   that the firmware needs no stop is wrong in Whole. Should the export's note be about the file?
3. **Whole cut-offs round inward, where the ticket says to the nearest.** Above, they're 2 and 38 °C,
   and not 1 and 39. That's the safer choice, but it still needs your word. With no allowances, the
   file also calls the rounded numbers "the ceiling's range": 1 to 20 degC for one of 0.5 to 20.4.
4. **A replaced table can be lost by way of another tab.** Open the wrong file over your map, and then
   download from a second tab in a new unit. That changes neither table, but it clears the first tab's
   Undo, so the old map is gone. Should only a change to the tables clear it?

## 2027-01-09, a second look, at 298571d

Three bugs, and the first can put a current in a cell that wasn't chosen. The check itself gave no
wrong verdict. The bugs and questions above weren't tried again, and the code hasn't changed since.

### What was tried

The built page was driven in Chromium, in places that the review above left out.

- On 40 random pairs of tables, with blanks and allowances, the margin map's color at 13,000 spots away
  from its boundaries, and 80 readouts, agreed with a separate model.
- 400 random edits on those kept to their selections and locks. Blends, smoothing, scaling, steps and
  added rows gave the model's currents. All were undone, redone and reloaded without loss.
- Clicks during an entry in windows from 700 to 1920 px wide, touch, double clicks, the keys of other
  layouts, the palette, pages of findings, and a tab that was frozen or came back by the Back button.
- Copying untested cells, and files that were cut short, doubled, reversed or in other encodings.
- Noisy 32 × 32 tables with errors of 1 °C and 1 %, in 3D too. No command took over 2 s.

### Bugs

1. **In a window that's half a screen wide, one click can select two cells, and the next number
   overwrites both.** Make the window 960 px wide. Both tables have rows at 0, 20 and 40 °C and columns
   at 0, 50 and 100 %. The map is 20 A. The ceiling is 50 A, but 10 A at 20 °C and 50 %. Show the
   ceiling, and type 30 in that cell, without Enter. Click the middle of the cell at 40 °C and 0 %,
   holding the button for 80 ms and the mouse still. Type 80, and press Enter.
   - Only the clicked cell should become 80 A, as it does at 1440 px.
   - The measurement at 20 °C and 0 % went from 50 to 80 A too. The table had jumped 39 px during the
     click, as the verdict changed. The only signs were the selection's outline and "Set 2 cells."
     Raising the map then exported 80 A there as charge-limits.csv, passed, where 50 A was measured.
   - It happens in the map too, and whichever way the verdict changes. It was seen from 860 to 960 px
     with tables like these, and from 1056 to 1120 px with the mended sample.
2. **A finger can't drag a row or a column.** On the sample, with a touch screen, drag the 55 °C tab
   up to 50 °C, as README.md and the hint under the margin map say to.
   - The row should move, as it does with a mouse.
   - Nothing moved, and nothing was said. Columns are the same, at widths of 390 and 1280 px. This was
     Chromium's emulated touch, and no physical screen was tried.
3. **"Uses N %" is wrong for a map that overshoots.** The ceiling is 100 A at 0 and 40 °C, and the map
   is 0 and 200 A there, both with columns at 0 and 100 %.
   - It should be 75 %, since current over the ceiling earns nothing: the map uses half of the capacity
     up to 20 °C, and all of it from there on.
   - It said 50.0 %. Adding a row at 20 °C, which changes no current anywhere, made it 75.0 %.

### For the owner to decide

Each of these was seen, and each could be meant.

1. **Undo keeps only 200 steps, which nothing says.** Open the wrong file over your map, which says
   "Undo takes that back", and hold + for 200 repeats. Undo then stops short, and the old map is gone.
   Should a held key be one step?
2. **Some spreadsheet habits give another current, with no warning.** Typing 3, the right arrow, 4 and
   Enter puts 34 A in one cell. In a row's last cell, Tab stays put, so the next row's first number
   overwrites it. Typing -5 over a selection sets all of it to 5 A, though Scale takes -5 as 5 % off.
   Typing 12, visiting another tab, and then typing 5 leaves 5 A. Should any of these change?
3. **A mistyped correction is dropped on the way to the export.** Type `3o` over a ceiling's 50 A, and
   click Export. The cell stays at 50 A, and the export opens on a map that passes. The refusal shows
   only under the table, behind the dialog. Should a refused entry hold back the command?
4. **Some CSVs that a spreadsheet saves are refused.** One in Windows-1252 with "°C" in its corner
   "isn't UTF-8 text". One with an empty last column gets "“” isn't a number from 0 to 100 %". Nothing
   changes. Should they open?
