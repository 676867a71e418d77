# Reviews

## 2027-01-09, at b8162d8

Two small bugs, both in input. No wrong verdict or wrong export was found.

### What was tried

The built page was driven in Chromium, with its real clipboard, storage and downloads.

- 110 random pairs of small tables, with blanks, allowances, Fit and Raise, were compared with a
  separate search of every reading. The verdicts agreed, and so did the C header's axes, steps,
  cut-offs, marks and refusals, in both units.
- Files with a BOM, semicolons, tabs and units, a controller's CSV with other separators, and pastes
  with blank cells.
- Fast typing, keys behind an open dialog, a drag, two tabs, full storage, and replacing a locked map
  and getting it back.
- Two 32 × 32 tables with errors of 9.9 °C and 19.9 %. No command took over 2 s.

### Bugs

1. **With Caps Lock on, Ctrl C copies nothing, so Ctrl V pastes what was copied before.** Have "45" on
   the clipboard. On a cell of 10 A, press Ctrl C, go down one cell, and press Ctrl V.
   - It should become 10 A, since the help says that Ctrl with A, C and V selects all, copies and
     pastes. Ctrl V and Ctrl Z do work with Caps Lock.
   - It became 45 A, and the page said "Set 1 cell." Ctrl A also left just one cell selected.
   - The keys were sent to Chromium as capitals without Shift, which is what Caps Lock gives. No
     physical keyboard was tried.
2. **A current with a decimal comma and more than three decimals is refused.** Open this ceiling, as a
   German spreadsheet saves a computed value: `T;0;100`, `0;33,3333;20`, `20;80;80`. Or paste `33,3333`.
   - It should be 33.3 A, as `33.3333` and `33,33` are. README.md says that a decimal may have a comma,
     and that a finer current is rounded down. Unlike `1,200`, this can't be a thousands separator.
   - The whole file was refused: "“33,3333” isn't a current from 0 to 9999.9 A." So was a paste of
     `0,125`. Nothing changed.

### For the owner to decide

README.md allows each of these, and each was seen.

1. **The sample's made-up currents can go out in a file that has passed.** On the sample, show the
   ceiling and set its axes to -10, 0, 10, 25, 40 °C and 0, 50, 100 %. Eight made-up currents stay, such
   as 270 A at 25 °C and 0 %, but "against a made-up ceiling" goes at once. Fill only the blank cells
   and fit a map, and it exports as charge-limits.csv, with no tick box or warning. Should the warning
   last while any of the sample's cells is left?
2. **A Whole file can charge beyond the cut-offs when the page shows no note.** The ceiling is 100 A
   from 0 to 40 °C, and the temperature error is 1.4 °C. The map has rows at 0, 1.4, 5, 30, 38.6 and
   40 °C of 0, 0, 90, 90, 0 and 0 A, so it stops by itself, and there's no note. The Whole file moves
   1.4 to 1, and gives 22.5 A at its cut-off of 2 °C. At a reading of 1.3 °C it gives 6.75 A, though the
   battery may be at -0.1 °C. The file does state its cut-offs, but someone who takes "no note" to mean
   that the firmware needs no stop is wrong in Whole. Should the export's note be about the file?
3. **Whole cut-offs round inward, where the ticket says to the nearest.** Above, they're 2 and 38 °C,
   and not 1 and 39. That's the safer choice, but it still needs your word. With no allowances, the
   file also calls the rounded numbers "the ceiling's range": 1 to 20 degC for one of 0.5 to 20.4.
4. **A replaced table can be lost by way of another tab.** Open the wrong file over your map, and then
   download from a second tab in a new unit. That changes neither table, but it clears the first tab's
   Undo, so the old map is gone. Should only a change to the tables clear it?
