// Ties the currents and the budgets that Fit and Raise work on to the check's verdicts.
part of fit

spec fn has_currents(limits: Limits, currents: Currents) -> Bool {
  currents.size == limits.rows.size and every row, cells in limits.rows {
    currents[row].size == cells.size
      and every column, cell in cells { currents[row][column] == cell.current }
  }
}

// They have the same shape, and each current is from zero up to its cap.
spec fn is_within(currents: Currents, caps: Currents) -> Bool {
  currents.size == caps.size and every row in 0..caps.size {
    currents[row].size == caps[row].size
      and every column in 0..caps[row].size { 0 <= currents[row][column] <= caps[row][column] }
  }
}
