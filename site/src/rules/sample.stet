// The made-up project that the page opens on, and how to tell that its ceiling is still in use.
import ./grid
import ./project { Project }
import ./resample
import ./sheet
import ./surface { Ceiling }

const sample_limits: Str = embed "../sample/limits.csv"
const sample_ceiling: Str = embed "../sample/ceiling.csv"

// Made-up figures for a cell of about 100 Ah. No cell of the map is over the ceiling, but it still
// overshoots in three places, and its hottest row was never tested.
pub fn new_project() -> Project {
  Project {
    limits: sheet.read_limits(sample_limits),
    ceiling: sheet.read_ceiling(sample_ceiling),
    step: 5,
    slack: 20,
  } catch _ {
    panic("the sample is valid")
  }
}

// Whether a whole row or column of the sample's ceiling is still in this one, or all of this one is
// from the sample's. No real measurements would match either by chance.
pub fn is_made_up(ceiling: Ceiling) -> Bool {
  made_up = new_project().ceiling
  is_left = grid.build(made_up.temperatures, made_up.charges, (row, column) => {
    resample.cell_at(ceiling, made_up.spot(row, column)) == some(made_up.rows[row][column])
  })

  for column in 0..made_up.charges.size() {
    if is_left.rows.all(row => row[column]) { return true }
  }

  is_left.rows.any(row => not row.has(false))
    or is_left.rows.sum(row => row.count(cell => cell))
      == ceiling.temperatures.size() * ceiling.charges.size()
}
