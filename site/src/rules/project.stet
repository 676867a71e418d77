// Everything that's saved, and that Undo brings back.
import json { Json }
import ./axis { Axis }
import ./controller { Step }
import ./findings { Slack }
import ./grid { Grid, Side }
import ./sheet
import ./surface { Ceiling, Limits }

// Which of the two tables.
pub table Layer | label: Str {
  limits        | "Limit map"
  ceiling       | "Tested ceiling"
}

pub data Project is Json { limits: Limits, ceiling: Ceiling, step: Step, slack: Slack }

const sample_limits: Str = embed "../sample/limits.csv"
const sample_ceiling: Str = embed "../sample/ceiling.csv"

// Made-up figures for a cell of about 100 Ah. No cell of the map is over the ceiling, but it still
// overshoots in three places, and its hottest row was never tested.
pub fn sample() -> Project {
  Project {
    limits: sheet.read_limits(sample_limits),
    ceiling: sheet.read_ceiling(sample_ceiling),
    step: 5,
    slack: 20,
  } catch _ {
    panic("the sample is valid")
  }
}

pub fn Project.axis(self, layer: Layer, side: Side) -> read Axis {
  if layer == :limits { @limits.axis(side) } else { @ceiling.axis(side) }
}

pub fn Project.texts(self, layer: Layer) -> Grid<Text> {
  if layer == :limits { sheet.limit_texts(@limits) } else { sheet.ceiling_texts(@ceiling) }
}
