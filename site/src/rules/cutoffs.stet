// The readings at which charging has to stop, before the battery can be outside the ceiling's axes.
import ./envelope { Envelope }
import ./grid { Side, Spot }

// The vehicle may charge at the readings from `first` to `last`.
pub data Cutoffs { first: Spot, last: Spot }
  where first.temperature < last.temperature and first.charge < last.charge

pub spec fn Cutoffs.is_within(self, other: Cutoffs) -> Bool {
  @first.is_between(other.first, other.last) and @last.is_between(other.first, other.last)
}

// The ends of an axis, each moved inward by its error unless it's at 0 % or 100 %.
spec fn moved_ends(envelope: Envelope, side: Side) -> (Int, Int) {
  (axis, error) = (envelope.measured.axis(side), envelope.allowances.error(side))
  (
    if side == :charge and axis.first() == 0 { 0 } else { axis.first() + error },
    if side == :charge and axis.last() == 1000 { 1000 } else { axis.last() - error },
  )
}

// It's none if two of them would meet or cross, which leaves no reading to charge at.
pub fn cutoffs_of(envelope: Envelope) -> Cutoffs? {
  spec temperatures = moved_ends(envelope, :temperature)
  spec charges = moved_ends(envelope, :charge)

  claim (result is none) == (temperatures.0 >= temperatures.1 or charges.0 >= charges.1)
  claim if result is some(found) {
    found.first.temperature == temperatures.0
      and found.last.temperature == temperatures.1
      and found.first.charge == charges.0
      and found.last.charge == charges.1
  }

  (ceiling, errors) = (envelope.measured, envelope.allowances)
  top = ceiling.temperatures.first() + errors.temperature
  bottom = ceiling.temperatures.last() - errors.temperature
  var left: Int = ceiling.charges.first(), right: Int = ceiling.charges.last()
  if left != Side.charge.least { left += errors.charge }
  if right != Side.charge.most { right -= errors.charge }
  if top >= bottom or left >= right { return none }
  Cutoffs {
    first: Spot { temperature: top, charge: left },
    last: Spot { temperature: bottom, charge: right },
  }
}
