// The part of the store that a restoration could touch, and how far each price in it may rise.
import sql { Row }
import ./fields { Code }
import ./money { Cents }
import ./reach { Reach }

// `hold_cents` is the lowest hold that another running markdown has on the item.
pub data Bounds is Row { regular_price_cents: Cents, hold_cents: Cents? }

// `bounds` has just the covered items. `reached` has those, the rules that limit them, and those
// rules' other parts.
pub data Cover { reached: Reach, bounds: Map<Code, Bounds> }
