// Prices in whole cents, and the endings that they may have.

// A price or a floor, from one cent to a million dollars.
pub type Cents = Int where 1 <= it <= 100_000_000

// The cents of a price, such as the 99 of $24.99.
pub type Ending = Int where 0 <= it <= 99

pub fn has_allowed_ending(price: Cents, endings: [Ending]) -> Bool { endings.has(price % 100) }

// Returns the highest price up to `limit` that has an allowed ending, or none if there isn't one.
pub fn round_down(limit: Int, endings: [Ending]) -> Cents? {
  require limit <= 100_000_000
  claim if result is some(price) { price <= limit and has_allowed_ending(price, endings) }
  claim every other: Cents {
    if other <= limit and has_allowed_ending(other, endings) {
      result is some(price) and other <= price
    }
  }

  if limit < 1 { return none }
  drop = try endings.map(ending => (limit - ending).floor_mod(100)).min()
  Cents.of(limit - drop)
}
