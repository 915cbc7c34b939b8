expect round_down(2499, [49, 99]) == 2499
expect round_down(2498, [99, 49]) == 2449
expect round_down(2448, [49, 99]) == 2399
expect round_down(100_000_000, [0]) == 100_000_000

// Nothing is rounded down to free, or below it.
expect round_down(98, [99]) is none
expect round_down(99, [0]) is none
expect round_down(-5, [95]) is none

test "rounding down agrees with counting down" (limit: u16, endings: List<Ending>) {
  var price = Int(limit)
  while price > 0 and not endings.has(price % 100) { price -= 1 }
  expect round_down(limit, endings) == Cents.of(price)
}
