import ./jugs { Conditions }

fn fewest(sizes: List<Int>, conditions: Conditions, amount: Int) -> Int? {
  Survey.of(Setup { sizes, conditions }).shortest(amount).map(moves => moves.size)
}

test "well-known riddles have their well-known answers" {
  expect fewest([5, 3], :tap_and_drain, 4) == 6
  expect fewest([9, 4], :tap_and_drain, 6) == 8
  expect fewest([8, 5, 3], :sealed, 4) == 6
  expect fewest([12, 9, 7], :sealed, 6) is none
  expect fewest([6, 4], :tap_and_drain, 3) is none
}

test "a condition can make a riddle impossible" {
  expect fewest([5, 3], :tap_only, 4) is none
  expect fewest([5, 3], :drain_only, 4) is none
}

test "what's there at the start takes no moves, and too much can't be measured" {
  expect fewest([8, 5, 3], :sealed, 8) == 0
  expect fewest([8, 5, 3], :sealed, 9) is none
}

test "each set of levels is counted once" {
  expect Survey.of(Setup { sizes: [8, 5, 3], conditions: :sealed }).position_count() == 16
  expect Survey.of(Setup { sizes: [1, 1], conditions: :tap_and_drain }).position_count() == 4
}

type SmallSize = Int where 1 <= it <= 12

// This is Bézout's identity, which owes nothing to the search.
test "with a tap and a drain, just the multiples of the common factor can be measured" (
  a: SmallSize,
  b: SmallSize,
  amount: SmallSize,
) {
  is_measurable = amount % a.gcd(b) == 0 and amount <= max(a, b)
  expect (fewest([a, b], :tap_and_drain, amount) is not none) == is_measurable
}
