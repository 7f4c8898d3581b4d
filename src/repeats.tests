import ./jugs { Conditions }
import ./samples

fn solvable(sizes: List<Int>, conditions: Conditions, target: Int) -> Riddle {
  samples.find(sizes, conditions, :surprising, target)
}

test "an answer is the same whatever the jugs, the conditions and the scale" {
  (a, b) = each(
    (solvable([24, 14, 3], :tap_only, 22), solvable([23, 14, 3], :tap_only, 22)),
    (solvable([23, 16, 10], :drain_only, 20), solvable([23, 16, 10, 5], :sealed, 20)),
    (solvable([14, 5, 3], :tap_and_drain, 7), solvable([21, 10, 6], :tap_only, 14)),
    (solvable([14, 11, 8, 4], :sealed, 12), solvable([21, 13, 12, 6], :sealed, 18)),
  )
  expect is_repeat(a, b) and is_repeat(b, a)
}

test "it doesn't matter which jug holds an amount" {
  a = solvable([24, 14, 3], :tap_only, 22)
  expect is_repeat(a, solvable([23, 3, 14], :tap_only, 22))
}

test "answers differ if their targets do, or just one move's amounts, or their lengths" {
  (a, b) = each(
    (solvable([22, 17, 13, 10], :sealed, 11), solvable([22, 17, 13, 11], :sealed, 10)),
    (solvable([23, 14, 9, 3], :sealed, 16), solvable([23, 20, 14, 9], :sealed, 16)),
    (solvable([22, 7, 3], :tap_only, 17), solvable([18, 13, 3], :tap_only, 17)),
  )
  expect not is_repeat(a, b) and not is_repeat(b, a)
}

test "an impossible riddle repeats nothing" {
  other = each(samples.near_miss(), samples.shortcut())
  expect not is_repeat(samples.near_miss(), other) and not is_repeat(other, samples.near_miss())
}

fn sealed(sizes: List<Int>) -> Setup { Setup { sizes, conditions: :sealed } }

test "jugs are in proportion if they're scaled by any fraction, in any order" {
  expect is_in_proportion(sealed([8, 5, 3]), sealed([8, 5, 3]))
  expect is_in_proportion(sealed([8, 5, 3]), sealed([16, 10, 6]))
  expect is_in_proportion(sealed([15, 9, 6]), sealed([4, 10, 6]))
  expect not is_in_proportion(sealed([8, 5, 3]), sealed([16, 10, 7]))
  expect not is_in_proportion(sealed([8, 5, 3]), sealed([9, 8, 5, 3]))
}
