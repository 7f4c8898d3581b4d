import server/scenarios
import ./jugs { Conditions }
import ./main { week_in, with_tool }
import ./samples

fn solvable(sizes: List<Int>, conditions: Conditions, target: Int) -> Riddle {
  samples.find(sizes, conditions, :surprising, target)
}

test "an answer is the same whatever the jugs, the conditions and the scale" {
  (a, b) = each(
    (solvable([24, 14, 3], :tap_only, 22), solvable([23, 14, 3], :tap_only, 22)),
    (solvable([23, 16, 10], :drain_only, 20), solvable([23, 16, 10, 5], :sealed, 20)),
    (solvable([14, 5, 3], :tap_and_drain, 7), solvable([21, 10, 6], :tap_only, 14)),
    (solvable([14, 11, 8, 4], :sealed, 12), solvable([21, 13, 12, 6], :sealed, 18)),
  )
  expect have_same_answer(a, b) and have_same_answer(b, a)
}

test "it doesn't matter which jug holds an amount" {
  a = solvable([24, 14, 3], :tap_only, 22)
  expect have_same_answer(a, solvable([23, 3, 14], :tap_only, 22))
}

test "answers differ if their targets do, or just one move's amounts, or their lengths" {
  (a, b) = each(
    (solvable([22, 17, 13, 10], :sealed, 11), solvable([22, 17, 13, 11], :sealed, 10)),
    (solvable([23, 14, 9, 3], :sealed, 16), solvable([23, 20, 14, 9], :sealed, 16)),
    (solvable([22, 7, 3], :tap_only, 17), solvable([18, 13, 3], :tap_only, 17)),
  )
  expect not have_same_answer(a, b) and not have_same_answer(b, a)
}

test "an impossible riddle repeats nothing" {
  other = each(samples.near_miss(), samples.shortcut())
  expect not have_same_answer(samples.near_miss(), other)
    and not have_same_answer(other, samples.near_miss())
}

fn sealed(sizes: List<Int>) -> Setup { Setup { sizes, conditions: :sealed } }

test "jugs are in proportion if they're scaled by any fraction, in any order" {
  expect have_same_jugs(sealed([8, 5, 3]), sealed([8, 5, 3]))
  expect have_same_jugs(sealed([8, 5, 3]), sealed([16, 10, 6]))
  expect have_same_jugs(sealed([15, 9, 6]), sealed([4, 10, 6]))
  expect not have_same_jugs(sealed([8, 5, 3]), sealed([16, 10, 7]))
  expect not have_same_jugs(sealed([8, 5, 3]), sealed([9, 8, 5, 3]))
}

// The rest run the whole command. The owner gave these weeks, word for word.

test "week 7 skips jugs of 24, 14 and 3, which would repeat week 1" with scenarios {
  with_tool(() => {
    expect week_in("2027 --seed 921 --week 1 --answers") == """
      Week 1 of 2027, from Monday, January 4
      You have unmarked jugs that hold 23, 14 and 3 liters. They start empty. You
      may fill them at a tap, but you mustn't waste a drop. Get exactly 22 liters
      into one jug in as few moves as you can, or show that it can't be done.

      It takes 7 moves, and no fewer will do. The obvious routine takes 26 moves
      at best: keep pouring the 3-liter jug into the 23-liter jug, refill the
      first at the tap whenever it's empty, and pour the second into the 14-liter
      jug whenever it's full. If both are due at once, the refill comes last.

                                   23 L  14 L  3 L
          Start                       0     0    0
      1.  Fill the 14                 0    14    0
      2.  Pour the 14 into the 23    14     0    0
      3.  Pour the 23 into the 3     11     0    3
      4.  Pour the 3 into the 14     11     3    0
      5.  Pour the 23 into the 3      8     3    3
      6.  Fill the 14                 8    14    3
      7.  Pour the 14 into the 23    22     0    3

      """

    expect week_in("2027 --seed 921 --week 7 --answers") == """
      Week 7 of 2027, from Monday, February 15
      You have unmarked jugs that hold 23, 11 and 3 liters. They start empty. You
      may fill them at a tap, but you mustn't waste a drop. Get exactly 19 liters
      into one jug in as few moves as you can, or show that it can't be done.

      It takes 5 moves, and no fewer will do. The obvious routine takes 22 moves
      at best: keep pouring the 3-liter jug into the 23-liter jug, refill the
      first at the tap whenever it's empty, and pour the second into the 11-liter
      jug whenever it's full. If both are due at once, the refill comes last.

                                   23 L  11 L  3 L
          Start                       0     0    0
      1.  Fill the 11                 0    11    0
      2.  Pour the 11 into the 23    11     0    0
      3.  Pour the 23 into the 3      8     0    3
      4.  Fill the 11                 8    11    3
      5.  Pour the 11 into the 23    19     0    3

      """
  })
}

test "week 6 skips jugs of 22, 13 and 3, which would repeat an earlier week" with scenarios {
  with_tool(() => {
    expect week_in("2027 --seed 88 --week 6 --answers") == """
      Week 6 of 2027, from Monday, February 8
      You have unmarked jugs that hold 21, 19 and 3 liters. They start empty. You
      may fill them at a tap, but you mustn't waste a drop. Get exactly 11 liters
      into one jug in as few moves as you can, or show that it can't be done.

      It takes 7 moves, and no fewer will do. The obvious routine takes 21 moves
      at best: keep pouring the 3-liter jug into the 21-liter jug, refill the
      first at the tap whenever it's empty, and pour the second into the 19-liter
      jug whenever it's full. If both are due at once, the refill comes last.

                                   21 L  19 L  3 L
          Start                       0     0    0
      1.  Fill the 19                 0    19    0
      2.  Pour the 19 into the 21    19     0    0
      3.  Pour the 21 into the 3     16     0    3
      4.  Pour the 3 into the 19     16     3    0
      5.  Pour the 21 into the 3     13     3    3
      6.  Fill the 19                13    19    3
      7.  Pour the 19 into the 21    21    11    3

      """
  })
}
