import ./samples

test "a question gives the jugs, the conditions and the target" {
  expect question(samples.all_even())
    == "You have unmarked jugs that hold 10, 6 and 4 liters. They start empty. You may fill them "
      + "at a tap, and empty them down a drain. Get exactly 1 liter into one jug in as few moves "
      + "as you can, or show that it can't be done."
}

test "the words for each condition say what it allows" {
  setup = Setup { sizes: [8, 5, 3], conditions: each(jugs.Conditions.all) }
  words = situation(setup)
  expect words.contains("You may fill them at a tap") == setup.conditions.has_tap
  expect words.contains("The 8-liter jug is full") == not setup.conditions.has_tap
  expect words.contains("down a drain") == setup.conditions.may_waste
  expect words.contains("mustn't waste") == not setup.conditions.may_waste
}

test "a solution is compared with the routine" {
  expect verdict(samples.shortcut()) == "It takes 6 moves, and no fewer will do."
  expect explanation(samples.shortcut()).starts_with("The obvious routine takes 17 moves at best")
}

// With the refill last, these jugs would take 17 moves to measure 20 liters.
test "the routine's words say which chore comes first, since that can change its count" {
  expect explanation(samples.find([23, 15, 10, 8], :sealed, :surprising, 20))
    == "The obvious routine takes 12 moves at best: keep pouring the 15-liter jug into the 10-liter "
      + "jug, refill the first from the 23-liter jug whenever it's empty, and pour the second into "
      + "the 23-liter jug whenever it's full. If both are due at once, the refill comes first."
  expect explanation(samples.shortcut())
    .ends_with("If both are due at once, the refill comes last.")
}

test "an impossible riddle is put down to a common factor only if that's the reason" {
  expect explanation(samples.all_even())
    == "Every jug's size is a multiple of 2, so every move leaves a multiple of 2 in each jug, "
      + "and 1 isn't one. The jugs can measure only 2, 4, 6, 8 and 10 liters."
  expect explanation(samples.near_miss())
    == "Whatever you do, the water can only reach 25 different sets of levels, and none of them "
      + "has 6 liters in a jug. The jugs can measure only 1 to 5 and 7 to 12 liters."
  doubled = samples.find([24, 18, 14], :sealed, :impossible, 12)
  expect explanation(doubled).starts_with("Whatever you do")
}

test "runs of three or more numbers are written as ranges" {
  expect ranges([4]) == "4"
  expect ranges([1, 2, 4, 5, 6, 9]) == "1, 2, 4 to 6 and 9"
}

test "a move names its jugs by their sizes" {
  setup = Setup { sizes: [8, 5, 3], conditions: :tap_and_drain }
  expect instruction(setup, :fill(1)) == "Fill the 5"
  expect instruction(setup, :empty(0)) == "Empty the 8"
  expect instruction(setup, :pour(2, 0)) == "Pour the 3 into the 8"
}

test "one move and one other jug are in the singular" {
  one_move = samples.posed([5, 2], :tap_and_drain, 5)
  expect verdict(one_move) == "It takes 1 move, and no fewer will do."
  expect explanation(one_move).starts_with("The obvious routine takes 1 move at best:")
  expect question(samples.posed([9, 4], :sealed, 5)).contains("is full, and the other is empty.")
}

test "an answer says so if no routine gets there" {
  expect explanation(samples.posed([9, 4, 3], :tap_only, 7))
    == "The obvious routine never gets there."
}
