import ./jugs { Conditions }

test "a riddle is surprising if the routine takes at least twice as long" {
  expect is_surprising(6, 12) and not is_surprising(6, 11)
}

test "an answer has from 5 to 11 moves" {
  expect is_surprising(5, 99) and is_surprising(11, 99)
  expect not is_surprising(4, 99) and not is_surprising(12, 99)
}

test "a surprising riddle is rated by the moves that it saves" {
  riddles = all_for(Setup { sizes: [23, 20, 14], conditions: :tap_and_drain }, :surprising)
  riddle = riddles.first_where(found => found.target == 15) else panic("15 should be a target")
  expect riddle.answer is :solved(solution) and solution.moves.size == 6
  expect riddle.appeal() == 18 - 6
}

test "a riddle is posed even if only a routine that refills first solves it" {
  riddles = all_for(Setup { sizes: [19, 14, 6], conditions: :drain_only }, :surprising)
  riddle = riddles.first_where(found => found.target == 18) else panic("18 should be a target")
  expect riddle.answer is :solved(solution) and solution.obvious?.routine.refill_comes == :first
  expect riddle.appeal() == 24 - 7
}

test "jugs that the routine handles well pose no riddle" {
  expect all_for(Setup { sizes: [5, 3], conditions: :tap_and_drain }, :surprising).is_empty()
  expect all_for(Setup { sizes: [8, 5, 3], conditions: :sealed }, each(Kind.all)).is_empty()
}

test "an impossible riddle knows which amounts can be measured" {
  riddles = all_for(Setup { sizes: [12, 9, 7], conditions: :sealed }, :impossible)
  expect riddles.map(riddle => riddle.target) == [6]
  :impossible(reach) = riddles[0].answer else panic("it should be impossible")
  expect reach.amounts() == [1, 2, 3, 4, 5, 7, 8, 9, 10, 11, 12]
}

test "a near miss is rated above jugs that can measure little" {
  near_miss = all_for(Setup { sizes: [12, 9, 7], conditions: :sealed }, :impossible)[0]
  hopeless = all_for(Setup { sizes: [12, 8, 4], conditions: :sealed }, :impossible)[0]
  expect near_miss.appeal() > hopeless.appeal()
}

test "a riddle that's posed may be short, long, beyond the routine or impossible" {
  (sizes, conditions, target, fewest, obvious) = each<(List<Int>, Conditions, Int, Int?, Int?)>(
    ([5, 2], :tap_and_drain, 5, 1, 1),
    ([24, 23], :tap_and_drain, 12, 44, 44),
    ([9, 4], :drain_only, 1, 3, 3),
    ([9, 4, 3], :tap_only, 7, 4, none),
    ([9, 4], :sealed, 1, none, none),
  )
  match pose(Setup { sizes, conditions }, target).answer {
    :solved(solution) => {
      expect fewest == solution.moves.size and solution.obvious?.move_count == obvious
    }
    :impossible(_) => expect fewest is none
  }
}

test "posing a riddle that was found gives the very same answer" {
  setup = Setup { sizes: [23, 15, 10, 8], conditions: :sealed }
  riddles = all_for(setup, :surprising) + all_for(Setup { ..setup, sizes: [12, 9, 7] }, :impossible)
  expect riddles.size > 1
  for found in riddles { expect pose(found.setup, found.target) == found }
}
