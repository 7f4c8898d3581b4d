import ./jugs { Conditions }
import ./search { Survey }

test "the routine is tried both ways round, and the quicker counts" {
  quickest = quickest_by_amount(Setup { sizes: [5, 3], conditions: :tap_and_drain })
  big_into_small = Routine { scoop: 0, receiver: 1, source: none, sink: none, refill_comes: :last }
  small_into_big = Routine { scoop: 1, receiver: 0, source: none, sink: none, refill_comes: :last }
  expect quickest[4] == Attempt { routine: big_into_small, move_count: 6 }
  expect quickest[1] == Attempt { routine: small_into_big, move_count: 4 }
}

test "a spare jug stands in for the tap and the drain" {
  quickest = quickest_by_amount(Setup { sizes: [8, 5, 3], conditions: :sealed })
  expect quickest[4].routine
    == Routine { scoop: 1, receiver: 2, source: 0, sink: 0, refill_comes: :last }
  expect quickest[4].move_count == 6
}

test "a third jug can offer a shortcut that the routine misses" {
  setup = Setup { sizes: [23, 20, 14], conditions: :tap_and_drain }
  expect quickest_by_amount(setup)[15].move_count == 18
  expect Survey.of(setup).shortest(15)?.size == 6
}

test "a routine that refills first counts if it's quicker" {
  quickest = quickest_by_amount(Setup { sizes: [23, 15, 10, 8], conditions: :sealed })
  expect quickest[20].move_count == 12
  expect quickest[20].routine
    == Routine { scoop: 1, receiver: 2, source: 0, sink: 0, refill_comes: :first }
}

test "a routine that refills first isn't named if it only ties" {
  quickest = quickest_by_amount(Setup { sizes: [5, 3], conditions: :tap_and_drain })
  for _, best in quickest { expect best.routine.refill_comes == :last }
}

type SmallSize = Int where 1 <= it <= 9

test "with two jugs, a tap and a drain, nothing beats the routine" (a: SmallSize, b: SmallSize) {
  setup = Setup { sizes: [a, b], conditions: :tap_and_drain }
  quickest = quickest_by_amount(setup)
  survey = Survey.of(setup)
  for amount in 0..=max(a, b) {
    expect quickest.get(amount)?.move_count == survey.shortest(amount)?.size
  }
}

test "with any two jugs of a book, the routine measures all that can be, and nothing beats it" {
  conditions = each(Conditions.all)
  for large in 3..=24 {
    for small in 2..large {
      setup = Setup { sizes: [large, small], conditions }
      quickest = quickest_by_amount(setup)
      survey = Survey.of(setup)
      for amount in 0..=large {
        expect quickest.get(amount)?.move_count == survey.shortest(amount)?.size
      }
    }
  }
}

test "a routine keeps to the conditions" (sizes: [SmallSize; 3], conditions: Conditions) {
  setup = Setup { sizes: [sizes[0], sizes[1], sizes[2]], conditions }
  for routine in all_routines(setup) {
    var levels = setup.start()
    for _ in 0..20 {
      move = routine.next_move(setup, levels) else panic("three jugs always have a spare")
      expect setup.moves().has(move)
      levels = setup.after(levels, move)
    }
  }
}
