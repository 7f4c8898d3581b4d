import server/scenarios { write_file }
import ./jugs { Conditions }
import ./main { week_in, with_tool }
import ./search { Survey }

test "the routine is tried both ways round, and the quicker counts" {
  quickest = quickest_by_amount(Setup { sizes: [5, 3], conditions: :tap_and_drain })
  big_into_small = Routine { scoop: 0, receiver: 1, source: none, sink: none, refill_comes: :last }
  small_into_big = Routine { scoop: 1, receiver: 0, source: none, sink: none, refill_comes: :last }
  expect quickest[4] == Attempt { routine: big_into_small, move_count: 6 }
  expect quickest[1] == Attempt { routine: small_into_big, move_count: 4 }
}

test "a spare jug stands in for the tap and the drain" {
  quickest = quickest_by_amount(Setup { sizes: [8, 5, 3], conditions: :sealed })
  expect quickest[4].routine
    == Routine { scoop: 1, receiver: 2, source: 0, sink: 0, refill_comes: :last }
  expect quickest[4].move_count == 6
}

test "a third jug can offer a shortcut that the routine misses" {
  setup = Setup { sizes: [23, 20, 14], conditions: :tap_and_drain }
  expect quickest_by_amount(setup)[15].move_count == 18
  expect Survey.of(setup).shortest(15)?.size == 6
}

test "a routine that refills first counts if it's quicker" {
  quickest = quickest_by_amount(Setup { sizes: [23, 15, 10, 8], conditions: :sealed })
  expect quickest[20].move_count == 12
  expect quickest[20].routine
    == Routine { scoop: 1, receiver: 2, source: 0, sink: 0, refill_comes: :first }
}

test "a routine that refills first isn't named if it only ties" {
  quickest = quickest_by_amount(Setup { sizes: [5, 3], conditions: :tap_and_drain })
  for _, best in quickest { expect best.routine.refill_comes == :last }
}

type SmallSize = Int where 1 <= it <= 9

test "with two jugs, a tap and a drain, nothing beats the routine" (a: SmallSize, b: SmallSize) {
  setup = Setup { sizes: [a, b], conditions: :tap_and_drain }
  quickest = quickest_by_amount(setup)
  survey = Survey.of(setup)
  for amount in 0..=max(a, b) {
    expect quickest.get(amount)?.move_count == survey.shortest(amount)?.size
  }
}

test "with any two jugs of a book, the routine measures all that can be, and nothing beats it" {
  conditions = each(Conditions.all)
  for large in 3..=24 {
    for small in 2..large {
      setup = Setup { sizes: [large, small], conditions }
      quickest = quickest_by_amount(setup)
      survey = Survey.of(setup)
      for amount in 0..=large {
        expect quickest.get(amount)?.move_count == survey.shortest(amount)?.size
      }
    }
  }
}

test "a routine keeps to the conditions" (sizes: [SmallSize; 3], conditions: Conditions) {
  setup = Setup { sizes: [sizes[0], sizes[1], sizes[2]], conditions }
  for routine in all_routines(setup) {
    var levels = setup.start()
    for _ in 0..20 {
      move = routine.next_move(setup, levels) else panic("three jugs always have a spare")
      expect setup.moves().has(move)
      levels = setup.after(levels, move)
    }
  }
}

// The rest run the whole command. The owner gave these weeks, word for word.

test "an answer says when the refill comes last" with scenarios {
  with_tool(() => {
    expect week_in("2027 --week 1 --answers") == """
      Week 1 of 2027, from Monday, January 4
      You have unmarked jugs that hold 24, 18 and 7 liters. The 24-liter jug is
      full, and the others are empty. There's no tap, but you may empty a jug down
      a drain. Get exactly 22 liters into one jug in as few moves as you can, or
      show that it can't be done.

      It takes 9 moves, and no fewer will do. The obvious routine takes 21 moves
      at best: keep pouring the 7-liter jug into the 18-liter jug, refill the
      first from the 24-liter jug whenever it's empty, and pour the second into
      the 24-liter jug whenever it's full. If both are due at once, the refill
      comes last.

                                   24 L  18 L  7 L
          Start                      24     0    0
      1.  Pour the 24 into the 18     6    18    0
      2.  Pour the 24 into the 7      0    18    6
      3.  Pour the 18 into the 24    18     0    6
      4.  Pour the 7 into the 18     18     6    0
      5.  Pour the 24 into the 7     11     6    7
      6.  Pour the 7 into the 18     11    13    0
      7.  Pour the 24 into the 7      4    13    7
      8.  Pour the 7 into the 18      4    18    2
      9.  Pour the 18 into the 24    22     0    2

      """
  })
}

test "an answer says when the refill comes first" with scenarios {
  with_tool(() => {
    expect week_in("2027 --seed 5 --week 1 --answers") == """
      Week 1 of 2027, from Monday, January 4
      You have unmarked jugs that hold 19, 14 and 6 liters. The 19-liter jug is
      full, and the others are empty. There's no tap, but you may empty a jug down
      a drain. Get exactly 18 liters into one jug in as few moves as you can, or
      show that it can't be done.

      It takes 7 moves, and no fewer will do. The obvious routine takes 24 moves
      at best: keep pouring the 14-liter jug into the 6-liter jug, refill the
      first from the 19-liter jug whenever it's empty, and pour the second into
      the 19-liter jug whenever it's full. If both are due at once, the refill
      comes first.

                                   19 L  14 L  6 L
          Start                      19     0    0
      1.  Pour the 19 into the 6     13     0    6
      2.  Pour the 19 into the 14     0    13    6
      3.  Pour the 6 into the 19      6    13    0
      4.  Pour the 14 into the 6      6     7    6
      5.  Pour the 6 into the 19     12     7    0
      6.  Pour the 14 into the 6     12     1    6
      7.  Pour the 6 into the 19     18     1    0

      """

    expect week_in("2027 --seed 26 --week 1 --answers") == """
      Week 1 of 2027, from Monday, January 4
      You have unmarked jugs that hold 23, 20, 14 and 10 liters. The 23-liter jug
      is full, and the others are empty. There's no tap, and you mustn't waste a
      drop. Get exactly 18 liters into one jug in as few moves as you can, or show
      that it can't be done.

      It takes 6 moves, and no fewer will do. The obvious routine takes 28 moves
      at best: keep pouring the 10-liter jug into the 14-liter jug, refill the
      first from the 23-liter jug whenever it's empty, and pour the second into
      the 23-liter jug whenever it's full. If both are due at once, the refill
      comes first.

                                   23 L  20 L  14 L  10 L
          Start                      23     0     0     0
      1.  Pour the 23 into the 14     9     0    14     0
      2.  Pour the 14 into the 20     9    14     0     0
      3.  Pour the 23 into the 14     0    14     9     0
      4.  Pour the 20 into the 10     0     4     9    10
      5.  Pour the 10 into the 14     0     4    14     5
      6.  Pour the 14 into the 20     0    18     0     5

      """
  })
}

test "with two jugs and only a tap, the routine just pours and refills" with scenarios {
  with_tool(() => {
    write_file("book.txt", "2027-W01 2 from 5 3 tap\n")
    expect week_in("2027 --book book.txt --week 1 --answers") == """
      Week 1 of 2027, from Monday, January 4
      You have unmarked jugs that hold 5 and 3 liters. They start empty. You may
      fill them at a tap, but you mustn't waste a drop. Get exactly 2 liters into
      one jug in as few moves as you can, or show that it can't be done.

      It takes 2 moves, and no fewer will do. The obvious routine takes 2 moves at
      best: keep pouring the 5-liter jug into the 3-liter jug, and refill the
      first at the tap whenever it's empty.

                                 5 L  3 L
          Start                    0    0
      1.  Fill the 5               5    0
      2.  Pour the 5 into the 3    2    3

      """
  })
}

test "with two jugs and only a drain, the routine just pours and empties" with scenarios {
  with_tool(() => {
    write_file("book.txt", "2026-W53 1 from 4 9 drain\n")
    expect week_in("2026 --book book.txt --seed 3 --week 53 --answers") == """
      Week 53 of 2026, from Monday, December 28
      You have unmarked jugs that hold 9 and 4 liters. The 9-liter jug is full,
      and the other is empty. There's no tap, but you may empty a jug down a
      drain. Get exactly 1 liter into one jug in as few moves as you can, or show
      that it can't be done.

      It takes 3 moves, and no fewer will do. The obvious routine takes 3 moves at
      best: keep pouring the 9-liter jug into the 4-liter jug, and pour the second
      down the drain whenever it's full.

                                 9 L  4 L
          Start                    9    0
      1.  Pour the 9 into the 4    5    4
      2.  Empty the 4              5    0
      3.  Pour the 9 into the 4    1    4

      """
  })
}

test "with two jugs and no tap or drain, the routine is one pour" with scenarios {
  with_tool(() => {
    write_file("book.txt", "2027-W02 2 from 3 5 sealed\n \t")
    expect week_in("2027 --book book.txt --week 2 --answers") == """
      Week 2 of 2027, from Monday, January 11
      You have unmarked jugs that hold 5 and 3 liters. The 5-liter jug is full,
      and the other is empty. There's no tap, and you mustn't waste a drop. Get
      exactly 2 liters into one jug in as few moves as you can, or show that it
      can't be done.

      It takes 1 move, and no fewer will do. The obvious routine takes 1 move at
      best: pour the 5-liter jug into the 3-liter jug.

                                 5 L  3 L
          Start                    5    0
      1.  Pour the 5 into the 3    2    3

      """
  })
}

test "a kept riddle's answer says when no routine gets there" with scenarios {
  with_tool(() => {
    write_file("book.txt", "2027-W05 7 from 9 4 3 tap\n")
    expect week_in("2027 --book book.txt --week 5 --answers") == """
      Week 5 of 2027, from Monday, February 1
      You have unmarked jugs that hold 9, 4 and 3 liters. They start empty. You
      may fill them at a tap, but you mustn't waste a drop. Get exactly 7 liters
      into one jug in as few moves as you can, or show that it can't be done.

      It takes 4 moves, and no fewer will do. The obvious routine never gets
      there.

                                 9 L  4 L  3 L
          Start                    0    0    0
      1.  Fill the 4               0    4    0
      2.  Pour the 4 into the 9    4    0    0
      3.  Fill the 3               4    0    3
      4.  Pour the 3 into the 9    7    0    0

      """
  })
}
