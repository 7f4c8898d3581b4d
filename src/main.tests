// Runs the real main on a simulated machine. The tests here are of a plain year. Those of any other
// subject are in that subject's file, and share these helpers.
import server/scenarios { read_file, run_command, write_file }

pub fn with_tool(scene: fn()) { scenarios.run(main, autostart: false, scene) }

const rules = """
  A move is one pour, which stops only when one jug is empty or the other is
  full. Where it's allowed, filling a jug to the brim or emptying it
  completely is one move too.
  """

// Runs a command that has to succeed. Returns what it prints after the rules.
pub fn week_in(arguments: Str) -> Text {
  run = run_command(arguments)
  expect run.exit_code == 0 and run.stderr == ""
  run.stdout.strip_prefix("{rules}\n\n") else panic("the rules should come first")
}

// Runs a command with this book and a folder for pictures. It has to fail, and to print, save and
// change nothing. Returns its message.
pub fn refusal_of(arguments: Str, book_text: Str, exit_code: Int) -> Text {
  write_file("book.txt", book_text)
  run = run_command("{arguments} --book book.txt --out pictures")
  expect run.exit_code == exit_code and run.stdout == "" and read_file("book.txt") == book_text
  expect ["2027", "2028"].all(year => read_file("pictures/{year}-W01-riddle.svg") is none)
  run.stderr
}

test "it prints a riddle for every week, and keeps the answers back" with scenarios {
  with_tool(() => {
    run = run_command("2026")
    expect run.exit_code == 0 and run.stderr == ""
    expect run.stdout.count("\nWeek ") == 53 and run.stdout.count("You have unmarked jugs") == 53
    expect not run.stdout.contains("It takes") and not run.stdout.contains("It can't be done")
  })
}

test "one week is the same as it is in the whole year" with scenarios {
  with_tool(() => {
    (_, some(week)) = run_command("2027 --seed 7 --week 52 --answers").stdout
        .cut_text("\n\n") else {
      panic("the rules should come first")
    }

    expect week.starts_with("Week 52 of 2027") and week.contains("It takes")
    expect run_command("2027 --seed 7 --answers").stdout.ends_with(week)
  })
}

// The owner gave these weeks, word for word.

test "an answer says when the refill comes last" with scenarios {
  with_tool(() => {
    expect week_in("2027 --week 1 --answers") == """
      Week 1 of 2027, from Monday, January 4
      You have unmarked jugs that hold 24, 18 and 7 liters. The 24-liter jug is
      full, and the others are empty. There's no tap, but you may empty a jug down
      a drain. Get exactly 22 liters into one jug in as few moves as you can, or
      show that it can't be done.

      It takes 9 moves, and no fewer will do. The obvious routine takes 21 moves
      at best: keep pouring the 7-liter jug into the 18-liter jug, refill the
      first from the 24-liter jug whenever it's empty, and pour the second into
      the 24-liter jug whenever it's full. If both are due at once, the refill
      comes last.

                                   24 L  18 L  7 L
          Start                      24     0    0
      1.  Pour the 24 into the 18     6    18    0
      2.  Pour the 24 into the 7      0    18    6
      3.  Pour the 18 into the 24    18     0    6
      4.  Pour the 7 into the 18     18     6    0
      5.  Pour the 24 into the 7     11     6    7
      6.  Pour the 7 into the 18     11    13    0
      7.  Pour the 24 into the 7      4    13    7
      8.  Pour the 7 into the 18      4    18    2
      9.  Pour the 18 into the 24    22     0    2

      """
  })
}

test "an answer says when the refill comes first" with scenarios {
  with_tool(() => {
    expect week_in("2027 --seed 5 --week 1 --answers") == """
      Week 1 of 2027, from Monday, January 4
      You have unmarked jugs that hold 19, 14 and 6 liters. The 19-liter jug is
      full, and the others are empty. There's no tap, but you may empty a jug down
      a drain. Get exactly 18 liters into one jug in as few moves as you can, or
      show that it can't be done.

      It takes 7 moves, and no fewer will do. The obvious routine takes 24 moves
      at best: keep pouring the 14-liter jug into the 6-liter jug, refill the
      first from the 19-liter jug whenever it's empty, and pour the second into
      the 19-liter jug whenever it's full. If both are due at once, the refill
      comes first.

                                   19 L  14 L  6 L
          Start                      19     0    0
      1.  Pour the 19 into the 6     13     0    6
      2.  Pour the 19 into the 14     0    13    6
      3.  Pour the 6 into the 19      6    13    0
      4.  Pour the 14 into the 6      6     7    6
      5.  Pour the 6 into the 19     12     7    0
      6.  Pour the 14 into the 6     12     1    6
      7.  Pour the 6 into the 19     18     1    0

      """

    expect week_in("2027 --seed 26 --week 1 --answers") == """
      Week 1 of 2027, from Monday, January 4
      You have unmarked jugs that hold 23, 20, 14 and 10 liters. The 23-liter jug
      is full, and the others are empty. There's no tap, and you mustn't waste a
      drop. Get exactly 18 liters into one jug in as few moves as you can, or show
      that it can't be done.

      It takes 6 moves, and no fewer will do. The obvious routine takes 28 moves
      at best: keep pouring the 10-liter jug into the 14-liter jug, refill the
      first from the 23-liter jug whenever it's empty, and pour the second into
      the 23-liter jug whenever it's full. If both are due at once, the refill
      comes first.

                                   23 L  20 L  14 L  10 L
          Start                      23     0     0     0
      1.  Pour the 23 into the 14     9     0    14     0
      2.  Pour the 14 into the 20     9    14     0     0
      3.  Pour the 23 into the 14     0    14     9     0
      4.  Pour the 20 into the 10     0     4     9    10
      5.  Pour the 10 into the 14     0     4    14     5
      6.  Pour the 14 into the 20     0    18     0     5

      """
  })
}

test "week 7 skips jugs of 24, 14 and 3, which would repeat week 1" with scenarios {
  with_tool(() => {
    expect week_in("2027 --seed 921 --week 1 --answers") == """
      Week 1 of 2027, from Monday, January 4
      You have unmarked jugs that hold 23, 14 and 3 liters. They start empty. You
      may fill them at a tap, but you mustn't waste a drop. Get exactly 22 liters
      into one jug in as few moves as you can, or show that it can't be done.

      It takes 7 moves, and no fewer will do. The obvious routine takes 26 moves
      at best: keep pouring the 3-liter jug into the 23-liter jug, refill the
      first at the tap whenever it's empty, and pour the second into the 14-liter
      jug whenever it's full. If both are due at once, the refill comes last.

                                   23 L  14 L  3 L
          Start                       0     0    0
      1.  Fill the 14                 0    14    0
      2.  Pour the 14 into the 23    14     0    0
      3.  Pour the 23 into the 3     11     0    3
      4.  Pour the 3 into the 14     11     3    0
      5.  Pour the 23 into the 3      8     3    3
      6.  Fill the 14                 8    14    3
      7.  Pour the 14 into the 23    22     0    3

      """

    expect week_in("2027 --seed 921 --week 7 --answers") == """
      Week 7 of 2027, from Monday, February 15
      You have unmarked jugs that hold 23, 11 and 3 liters. They start empty. You
      may fill them at a tap, but you mustn't waste a drop. Get exactly 19 liters
      into one jug in as few moves as you can, or show that it can't be done.

      It takes 5 moves, and no fewer will do. The obvious routine takes 22 moves
      at best: keep pouring the 3-liter jug into the 23-liter jug, refill the
      first at the tap whenever it's empty, and pour the second into the 11-liter
      jug whenever it's full. If both are due at once, the refill comes last.

                                   23 L  11 L  3 L
          Start                       0     0    0
      1.  Fill the 11                 0    11    0
      2.  Pour the 11 into the 23    11     0    0
      3.  Pour the 23 into the 3      8     0    3
      4.  Fill the 11                 8    11    3
      5.  Pour the 11 into the 23    19     0    3

      """
  })
}

test "week 6 skips jugs of 22, 13 and 3, which would repeat an earlier week" with scenarios {
  with_tool(() => {
    expect week_in("2027 --seed 88 --week 6 --answers") == """
      Week 6 of 2027, from Monday, February 8
      You have unmarked jugs that hold 21, 19 and 3 liters. They start empty. You
      may fill them at a tap, but you mustn't waste a drop. Get exactly 11 liters
      into one jug in as few moves as you can, or show that it can't be done.

      It takes 7 moves, and no fewer will do. The obvious routine takes 21 moves
      at best: keep pouring the 3-liter jug into the 21-liter jug, refill the
      first at the tap whenever it's empty, and pour the second into the 19-liter
      jug whenever it's full. If both are due at once, the refill comes last.

                                   21 L  19 L  3 L
          Start                       0     0    0
      1.  Fill the 19                 0    19    0
      2.  Pour the 19 into the 21    19     0    0
      3.  Pour the 21 into the 3     16     0    3
      4.  Pour the 3 into the 19     16     3    0
      5.  Pour the 21 into the 3     13     3    3
      6.  Fill the 19                13    19    3
      7.  Pour the 19 into the 21    21    11    3

      """
  })
}

// The owner gave this list, word for word.
pub const list_of_2027 = """
  2027-W01 22 from 24 18 7 drain
  2027-W02 21 from 23 20 13 tap+drain
  2027-W03 20 from 24 17 9 3 sealed
  2027-W04 11 from 19 12 3 tap
  2027-W05 21 from 23 17 14 tap+drain
  2027-W06 2 from 20 19 4 tap
  2027-W07 17 from 24 14 11 drain
  2027-W08 17 from 24 13 12 9 sealed
  2027-W09 13 from 15 10 7 drain
  2027-W10 19 from 23 16 11 8 sealed
  2027-W11 9 from 22 16 12 tap+drain
  2027-W12 19 from 20 5 3 tap
  2027-W13 11 from 19 16 12 tap+drain
  2027-W14 14 from 21 18 12 10 sealed
  2027-W15 20 from 21 11 9 drain
  2027-W16 10 from 24 20 3 tap
  2027-W17 13 from 19 14 4 tap
  2027-W18 14 from 16 10 7 drain
  2027-W19 20 from 24 18 15 5 sealed
  2027-W20 23 from 24 11 3 tap+drain
  2027-W21 11 from 21 20 18 tap+drain
  2027-W22 23 from 24 16 14 7 sealed
  2027-W23 20 from 22 17 7 drain
  2027-W24 2 from 14 6 3 tap
  2027-W25 16 from 23 14 10 drain
  2027-W26 14 from 24 22 3 tap
  2027-W27 2 from 24 20 17 4 sealed
  2027-W28 14 from 24 23 18 tap+drain
  2027-W29 19 from 23 11 3 tap
  2027-W30 19 from 21 15 4 drain
  2027-W31 9 from 19 14 13 12 sealed
  2027-W32 20 from 23 21 9 tap+drain
  2027-W33 16 from 23 14 11 tap+drain
  2027-W34 20 from 24 21 15 8 sealed
  2027-W35 22 from 24 14 3 tap
  2027-W36 21 from 23 18 7 drain
  2027-W37 2 from 20 15 4 tap
  2027-W38 21 from 23 17 14 7 sealed
  2027-W39 13 from 22 21 16 tap+drain
  2027-W40 22 from 24 17 11 drain
  2027-W41 18 from 24 15 11 drain
  2027-W42 17 from 23 16 12 tap+drain
  2027-W43 14 from 18 10 3 tap
  2027-W44 18 from 19 14 12 6 sealed
  2027-W45 16 from 23 22 14 10 sealed
  2027-W46 11 from 22 20 15 tap+drain
  2027-W47 2 from 24 17 4 tap
  2027-W48 16 from 20 13 8 drain
  2027-W49 2 from 19 12 4 tap
  2027-W50 17 from 21 15 9 8 sealed
  2027-W51 18 from 19 14 6 drain
  2027-W52 19 from 24 17 16 tap+drain

  """

test "a list has just a line for each week" with scenarios {
  with_tool(() => {
    run = run_command("2027 --list")
    expect run.exit_code == 0 and run.stderr == "" and run.stdout == list_of_2027
  })
}

test "with two jugs and only a tap, the routine just pours and refills" with scenarios {
  with_tool(() => {
    write_file("book.txt", "2027-W01 2 from 5 3 tap\n")
    expect week_in("2027 --book book.txt --week 1 --answers") == """
      Week 1 of 2027, from Monday, January 4
      You have unmarked jugs that hold 5 and 3 liters. They start empty. You may
      fill them at a tap, but you mustn't waste a drop. Get exactly 2 liters into
      one jug in as few moves as you can, or show that it can't be done.

      It takes 2 moves, and no fewer will do. The obvious routine takes 2 moves at
      best: keep pouring the 5-liter jug into the 3-liter jug, and refill the
      first at the tap whenever it's empty.

                                 5 L  3 L
          Start                    0    0
      1.  Fill the 5               5    0
      2.  Pour the 5 into the 3    2    3

      """
  })
}

test "with two jugs and no tap or drain, the routine is one pour" with scenarios {
  with_tool(() => {
    write_file("book.txt", "2027-W02 2 from 3 5 sealed\n \t")
    expect week_in("2027 --book book.txt --week 2 --answers") == """
      Week 2 of 2027, from Monday, January 11
      You have unmarked jugs that hold 5 and 3 liters. The 5-liter jug is full,
      and the other is empty. There's no tap, and you mustn't waste a drop. Get
      exactly 2 liters into one jug in as few moves as you can, or show that it
      can't be done.

      It takes 1 move, and no fewer will do. The obvious routine takes 1 move at
      best: pour the 5-liter jug into the 3-liter jug.

                                 5 L  3 L
          Start                    5    0
      1.  Pour the 5 into the 3    2    3

      """
  })
}

test "with two jugs and only a drain, the routine just pours and empties" with scenarios {
  with_tool(() => {
    write_file("book.txt", "2026-W53 1 from 4 9 drain\n")
    expect week_in("2026 --book book.txt --seed 3 --week 53 --answers") == """
      Week 53 of 2026, from Monday, December 28
      You have unmarked jugs that hold 9 and 4 liters. The 9-liter jug is full,
      and the other is empty. There's no tap, but you may empty a jug down a
      drain. Get exactly 1 liter into one jug in as few moves as you can, or show
      that it can't be done.

      It takes 3 moves, and no fewer will do. The obvious routine takes 3 moves at
      best: keep pouring the 9-liter jug into the 4-liter jug, and pour the second
      down the drain whenever it's full.

                                 9 L  4 L
          Start                    9    0
      1.  Pour the 9 into the 4    5    4
      2.  Empty the 4              5    0
      3.  Pour the 9 into the 4    1    4

      """
  })
}
