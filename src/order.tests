import server/scenarios { run_command, write_file }
import ./line { Line }
import ./main { list_of_2027, refusal_of, week_in, with_tool }
import ./running_out { worn_out_book }
import ./samples
import ./week_name { WeekName }

// These have only a drain, and are named for their moves.
fn nine() -> Riddle { samples.posed([24, 18, 7], :drain_only, 22) }

fn seven() -> Riddle { samples.posed([24, 14, 11], :drain_only, 17) }

fn other_seven() -> Riddle { samples.posed([15, 10, 7], :drain_only, 13) }

fn five() -> Riddle { samples.posed([21, 11, 9], :drain_only, 20) }

fn impossible() -> Riddle { samples.posed([10, 6, 4], :drain_only, 1) }

fn book_with(week: WeekName?, kept: Riddle) -> Book {
  book.parse(Line { week, setup: kept.setup, target: kept.target }.text() + "\n", 2027)
}

test "the fewest moves come first, and riddles that tie stay in order" {
  (a, b) = each((seven(), other_seven()), (other_seven(), seven()))
  expect [nine(), a, b, five()].map(found => move_count(found)) == [9, 7, 7, 5]
  expect easy_first([nine(), a, b, five()], Book(2027)) == [five(), a, b, nine()]
  expect easy_first([a, b, five()], Book(2027)) == [five(), a, b]
}

test "riddles trade only with those that have the same conditions" {
  long = samples.posed([8, 5, 3], :sealed, 4)
  short = samples.posed([3, 2], :sealed, 1)
  expect easy_first([nine(), long, five(), short], Book(2027)) == [five(), short, nine(), long]
}

test "an impossible riddle stays where it is" {
  expect easy_first([nine(), impossible(), five()], Book(2027)) == [five(), impossible(), nine()]
}

test "a kept riddle stays where it is, and the others trade around it" {
  riddles = [seven(), nine(), five()]
  expect easy_first(riddles, book_with(WeekName { year: 2027, number: 2 }, nine()))
    == [five(), nine(), seven()]
  expect easy_first(riddles, book_with(WeekName { year: 2027, number: 3 }, five())) == riddles
}

test "a line that's rejected, or of another year, holds no week in place" {
  given = book_with(each<WeekName?>(none, WeekName { year: 2026, number: 1 }), seven())
  expect easy_first([nine(), five()], given) == [five(), nine()]
}

// The rest run the whole command.

// The owner gave this list, word for word.
const easy_list_of_2027 = """
  2027-W01 20 from 21 11 9 drain
  2027-W02 11 from 19 16 12 tap+drain
  2027-W03 20 from 24 17 9 3 sealed
  2027-W04 19 from 23 11 3 tap
  2027-W05 20 from 23 21 9 tap+drain
  2027-W06 19 from 20 5 3 tap
  2027-W07 14 from 16 10 7 drain
  2027-W08 19 from 23 16 11 8 sealed
  2027-W09 19 from 21 15 4 drain
  2027-W10 20 from 24 18 15 5 sealed
  2027-W11 9 from 22 16 12 tap+drain
  2027-W12 10 from 24 20 3 tap
  2027-W13 23 from 24 11 3 tap+drain
  2027-W14 23 from 24 16 14 7 sealed
  2027-W15 22 from 24 17 11 drain
  2027-W16 13 from 19 14 4 tap
  2027-W17 14 from 18 10 3 tap
  2027-W18 16 from 20 13 8 drain
  2027-W19 21 from 23 17 14 7 sealed
  2027-W20 14 from 24 23 18 tap+drain
  2027-W21 16 from 23 14 11 tap+drain
  2027-W22 18 from 19 14 12 6 sealed
  2027-W23 17 from 24 14 11 drain
  2027-W24 2 from 14 6 3 tap
  2027-W25 13 from 15 10 7 drain
  2027-W26 2 from 20 19 4 tap
  2027-W27 17 from 21 15 9 8 sealed
  2027-W28 17 from 23 16 12 tap+drain
  2027-W29 14 from 24 22 3 tap
  2027-W30 21 from 23 18 7 drain
  2027-W31 9 from 19 14 13 12 sealed
  2027-W32 11 from 22 20 15 tap+drain
  2027-W33 21 from 23 17 14 tap+drain
  2027-W34 17 from 24 13 12 9 sealed
  2027-W35 22 from 24 14 3 tap
  2027-W36 18 from 19 14 6 drain
  2027-W37 2 from 20 15 4 tap
  2027-W38 14 from 21 18 12 10 sealed
  2027-W39 13 from 22 21 16 tap+drain
  2027-W40 16 from 23 14 10 drain
  2027-W41 18 from 24 15 11 drain
  2027-W42 19 from 24 17 16 tap+drain
  2027-W43 2 from 24 17 4 tap
  2027-W44 20 from 24 21 15 8 sealed
  2027-W45 16 from 23 22 14 10 sealed
  2027-W46 21 from 23 20 13 tap+drain
  2027-W47 11 from 19 12 3 tap
  2027-W48 22 from 24 18 7 drain
  2027-W49 2 from 19 12 4 tap
  2027-W50 2 from 24 20 17 4 sealed
  2027-W51 20 from 22 17 7 drain
  2027-W52 11 from 21 20 18 tap+drain

  """

test "a list shows the easy riddles first" with scenarios {
  with_tool(() => {
    run = run_command("2027 --easy-first --list")
    expect run.exit_code == 0 and run.stderr == "" and run.stdout == easy_list_of_2027
  })
}

test "a riddle takes the heading of the week that it lands in, and keeps its answer"
    with scenarios {
  with_tool(() => {
    expect week_in("2027 --easy-first --week 1 --answers") == """
      Week 1 of 2027, from Monday, January 4
      You have unmarked jugs that hold 21, 11 and 9 liters. The 21-liter jug is
      full, and the others are empty. There's no tap, but you may empty a jug down
      a drain. Get exactly 20 liters into one jug in as few moves as you can, or
      show that it can't be done.

      It takes 5 moves, and no fewer will do. The obvious routine takes 17 moves
      at best: keep pouring the 9-liter jug into the 11-liter jug, refill the
      first from the 21-liter jug whenever it's empty, and pour the second into
      the 21-liter jug whenever it's full. If both are due at once, the refill
      comes last.

                                   21 L  11 L  9 L
          Start                      21     0    0
      1.  Pour the 21 into the 11    10    11    0
      2.  Pour the 21 into the 9      1    11    9
      3.  Empty the 21                0    11    9
      4.  Pour the 11 into the 21    11     0    9
      5.  Pour the 9 into the 21     20     0    0

      """

    expect week_in("2027 --week 52 --easy-first") == """
      Week 52 of 2027, from Monday, December 27
      You have unmarked jugs that hold 21, 20 and 18 liters. They start empty. You
      may fill them at a tap, and empty them down a drain. Get exactly 11 liters
      into one jug in as few moves as you can, or show that it can't be done.

      """

    expect week_in("2026 --seed 5 --easy-first --week 53 --answers") == """
      Week 53 of 2026, from Monday, December 28
      You have unmarked jugs that hold 21, 14 and 3 liters. They start empty. You
      may fill them at a tap, but you mustn't waste a drop. Get exactly 19 liters
      into one jug in as few moves as you can, or show that it can't be done.

      It takes 9 moves, and no fewer will do. The obvious routine takes 23 moves
      at best: keep pouring the 3-liter jug into the 21-liter jug, refill the
      first at the tap whenever it's empty, and pour the second into the 14-liter
      jug whenever it's full. If both are due at once, the refill comes last.

                                   21 L  14 L  3 L
          Start                       0     0    0
      1.  Fill the 14                 0    14    0
      2.  Pour the 14 into the 21    14     0    0
      3.  Pour the 21 into the 3     11     0    3
      4.  Pour the 3 into the 14     11     3    0
      5.  Pour the 21 into the 3      8     3    3
      6.  Pour the 3 into the 14      8     6    0
      7.  Pour the 21 into the 3      5     6    3
      8.  Fill the 14                 5    14    3
      9.  Pour the 14 into the 21    19     0    3

      """
  })
}

test "an impossible riddle keeps its week" with scenarios {
  with_tool(() => {
    expect week_in("2027 --easy-first --week 11 --answers") == """
      Week 11 of 2027, from Monday, March 15
      You have unmarked jugs that hold 22, 16 and 12 liters. They start empty. You
      may fill them at a tap, and empty them down a drain. Get exactly 9 liters
      into one jug in as few moves as you can, or show that it can't be done.

      It can't be done. Every jug's size is a multiple of 2, so every move leaves
      a multiple of 2 in each jug, and 9 isn't one. The jugs can measure only 2,
      4, 6, 8, 10, 12, 14, 16, 18, 20 and 22 liters.

      """
  })
}

test "a year that's chosen around last year's book is put in order" with scenarios {
  with_tool(() => {
    write_file(
      "book.txt",
      """
        # Last year
        2027-W01 22 from 24 18 7 drain
        2027-W02 21 from 23 20 13 tap+drain
        2027-W03 20 from 24 17 9 3 sealed
        2027-W04 11 from 19 12 3 tap
        2027-W05 21 from 23 17 14 tap+drain
        2027-W06 2 from 20 19 4 tap
        2027-W07 17 from 24 14 11 drain
        2027-W08 17 from 24 13 12 9 sealed
        rejected 22 from 24 21 16 3 sealed

        """,
    )
    run = run_command("2028 --book book.txt --easy-first --list")
    expect run.exit_code == 0 and run.stdout == """
      2028-W01 16 from 19 14 10 6 sealed
      2028-W02 18 from 19 11 9 drain
      2028-W03 2 from 24 19 16 tap+drain
      2028-W04 17 from 22 10 3 tap
      2028-W05 10 from 20 9 4 tap+drain
      2028-W06 15 from 24 18 13 8 sealed
      2028-W07 17 from 23 13 4 drain
      2028-W08 5 from 16 9 3 tap
      2028-W09 9 from 18 17 12 10 sealed
      2028-W10 19 from 24 10 9 drain
      2028-W11 14 from 18 10 3 tap
      2028-W12 16 from 24 13 9 tap+drain
      2028-W13 19 from 20 8 3 tap
      2028-W14 21 from 22 19 13 11 sealed
      2028-W15 11 from 22 19 18 tap+drain
      2028-W16 20 from 23 13 7 drain
      2028-W17 17 from 22 18 3 tap
      2028-W18 17 from 24 22 14 11 sealed
      2028-W19 14 from 17 6 4 drain
      2028-W20 23 from 24 21 13 tap+drain
      2028-W21 16 from 23 20 14 5 sealed
      2028-W22 22 from 24 8 3 tap
      2028-W23 18 from 23 10 9 drain
      2028-W24 23 from 24 15 11 tap+drain
      2028-W25 21 from 22 19 14 tap+drain
      2028-W26 18 from 23 13 12 10 sealed
      2028-W27 18 from 21 16 6 drain
      2028-W28 2 from 24 23 4 tap
      2028-W29 3 from 22 16 14 tap+drain
      2028-W30 15 from 20 12 9 drain
      2028-W31 11 from 22 15 10 8 sealed
      2028-W32 16 from 18 11 3 tap
      2028-W33 2 from 20 17 4 tap
      2028-W34 11 from 22 9 6 tap+drain
      2028-W35 23 from 24 22 16 9 sealed
      2028-W36 21 from 23 18 7 drain
      2028-W37 16 from 21 18 14 10 sealed
      2028-W38 22 from 23 8 3 tap
      2028-W39 21 from 23 15 9 drain
      2028-W40 19 from 23 18 15 tap+drain
      2028-W41 19 from 20 14 3 tap
      2028-W42 21 from 24 19 14 6 sealed
      2028-W43 3 from 16 10 6 tap+drain
      2028-W44 18 from 21 12 10 drain
      2028-W45 23 from 24 18 14 11 sealed
      2028-W46 11 from 21 20 18 tap+drain
      2028-W47 14 from 17 10 8 drain
      2028-W48 2 from 24 19 4 tap
      2028-W49 13 from 23 22 20 tap+drain
      2028-W50 20 from 21 18 4 drain
      2028-W51 23 from 24 16 3 tap
      2028-W52 21 from 24 23 19 6 sealed

      """
  })
}

test "--easy-first leaves a kept week its riddle" with scenarios {
  with_tool(() => {
    // This takes 9 moves, and moves to week 48 if it isn't kept.
    kept = "2027-W01 22 from 24 18 7 drain\n"
    write_file("book.txt", kept)
    expect run_command("2027 --book book.txt --easy-first --week 1 --list").stdout == kept

    for list in [list_of_2027, easy_list_of_2027] {
      write_file("book.txt", list)
      expect run_command("2027 --book book.txt --seed 9 --easy-first --list").stdout == list
    }
  })
}

test "even a kept riddle of 44 moves stays in week 1" with scenarios {
  with_tool(() => {
    write_file("book.txt", "2027-W01 12 from 23 24 tap+drain\n")
    run = run_command("2027 --book book.txt --easy-first --week 1 --list")
    expect run.exit_code == 0 and run.stdout == "2027-W01 12 from 24 23 tap+drain\n"
  })
}

test "a run fails in the same way with --easy-first" with scenarios {
  set_time_limit(120s)
  with_tool(() => {
    expect refusal_of("2027 --easy-first --week 53", "", 2).contains("2027 has only 52 weeks")
    expect refusal_of("2027 --easy-first --list --answers", "", 2)
      == refusal_of("2027 --list --answers", "", 2)
    expect refusal_of("2027 --easy-first", "nonsense\n", 2) == refusal_of("2027", "nonsense\n", 2)
    expect refusal_of("2028 --easy-first --week 1", worn_out_book(), 1)
      == "jugs: no new riddle is left for week 10 (2028-W10)\n"
  })
}
