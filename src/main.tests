// Runs the real main on a simulated machine. The tests here are of a plain year. Those of any other
// subject are in that subject's file, and share these helpers.
import server/scenarios { read_file, run_command, write_file }

pub fn with_tool(scene: fn()) { scenarios.run(main, autostart: false, scene) }

const rules = """
  A move is one pour, which stops only when one jug is empty or the other is
  full. Where it's allowed, filling a jug to the brim or emptying it
  completely is one move too.
  """

// Runs a command that has to succeed. Returns what it prints after the rules.
pub fn week_in(arguments: Str) -> Text {
  run = run_command(arguments)
  expect run.exit_code == 0 and run.stderr == ""
  run.stdout.strip_prefix("{rules}\n\n") else panic("the rules should come first")
}

// Runs a command with this book and a folder for pictures. It has to fail, and to print, save and
// change nothing. Returns its message.
pub fn refusal_of(arguments: Str, book_text: Str, exit_code: Int) -> Text {
  write_file("book.txt", book_text)
  run = run_command("{arguments} --book book.txt --out pictures")
  expect run.exit_code == exit_code and run.stdout == "" and read_file("book.txt") == book_text
  expect ["2027", "2028"].all(year => read_file("pictures/{year}-W01-riddle.svg") is none)
  run.stderr
}

test "it prints a riddle for every week, and keeps the answers back" with scenarios {
  with_tool(() => {
    run = run_command("2026")
    expect run.exit_code == 0 and run.stderr == ""
    expect run.stdout.count("\nWeek ") == 53 and run.stdout.count("You have unmarked jugs") == 53
    expect not run.stdout.contains("It takes") and not run.stdout.contains("It can't be done")
  })
}

test "one week is the same as it is in the whole year" with scenarios {
  with_tool(() => {
    (_, some(week)) = run_command("2027 --seed 7 --week 52 --answers").stdout
        .cut_text("\n\n") else {
      panic("the rules should come first")
    }

    expect week.starts_with("Week 52 of 2027") and week.contains("It takes")
    expect run_command("2027 --seed 7 --answers").stdout.ends_with(week)
  })
}

// The owner gave this list, word for word.
pub const list_of_2027 = """
  2027-W01 22 from 24 18 7 drain
  2027-W02 21 from 23 20 13 tap+drain
  2027-W03 20 from 24 17 9 3 sealed
  2027-W04 11 from 19 12 3 tap
  2027-W05 21 from 23 17 14 tap+drain
  2027-W06 2 from 20 19 4 tap
  2027-W07 17 from 24 14 11 drain
  2027-W08 17 from 24 13 12 9 sealed
  2027-W09 13 from 15 10 7 drain
  2027-W10 19 from 23 16 11 8 sealed
  2027-W11 9 from 22 16 12 tap+drain
  2027-W12 19 from 20 5 3 tap
  2027-W13 11 from 19 16 12 tap+drain
  2027-W14 14 from 21 18 12 10 sealed
  2027-W15 20 from 21 11 9 drain
  2027-W16 10 from 24 20 3 tap
  2027-W17 13 from 19 14 4 tap
  2027-W18 14 from 16 10 7 drain
  2027-W19 20 from 24 18 15 5 sealed
  2027-W20 23 from 24 11 3 tap+drain
  2027-W21 11 from 21 20 18 tap+drain
  2027-W22 23 from 24 16 14 7 sealed
  2027-W23 20 from 22 17 7 drain
  2027-W24 2 from 14 6 3 tap
  2027-W25 16 from 23 14 10 drain
  2027-W26 14 from 24 22 3 tap
  2027-W27 2 from 24 20 17 4 sealed
  2027-W28 14 from 24 23 18 tap+drain
  2027-W29 19 from 23 11 3 tap
  2027-W30 19 from 21 15 4 drain
  2027-W31 9 from 19 14 13 12 sealed
  2027-W32 20 from 23 21 9 tap+drain
  2027-W33 16 from 23 14 11 tap+drain
  2027-W34 20 from 24 21 15 8 sealed
  2027-W35 22 from 24 14 3 tap
  2027-W36 21 from 23 18 7 drain
  2027-W37 2 from 20 15 4 tap
  2027-W38 21 from 23 17 14 7 sealed
  2027-W39 13 from 22 21 16 tap+drain
  2027-W40 22 from 24 17 11 drain
  2027-W41 18 from 24 15 11 drain
  2027-W42 17 from 23 16 12 tap+drain
  2027-W43 14 from 18 10 3 tap
  2027-W44 18 from 19 14 12 6 sealed
  2027-W45 16 from 23 22 14 10 sealed
  2027-W46 11 from 22 20 15 tap+drain
  2027-W47 2 from 24 17 4 tap
  2027-W48 16 from 20 13 8 drain
  2027-W49 2 from 19 12 4 tap
  2027-W50 17 from 21 15 9 8 sealed
  2027-W51 18 from 19 14 6 drain
  2027-W52 19 from 24 17 16 tap+drain

  """

test "a list has just a line for each week" with scenarios {
  with_tool(() => {
    run = run_command("2027 --list")
    expect run.exit_code == 0 and run.stderr == "" and run.stdout == list_of_2027
  })
}
