// What the command does when a book leaves few new riddles, or none.
import server/scenarios { run_command, write_file }
import ./main { list_of_2027, refusal_of, with_tool }

// It keeps all of 2027 but week 1, and has used up nearly every riddle that has just a drain.
pub fn worn_out_book() -> Text {
  list_of_2027.replace("2027-W01 22 from 24 18 7 drain", "2026-W30 5 from 21 14 9 tap+drain")
    + rejected_drain_riddles
}

test "a week takes the best of the few sets of jugs that are left" with scenarios {
  with_tool(() => {
    write_file("book.txt", worn_out_book())
    run = run_command("2027 --book book.txt --week 1 --list")
    expect run.exit_code == 0 and run.stdout == "2027-W01 22 from 24 19 3 drain\n"
  })
}

test "a year that runs out says which week, even if another was asked for" with scenarios {
  set_time_limit(120s)
  with_tool(() => {
    for arguments in ["2028 --list", "2028 --week 1"] {
      expect refusal_of(arguments, worn_out_book(), 1)
        == "jugs: no new riddle is left for week 10 (2028-W10)\n"
    }

    expect refusal_of("2028 --week 53", worn_out_book(), 2).contains("only 52 weeks")
  })
}

// The owner gave these lines.
const rejected_drain_riddles = """
  rejected 22 from 24 18 7 drain
  rejected 21 from 24 16 11 drain
  rejected 17 from 20 13 9 drain
  rejected 18 from 21 12 10 drain
  rejected 20 from 21 18 4 drain
  rejected 18 from 21 16 6 drain
  rejected 16 from 21 14 8 drain
  rejected 22 from 23 13 11 drain
  rejected 16 from 21 13 10 drain
  rejected 14 from 17 10 8 drain
  rejected 16 from 17 14 4 drain
  rejected 23 from 24 16 9 drain
  rejected 23 from 24 16 7 drain
  rejected 22 from 24 13 9 drain
  rejected 21 from 23 17 4 drain
  rejected 20 from 23 16 10 drain
  rejected 18 from 20 14 9 drain
  rejected 14 from 24 13 7 drain
  rejected 18 from 23 15 9 drain
  rejected 18 from 22 15 9 drain
  rejected 17 from 22 13 10 drain
  rejected 12 from 15 10 6 drain
  rejected 23 from 24 18 5 drain
  rejected 21 from 24 16 5 drain
  rejected 19 from 24 10 9 drain
  rejected 22 from 23 17 5 drain
  rejected 21 from 23 16 11 drain
  rejected 20 from 23 13 7 drain
  rejected 19 from 23 11 8 drain
  rejected 21 from 22 16 7 drain
  rejected 19 from 22 13 6 drain
  rejected 18 from 21 14 10 drain
  rejected 17 from 19 13 9 drain
  rejected 18 from 19 11 9 drain
  rejected 16 from 24 13 10 drain
  rejected 19 from 24 11 10 drain
  rejected 3 from 23 13 6 drain
  rejected 13 from 23 11 9 drain
  rejected 14 from 23 11 7 drain
  rejected 18 from 23 10 9 drain
  rejected 18 from 22 13 8 drain
  rejected 18 from 20 15 6 drain
  rejected 15 from 20 12 9 drain
  rejected 14 from 20 12 7 drain
  rejected 16 from 20 11 8 drain
  rejected 15 from 19 12 9 drain
  rejected 12 from 13 10 4 drain
  rejected 10 from 13 8 6 drain
  rejected 20 from 24 17 3 drain
  rejected 19 from 24 16 3 drain
  rejected 16 from 24 13 3 drain
  rejected 16 from 24 11 5 drain
  rejected 16 from 24 9 7 drain
  rejected 21 from 23 16 5 drain
  rejected 17 from 23 12 5 drain
  rejected 18 from 22 13 5 drain
  rejected 17 from 22 10 7 drain
  rejected 19 from 21 14 5 drain
  rejected 17 from 21 9 8 drain
  rejected 18 from 20 11 7 drain
  rejected 17 from 20 11 6 drain
  rejected 17 from 19 13 4 drain
  rejected 14 from 18 11 8 drain
  rejected 21 from 24 15 7 drain
  rejected 2 from 24 15 4 drain
  rejected 15 from 24 13 5 drain
  rejected 2 from 24 13 4 drain
  rejected 15 from 24 11 7 drain
  rejected 18 from 23 15 11 drain
  rejected 17 from 23 12 7 drain
  rejected 15 from 22 14 5 drain
  rejected 19 from 22 13 7 drain
  rejected 17 from 22 10 9 drain
  rejected 14 from 22 9 7 drain
  rejected 14 from 21 13 9 drain
  rejected 18 from 21 13 6 drain
  rejected 16 from 20 9 8 drain
  rejected 14 from 19 10 7 drain
  rejected 13 from 17 11 8 drain
  rejected 17 from 23 13 4 drain
  rejected 2 from 23 12 3 drain
  rejected 19 from 22 14 9 drain
  rejected 1 from 22 12 3 drain
  rejected 17 from 22 9 8 drain
  rejected 20 from 21 17 3 drain
  rejected 19 from 21 16 3 drain
  rejected 17 from 21 14 3 drain
  rejected 16 from 21 13 3 drain
  rejected 14 from 21 11 3 drain
  rejected 14 from 21 9 5 drain
  rejected 18 from 19 13 8 drain
  rejected 18 from 19 13 5 drain
  rejected 16 from 19 11 5 drain
  rejected 15 from 19 8 7 drain
  rejected 17 from 18 12 7 drain
  rejected 17 from 18 12 5 drain
  rejected 15 from 17 11 7 drain
  rejected 15 from 17 11 4 drain
  rejected 16 from 17 9 7 drain
  rejected 14 from 15 9 7 drain
  rejected 20 from 24 15 10 drain
  rejected 18 from 24 14 9 drain
  rejected 4 from 24 13 6 drain
  rejected 16 from 23 13 8 drain
  rejected 4 from 23 9 8 drain
  rejected 2 from 23 6 3 drain
  rejected 20 from 22 15 10 drain
  rejected 14 from 22 12 7 drain
  rejected 5 from 22 10 3 drain
  rejected 1 from 22 6 3 drain
  rejected 20 from 21 15 10 drain
  rejected 12 from 21 11 6 drain
  rejected 2 from 20 13 4 drain
  rejected 1 from 20 12 5 drain
  rejected 3 from 20 11 5 drain
  rejected 2 from 20 11 4 drain
  rejected 16 from 19 12 8 drain
  rejected 14 from 19 11 7 drain
  rejected 16 from 18 12 8 drain
  rejected 14 from 18 8 7 drain
  rejected 16 from 17 12 8 drain
  rejected 10 from 17 9 5 drain
  rejected 12 from 14 9 6 drain
  rejected 12 from 13 9 6 drain
  rejected 23 from 24 19 4 drain
  rejected 15 from 24 11 4 drain
  rejected 5 from 24 10 3 drain
  rejected 13 from 24 9 4 drain
  rejected 13 from 23 7 6 drain
  rejected 20 from 22 17 3 drain
  rejected 13 from 22 8 5 drain
  rejected 17 from 21 12 5 drain
  rejected 15 from 21 11 4 drain
  rejected 13 from 21 10 3 drain
  rejected 19 from 20 16 3 drain
  rejected 17 from 19 11 6 drain
  rejected 17 from 18 14 3 drain
  rejected 16 from 18 13 3 drain
  rejected 16 from 18 11 5 drain
  rejected 14 from 18 11 3 drain
  rejected 12 from 18 7 5 drain
  rejected 13 from 17 8 5 drain
  rejected 14 from 16 9 5 drain
  rejected 13 from 16 7 6 drain
  rejected 13 from 15 9 4 drain
  rejected 5 from 23 11 4 drain
  rejected 7 from 21 9 4 drain
  rejected 4 from 17 8 3 drain
  rejected 2 from 16 9 4 drain

  """
