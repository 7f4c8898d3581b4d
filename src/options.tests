import server/scenarios { run_command, write_file }
import ./main { with_tool }

test "a year or a week that doesn't exist is refused" with scenarios {
  with_tool(() => {
    for arguments in ["", "0", "10000", "soon", "2027 --week 0", "2026 --week 54"] {
      run = run_command(arguments)
      expect run.exit_code == 2 and run.stdout == ""
    }

    run = run_command("2027 --week 53")
    expect run.exit_code == 2 and run.stderr.contains("2027 has only 52 weeks")
  })
}

test "a list with answers is a wrong command line" with scenarios {
  with_tool(() => {
    run = run_command("2027 --list --answers")
    expect run.exit_code == 2 and run.stdout == ""
    expect run.stderr.contains("--list can't go with --answers")
  })
}

test "a second book is refused, so that it can't replace the first" with scenarios {
  with_tool(() => {
    write_file("2027.txt", "2027-W01 22 from 24 18 7 drain\n")
    write_file("rejected.txt", "rejected 4 from 8 5 3 sealed\n")
    run = run_command("2028 --book 2027.txt --book rejected.txt --list")
    expect run.exit_code == 2 and run.stdout == "" and run.stderr.contains("--book")
  })
}

test "any option that's given twice is named, however it's spelled" with scenarios {
  with_tool(() => {
    write_file("book.txt", "")
    for (arguments, option) in [
      ("--seed 0 --seed=0", "--seed"),
      ("--book book.txt --list --book=book.txt", "--book"),
      ("--easy-first --easy-first", "--easy-first"),
      ("--week 1 --week 2", "--week"),
      ("--answers --answers", "--answers"),
      ("--list --list", "--list"),
      ("--list --week 1 --list", "--list"),
      ("-o first --out second", "--out"),
      ("--out first -osecond", "-o"),
    ] {
      run = run_command("2027 {arguments}")
      expect run.exit_code == 2 and run.stdout == ""
      expect run.stderr.contains(option) and run.stderr.contains("was given twice")
    }
  })
}

test "the help shows --easy-first" with scenarios {
  with_tool(() => {
    run = run_command("--help")
    expect run.exit_code == 0 and run.stdout.contains("--easy-first")
  })
}
