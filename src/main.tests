// These tests run the real main on a simulated machine.
import server/scenarios { read_file, run_command, write_file }

fn with_tool(scene: fn()) { scenarios.run(main, autostart: false, scene) }

test "it prints a riddle for every week, and keeps the answers back" with scenarios {
  with_tool(() => {
    run = run_command("2026")
    expect run.exit_code == 0 and run.stderr == ""
    expect run.stdout.count("\nWeek ") == 53 and run.stdout.count("You have unmarked jugs") == 53
    expect not run.stdout.contains("It takes") and not run.stdout.contains("It can't be done")
  })
}

test "one week is the same as it is in the whole year" with scenarios {
  with_tool(() => {
    (_, some(week)) = run_command("2027 --seed 7 --week 52 --answers").stdout
        .cut_text("\n\n") else {
      panic("the rules should come first")
    }

    expect week.starts_with("Week 52 of 2027") and week.contains("It takes")
    expect run_command("2027 --seed 7 --answers").stdout.ends_with(week)
  })
}

test "a year or a week that doesn't exist is refused" with scenarios {
  with_tool(() => {
    for arguments in ["", "0", "10000", "soon", "2027 --week 0", "2026 --week 54"] {
      run = run_command(arguments)
      expect run.exit_code == 2 and run.stdout == ""
    }

    run = run_command("2027 --week 53")
    expect run.exit_code == 2 and run.stderr.contains("2027 has only 52 weeks")
  })
}

test "the pictures are saved under the year and the week" with scenarios {
  with_tool(() => {
    expect run_command("2027 --week 3 --out new/folder").exit_code == 0
    expect read_file("new/folder/2027-W03-riddle.svg") is some(card) and card.contains("Week 3 of")
    expect read_file("new/folder/2027-W03-key.svg") is some(key) and key.contains("Key · Week 3 of")
    expect read_file("new/folder/2027-W04-riddle.svg") is none
  })
}

test "a folder that can't be made is reported" with scenarios {
  with_tool(() => {
    write_file("taken", "a file")
    run = run_command("2027 --out taken")
    expect run.exit_code == 1 and run.stdout == "" and run.stderr.starts_with(`jugs: "taken"`)
    expect read_file("taken") == "a file"
  })
}

test "an old picture is replaced, and other files are left alone" with scenarios {
  with_tool(() => {
    write_file("pictures/2027-W03-key.svg", "an old key")
    write_file("pictures/2027-W04-key.svg", "another week")
    expect run_command("2027 --week 3 --out pictures").exit_code == 0
    expect read_file("pictures/2027-W03-key.svg") is some(key) and key.starts_with("<svg ")
    expect read_file("pictures/2027-W04-key.svg") == "another week"
  })
}
