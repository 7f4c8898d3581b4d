import sim
import server/scenarios { read_file, run_command, write_file }
import ./main { list_of_2027, with_tool }

test "the pictures are saved under the year and the week" with scenarios {
  with_tool(() => {
    expect run_command("2027 --week 3 --out new/folder").exit_code == 0
    expect read_file("new/folder/2027-W03-riddle.svg") is some(card) and card.contains("Week 3 of")
    expect read_file("new/folder/2027-W03-key.svg") is some(key) and key.contains("Key · Week 3 of")
    expect read_file("new/folder/2027-W04-riddle.svg") is none
  })
}

test "a list can be of one week, and its pictures are still saved" with scenarios {
  with_tool(() => {
    expect run_command("2027 --list --week 2 --out pictures").stdout
      == "2027-W02 21 from 23 20 13 tap+drain\n"
    expect read_file("pictures/2027-W02-key.svg") is not none
  })
}

test "an old picture is replaced, and other files are left alone" with scenarios {
  with_tool(() => {
    write_file("pictures/2027-W03-key.svg", "an old key")
    write_file("pictures/2027-W04-key.svg", "another week")
    expect run_command("2027 --week 3 --out pictures").exit_code == 0
    expect read_file("pictures/2027-W03-key.svg") is some(key) and key.starts_with("<svg ")
    expect read_file("pictures/2027-W04-key.svg") == "another week"
  })
}

test "a picture is never saved over the book" with scenarios {
  with_tool(() => {
    book_text = each(list_of_2027, "rejected 4 from 8 5 3 sealed\n")
    write_file("pictures/2027-W02-key.svg", book_text)
    run = run_command("2027 --book pictures/2027-W02-key.svg --out pictures")
    expect run.exit_code == 2 and run.stdout == "" and run.stderr.contains("replace the book")
    expect read_file("pictures/2027-W02-key.svg") == book_text
    expect read_file("pictures/2027-W01-riddle.svg") is none
  })
}

test "a folder that can't be made is reported" with scenarios {
  with_tool(() => {
    write_file("taken", "a file")
    run = run_command("2027 --out taken")
    expect run.exit_code == 1 and run.stdout == "" and run.stderr.starts_with(`jugs: "taken"`)
    expect read_file("taken") == "a file"
  })
}

test "a folder in a picture's place is named, and left alone" with scenarios {
  with_tool(() => {
    name = each("2027-W03-riddle.svg", "2027-W03-key.svg")
    write_file("out/{name}/note.txt", "A folder stands where the key should go.\n")
    run = run_command("2027 --week 3 --out out")
    expect run.exit_code == 1 and run.stdout == "" and run.stderr.contains(name)
    expect run.stderr.contains("the pictures are incomplete")
    expect read_file("out/{name}/note.txt") is not none
  })
}

test "a failed save says what to do, and leaves no riddle beside an old key" with scenarios {
  with_tool(() => {
    expect run_command("2027 --week 1 --out out").exit_code == 0
    (card, key) = (read_file("out/2027-W01-riddle.svg"), read_file("out/2027-W01-key.svg"))

    // A riddle fits in this, but not a key.
    scenarios.main_host().edit_disk(disk => { disk.max_file_size = 8192 })
    run = run_command("2027 --seed 5 --out out")
    expect read_file("out/2027-W01-key.svg") is none
      or (read_file("out/2027-W01-key.svg") == key and read_file("out/2027-W01-riddle.svg") == card)
    expect run.exit_code == 1 and run.stdout == ""
    expect run.stderr
      == `jugs: "out/2027-W01-key.svg": it's too large; the pictures are incomplete, so run it again`
        + "\n"
  })
}

// A book whose first week has this target. It keeps every week, so that a run is quick enough to be
// tried with each fault.
fn quick_book(target: Int) -> Text {
  var rows: List<Text> = ["2027-W01 {target} from 3 2 tap+drain\n"]
  for large in 4..=24 {
    for small in 2..large - 1 {
      if rows.size < 52 and large.gcd(small) == 1 {
        rows.push("2027-W{(rows.size + 1).zero_pad(2)} 1 from {large} {small} sealed\n")
      }
    }
  }

  rows.join("")
}

fn saving_command(book_file: Str) -> Text { "2027 --book {book_file} --week 1 --list --out out" }

fn saved_pair() -> (Text?, Text?) {
  (read_file("out/2027-W01-riddle.svg"), read_file("out/2027-W01-key.svg"))
}

fn pair_from(command: Str) -> (Text?, Text?) {
  expect run_command(command).exit_code == 0
  saved_pair()
}

test "wherever a save fails or is killed, a week's pictures belong together" with scenarios {
  set_time_limit(120s)
  with_tool(() => {
    write_file("new.txt", quick_book(2))
    write_file("old.txt", quick_book(3))
    command = saving_command("new.txt")
    new_pair = pair_from(command)
    old_pair = pair_from(saving_command("old.txt"))
    write_file("out/note.txt", "Mine")

    run = simulate(except: [:power_loss], () => run_command(command))
    pair = saved_pair()
    expect pair == old_pair or pair == new_pair or pair.0 is none or pair.1 is none
    expect run.exit_code != 0 or pair == new_pair
    if run.exit_code == 1 and not run.stderr.contains("the output is incomplete") {
      // Before anything is saved, the book is looked at too, to see that it isn't a picture.
      expect run.stderr.starts_with(`jugs: "out`)
        or (run.stderr.starts_with(`jugs: "new.txt"`) and pair == old_pair)
      expect run.stdout == ""
      expect run.stderr.ends_with("the pictures are incomplete, so run it again\n")
    }

    expect read_file("out/note.txt") == "Mine" and read_file("new.txt") == quick_book(2)
    expect pair_from(command) == new_pair
  })
}

// Pictures aren't synced, so a power cut may leave one damaged. That misleads nobody.
test "a power cut leaves no old picture beside a new one" with scenarios {
  set_time_limit(120s)
  with_tool(() => {
    write_file("book.txt", quick_book(2))
    write_file("out/2027-W01-riddle.svg", "old")
    write_file("out/2027-W01-key.svg", "old")
    _ = simulate(only: [:crash, :power_loss], () => run_command(saving_command("book.txt")))
    (card, key) = saved_pair()
    expect card is none or key is none or (card == "old") == (key == "old")
  })
}

test "two runs that save to one folder at once don't mix their pictures" with scenarios {
  set_time_limit(120s)
  with_tool(() => {
    write_file("ours.txt", quick_book(2))
    write_file("theirs.txt", quick_book(3))
    scenarios.check_concurrent(saving_command("ours.txt"), saving_command("theirs.txt"))
  })
}

test "pictures are saved on a disk that can't lock or sync a folder" with scenarios {
  with_tool(() => {
    scenarios.main_host().edit_disk(disk => {
      disk.has_flock = false
      disk.can_sync_folders = false
    })

    write_file("old.txt", quick_book(2))
    write_file("new.txt", quick_book(3))
    expect pair_from(saving_command("old.txt")) != pair_from(saving_command("new.txt"))
  })
}
