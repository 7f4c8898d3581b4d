import server/scenarios { run_command, write_file }
import ./main { list_of_2027, refusal_of, week_in, with_tool }
import ./samples

fn book_of(rows: [Str], year: Year = 2027) -> Book { parse(rows.join("\n") + "\n", year) }

test "a book keeps its year's weeks, and remembers every line" {
  book = book_of([
    "2027-W10 4 from 3 8 5 sealed",
    "rejected 1 from 9 4 drain",
    "2026-W11 2 from 7 5 tap",
  ])
  expect book.kept(10) == samples.posed([8, 5, 3], :sealed, 4) and book.kept(11) is none
  expect book.riddles.map(found => found.target) == [4, 1, 2]
}

test "blank lines and comments are ignored, but counted" {
  ignored = "\u{feff}# A comment\r\n\r\n \t\n  #2027-W10 4 from 8 5 3 sealed\n"
  expect parse("", 2027).riddles.is_empty() and parse(ignored, 2027).riddles.is_empty()
  expect parse("{ignored}rejected 4 from 5 3 tap\r\n", 2027).riddles.size == 1
  expect parse("{ignored}rejected 4 from 5 5 tap\nnonsense", 2027) fails Refusal {
    line_number: 5,
    reason: "two jugs are the same size",
  }
}

test "a week of any year may have the same riddle twice, but not two" {
  year: Year = each(2027, 2028)
  first = "2027-W10 4 from 8 5 3 sealed"
  expect book_of([first, "2027-W10 4 from 5 3 8 sealed"], year).riddles.size == 1
  other = each(
    "2027-W10 1 from 8 5 3 sealed",
    "2027-W10 4 from 8 5 3 drain",
    "2027-W10 8 from 16 10 6 sealed",
  )
  expect book_of([first, other], year) fails Refusal {
    line_number: 2,
    reason: "2027-W10 already has a different riddle",
  }
}

test "only two weeks of the year being made can't repeat each other" {
  (first, second, what) = each(
    ("4 from 8 5 3 sealed", "4 from 8 5 3 sealed", "these jugs"),
    ("6 from 12 9 6 sealed", "1 from 4 6 8 tap", "these jugs"),
    ("22 from 24 14 3 tap", "22 from 23 14 3 tap", "this answer"),
    ("7 from 14 5 3 tap+drain", "14 from 21 10 6 tap", "this answer"),
    ("5 from 5 2 tap", "7 from 7 3 tap+drain", "this answer"),
  )
  rows = ["2027-W37 {first}", "2027-W05 {second}"]
  expect book_of([rows[0], rows[1]]) fails Refusal { line_number: 2, reason }
    and reason == "2027-W37 already has {what}, scaled or not"

  expect book_of([rows[0], rows[1]], 2028).riddles.size == 2
  for elsewhere in ["rejected", "2026-W05"] {
    expect book_of([rows[0], "{elsewhere} {second}"]).kept(37) is not none
    expect book_of(["{elsewhere} {first}", rows[1]]).kept(5) is not none
  }
}

test "impossible riddles have no answer to repeat" {
  book = book_of(["2027-W01 1 from 6 4 tap", "2027-W02 1 from 10 4 tap"])
  expect book.riddles.count(found => found.is_impossible()) == 2
}

const unended = "it may be cut off; if it's whole, end it with a newline"

test "wherever a book is cut, it's refused or can be added to without loss" {
  whole = "# 2027\n2027-W10 4 from 5 3 tap+drain\n\n \t\n rejected 1 from 9 4 drain\n  # 2028\n"
  added = "2028-W01 4 from 8 5 3 sealed\n"
  text = whole[..each(0..=whole.size)]
  parts = text.split('\n').list()
  if not parts[parts.size - 1].is_blank() {
    expect parse(text, 2028) fails Refusal { line_number, reason }
      and line_number == parts.size
      and reason == unended
    return
  }

  riddles = parse(text, 2028).riddles
  expect riddles == parse(whole, 2028).riddles[..text.count("from")]
  expect parse(text + added, 2028).riddles == riddles + parse(added, 2028).riddles
}

test "an earlier line's fault is named before a missing ending" {
  expect parse("rejected 4 from 5 5 tap\n# The end", 2027) fails Refusal {
    line_number: 1,
    reason: "two jugs are the same size",
  }
}

table Row | text: Str {
  blank   | " "
  comment | "# A comment"
  given   | "rejected 4 from 5 3 tap"
}

table Ending | text: Str {
  lf         | "\n"
  cr_lf      | "\r\n"
  cr         | "\r"
}

test "every line counts once, however each one ends" (rows: List<(Row, Ending)>) {
  text = rows.map(((row, ending)) => "{row.text}{ending.text}").join("")
  expect parse(text, 2027).riddles.size == rows.count(((row, _)) => row is :given)
  last = each("nonsense\n", "nonsense\r", "# Cut off")
  expect parse(text + last, 2027) fails Refusal { line_number, .. } and line_number == rows.size + 1
}

test "an empty line counts too, unless it would part a CR from its LF" {
  (endings, count) = each(("\r\r", 2), ("\n\r", 2), ("\r\n", 1), ("\r\r\n\n", 3), ("\r\n\r\n", 2))
  expect parse("{endings}nonsense\n", 2027) fails Refusal { line_number, .. }
    and line_number == count + 1
}

// The rest run the whole command. These show how it reads or refuses a book.

test "an empty book changes nothing, and nor does a comment that isn't UTF-8" with scenarios {
  with_tool(() => {
    write_file("book.txt", each<List<u8>>([], ['#', 0xe9, '\n']))
    expect run_command("2027 --book book.txt --list").stdout == list_of_2027
  })
}

test "a byte-order mark and extra spaces and tabs are fine" with scenarios {
  with_tool(() => {
    write_file("book.txt", "\u{feff}  # New Year\n\t2026-W01  4\tfrom 3 5 tap+drain \n")
    expect week_in("2026 --book book.txt --week 1") == """
      Week 1 of 2026, from Monday, December 29
      You have unmarked jugs that hold 5 and 3 liters. They start empty. You may
      fill them at a tap, and empty them down a drain. Get exactly 4 liters into
      one jug in as few moves as you can, or show that it can't be done.

      """
  })
}

test "a book's lines may end in CR alone, or in a mix" with scenarios {
  with_tool(() => {
    write_file("book.txt", "# Our book\r2027-W10 4 from 3 8 5 sealed\r")
    run = run_command("2027 --book book.txt --week 10 --list")
    expect run.exit_code == 0 and run.stdout == "2027-W10 4 from 8 5 3 sealed\n"

    mixed =
      "# Our book\r\r\n2027-W10 4 from 8 5 3 sealed\n# Next\r2027-W10 6 from 9 4 tap+drain\r\n"
    expect refusal_of("2027 --list", mixed, 2)
      == "jugs: line 5 of the book: 2027-W10 already has a different riddle\n"
  })
}

test "a book whose last line has no ending is refused" with scenarios {
  with_tool(() => {
    expect refusal_of("2028 --list", "2027-W01 22 from 24 18 7 drain\n\n# 2028", 2)
      == "jugs: line 3 of the book: it may be cut off; if it's whole, end it with a newline\n"
    expect refusal_of("2027 --week 2 --list", "2027-W02 21 from 23 20 13 tap", 2)
      == "jugs: line 1 of the book: it may be cut off; if it's whole, end it with a newline\n"
  })
}

test "a refusal says why, and names the line" with scenarios {
  with_tool(() => {
    same_jugs = "2027-W02 4 from 8 5 3 sealed\n2027-W30 2 from 6 10 16 tap\n"
    expect refusal_of("2027", same_jugs, 2)
      == "jugs: line 2 of the book: 2027-W02 already has these jugs, scaled or not\n"
    same_answer = "2027-W37 22 from 24 14 3 tap\n# Much the same\n2027-W05 22 from 23 14 3 tap\n"
    expect refusal_of("2027", same_answer, 2)
      == "jugs: line 3 of the book: 2027-W37 already has this answer, scaled or not\n"
    no_such_week = "2026-W53 6 from 9 4 tap+drain\n2027-W53 4 from 5 3 tap+drain\n"
    expect refusal_of("2028", no_such_week, 2)
      == "jugs: line 2 of the book: its year has no such week\n"
  })
}

test "a book that can't be read is refused" with scenarios {
  with_tool(() => {
    write_file("folder/book.txt", "")
    for name in ["missing.txt", "folder"] {
      run = run_command("2027 --book {name}")
      expect run.exit_code == 2 and run.stdout == "" and run.stderr.contains("can't be read")
    }
  })
}

// These show kept and rejected weeks. The owner gave the printed ones, word for word.

test "a kept riddle needn't beat the routine" with scenarios {
  with_tool(() => {
    write_file("book.txt", "# The classic\n\n2027-W10 4 from 3 8 5 sealed\n")
    expect week_in("2027 --book book.txt --week 10 --answers") == """
      Week 10 of 2027, from Monday, March 8
      You have unmarked jugs that hold 8, 5 and 3 liters. The 8-liter jug is full,
      and the others are empty. There's no tap, and you mustn't waste a drop. Get
      exactly 4 liters into one jug in as few moves as you can, or show that it
      can't be done.

      It takes 6 moves, and no fewer will do. The obvious routine takes 6 moves at
      best: keep pouring the 5-liter jug into the 3-liter jug, refill the first
      from the 8-liter jug whenever it's empty, and pour the second into the
      8-liter jug whenever it's full. If both are due at once, the refill comes
      last.

                                 8 L  5 L  3 L
          Start                    8    0    0
      1.  Pour the 8 into the 5    3    5    0
      2.  Pour the 5 into the 3    3    2    3
      3.  Pour the 3 into the 8    6    2    0
      4.  Pour the 5 into the 3    6    0    2
      5.  Pour the 8 into the 5    1    5    2
      6.  Pour the 5 into the 3    1    4    3

      """
  })
}

test "a kept riddle may take one move, and repeat other lines" with scenarios {
  with_tool(() => {
    write_file(
      "book.txt",
      """
        rejected 5 from 5 2 tap+drain
        2027-W13 5 from 5 2 tap+drain
        2026-W02 5 from 5 2 tap+drain
        2027-W13 5 from 2 5 tap+drain

        """,
    )
    expect week_in("2027 --book book.txt --week 13 --answers") == """
      Week 13 of 2027, from Monday, March 29
      You have unmarked jugs that hold 5 and 2 liters. They start empty. You may
      fill them at a tap, and empty them down a drain. Get exactly 5 liters into
      one jug in as few moves as you can, or show that it can't be done.

      It takes 1 move, and no fewer will do. The obvious routine takes 1 move at
      best: keep pouring the 5-liter jug into the 2-liter jug, refill the first at
      the tap whenever it's empty, and pour the second down the drain whenever
      it's full. If both are due at once, the refill comes last.

                      5 L  2 L
          Start         0    0
      1.  Fill the 5    5    0

      """
  })
}

test "a kept riddle may be impossible" with scenarios {
  with_tool(() => {
    write_file("book.txt", "2027-W06 6 from 12 9 7 sealed\n")
    expect week_in("2027 --book book.txt --week 6 --answers") == """
      Week 6 of 2027, from Monday, February 8
      You have unmarked jugs that hold 12, 9 and 7 liters. The 12-liter jug is
      full, and the others are empty. There's no tap, and you mustn't waste a
      drop. Get exactly 6 liters into one jug in as few moves as you can, or show
      that it can't be done.

      It can't be done. Whatever you do, the water can only reach 25 different
      sets of levels, and none of them has 6 liters in a jug. The jugs can measure
      only 1 to 5 and 7 to 12 liters.

      """
  })
}

test "rejecting a week replaces it with one like it, and keeps the rest" with scenarios {
  with_tool(() => {
    week = each(7, 11)  // Week 11 is impossible.
    old_line = list_of_2027.lines()[week - 1]
    name = old_line[..8]
    write_file("book.txt", list_of_2027.replace(name, "rejected"))
    list = run_command("2027 --book book.txt --list").stdout
    new_line = list.lines()[week - 1]
    expect list == list_of_2027.replace(old_line, new_line)

    (before, after) = (line.parse(old_line), line.parse(new_line))
    expect after.setup != before.setup and after.setup.conditions == before.setup.conditions
    expect riddle.pose(after.setup, after.target).is_impossible() == (week == 11)
  })
}
