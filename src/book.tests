import ./samples

fn book_of(rows: [Str], year: Year = 2027) -> Book { parse(rows.join("\n") + "\n", year) }

test "a book keeps its year's weeks, and remembers every line" {
  book = book_of([
    "2027-W10 4 from 3 8 5 sealed",
    "rejected 1 from 9 4 drain",
    "2026-W11 2 from 7 5 tap",
  ])
  expect book.kept(10) == samples.posed([8, 5, 3], :sealed, 4) and book.kept(11) is none
  expect book.riddles.map(found => found.target) == [4, 1, 2]
}

test "blank lines and comments are ignored, but counted" {
  ignored = "\u{feff}# A comment\r\n\r\n \t\n  #2027-W10 4 from 8 5 3 sealed\n"
  expect parse("", 2027).riddles.is_empty() and parse(ignored, 2027).riddles.is_empty()
  expect parse("{ignored}rejected 4 from 5 3 tap\r\n", 2027).riddles.size == 1
  expect parse("{ignored}rejected 4 from 5 5 tap\nnonsense", 2027) fails Refusal {
    line_number: 5,
    reason: "two jugs are the same size",
  }
}

test "a week of any year may have the same riddle twice, but not two" {
  year: Year = each(2027, 2028)
  first = "2027-W10 4 from 8 5 3 sealed"
  expect book_of([first, "2027-W10 4 from 5 3 8 sealed"], year).riddles.size == 1
  other = each(
    "2027-W10 1 from 8 5 3 sealed",
    "2027-W10 4 from 8 5 3 drain",
    "2027-W10 8 from 16 10 6 sealed",
  )
  expect book_of([first, other], year) fails Refusal {
    line_number: 2,
    reason: "2027-W10 already has a different riddle",
  }
}

test "only two weeks of the year being made can't repeat each other" {
  (first, second, what) = each(
    ("4 from 8 5 3 sealed", "4 from 8 5 3 sealed", "these jugs"),
    ("6 from 12 9 6 sealed", "1 from 4 6 8 tap", "these jugs"),
    ("22 from 24 14 3 tap", "22 from 23 14 3 tap", "this answer"),
    ("7 from 14 5 3 tap+drain", "14 from 21 10 6 tap", "this answer"),
    ("5 from 5 2 tap", "7 from 7 3 tap+drain", "this answer"),
  )
  rows = ["2027-W37 {first}", "2027-W05 {second}"]
  expect book_of([rows[0], rows[1]]) fails Refusal { line_number: 2, reason }
    and reason == "2027-W37 already has {what}, scaled or not"

  expect book_of([rows[0], rows[1]], 2028).riddles.size == 2
  for elsewhere in ["rejected", "2026-W05"] {
    expect book_of([rows[0], "{elsewhere} {second}"]).kept(37) is not none
    expect book_of(["{elsewhere} {first}", rows[1]]).kept(5) is not none
  }
}

test "impossible riddles have no answer to repeat" {
  book = book_of(["2027-W01 1 from 6 4 tap", "2027-W02 1 from 10 4 tap"])
  expect book.riddles.count(found => found.is_impossible()) == 2
}

const unended = "it may be cut off; if it's whole, end it with a newline"

test "wherever a book is cut, it's refused or can be added to without loss" {
  whole = "# 2027\n2027-W10 4 from 5 3 tap+drain\n\n \t\n rejected 1 from 9 4 drain\n  # 2028\n"
  added = "2028-W01 4 from 8 5 3 sealed\n"
  text = whole[..each(0..=whole.size)]
  parts = text.split('\n').list()
  if not parts[parts.size - 1].is_blank() {
    expect parse(text, 2028) fails Refusal { line_number, reason }
      and line_number == parts.size
      and reason == unended
    return
  }

  riddles = parse(text, 2028).riddles
  expect riddles == parse(whole, 2028).riddles[..text.count("from")]
  expect parse(text + added, 2028).riddles == riddles + parse(added, 2028).riddles
}

test "an earlier line's fault is named before a missing ending" {
  expect parse("rejected 4 from 5 5 tap\n# The end", 2027) fails Refusal {
    line_number: 1,
    reason: "two jugs are the same size",
  }
}

table Row | text: Str {
  blank   | " "
  comment | "# A comment"
  given   | "rejected 4 from 5 3 tap"
}

table Ending | text: Str {
  lf         | "\n"
  cr_lf      | "\r\n"
  cr         | "\r"
}

test "every line counts once, however each one ends" (rows: List<(Row, Ending)>) {
  text = rows.map(((row, ending)) => "{row.text}{ending.text}").join("")
  expect parse(text, 2027).riddles.size == rows.count(((row, _)) => row is :given)
  last = each("nonsense\n", "nonsense\r", "# Cut off")
  expect parse(text + last, 2027) fails Refusal { line_number, .. } and line_number == rows.size + 1
}

test "an empty line counts too, unless it would part a CR from its LF" {
  (endings, count) = each(("\r\r", 2), ("\n\r", 2), ("\r\n", 1), ("\r\r\n\n", 3), ("\r\n\r\n", 2))
  expect parse("{endings}nonsense\n", 2027) fails Refusal { line_number, .. }
    and line_number == count + 1
}
