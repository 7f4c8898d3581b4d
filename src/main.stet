// jugs YEAR [--seed N] [--book FILE] [--easy-first] [--week N] [--answers | --list] [--out FOLDER]
import cli
import io
import system { unquoted_line }
import ./book { Book, Refusal }
import ./calendar { Week }
import ./printout
import ./saving { WouldReplaceBook, save_pictures }
import ./week_name { WeekName, Year, week_count }

// Makes a pouring riddle for every week of a year.
data Options {
  year: Year,
  seed: Int = 0,      // another number gives another calendar
  book: cli.File?,    // keep this file's weeks, and repeat none of its riddles
  easy_first: Bool,   // put the riddles in order, easiest first; kept weeks stay
  week: WeekNumber?,  // make only this week's riddle
  answers: Bool,      // print each riddle's answer too
  list: Bool,         // print just a line for each week
  out: cli.File?,     // save the pictures in this folder
} where not (list and answers), "--list can't go with --answers"

type WeekNumber = Int where 1 <= it <= 53

Options is cli.Cli {
  year as "YEAR", book as "--book FILE", out as "-o --out FOLDER"
}

fn read_options() -> Options {
  options = cli.read<Options>("jugs", reject_repeats: true)

  // That lets a flag be repeated. No value or operand that it accepts starts with two dashes.
  var seen = Set<Text>()
  for argument in Env.args() {
    word: Text = "{argument}"
    if word.starts_with("--") and seen.has(word) {
      fail cli.invalid("jugs", "{unquoted_line(word)} was given twice")
    }

    seen.add(word)
  }

  options
}

// Bytes that aren't UTF-8 do no harm in a comment, and break the form of any other line.
fn read_book(options: Options) -> Book {
  file = options.book else return Book(options.year)
  book.parse(io.read(file.path()).utf8_lossy(), options.year)
}

// A single week is cut from the whole year, since its riddle depends on the others.
fn wanted_weeks(given: Book, options: Options) -> List<Week> {
  weeks = calendar.make(given, options.seed, options.easy_first)
  number = options.week else return weeks
  [weeks[number - 1]]
}

fn main() -> u8 {
  options = read_options() catch e { return cli.report(e) }
  last_week = week_count(options.year)
  if options.week is some(number) and number > last_week {
    return cli.report(cli.invalid("jugs", "{options.year} has only {last_week} weeks"))
  }

  given = read_book(options) catch e {
    return match e {
      io.Error(error) => io.report(2, "jugs: the book can't be read: {error}")
      Refusal(refusal) => io.report(
        2,
        "jugs: line {refusal.line_number} of the book: {unquoted_line(refusal.reason)}",
      )
    }
  }

  weeks = wanted_weeks(given, options) catch e {
    name = WeekName { year: options.year, number: e.week }.text()
    return io.report(1, "jugs: no new riddle is left for week {e.week} ({name})")
  }

  if options.out is some(folder) {
    save_pictures(weeks, folder.path(), options.book?.path()) catch e {
      return match e {
        io.Error(error) =>
          io.report(1, "jugs: {error}; the pictures are incomplete, so run it again")
        WouldReplaceBook(_) => cli.report(cli.invalid("jugs", "a picture would replace the book"))
      }
    }
  }

  text = if options.list { printout.list(weeks) } else { printout.of(weeks, options.answers) }
  io.with_stdout(add => add(text)) catch e {
    return io.report(1, "jugs: the output is incomplete: {e}")
  }

  0
}
