// The command: reads the book, makes the year, saves and prints it, and reports any failure.
import cli
import io
import system { unquoted_line }
import ./book { Book, Refusal }
import ./calendar { Week }
import ./options { Options }
import ./printout
import ./saving { WouldReplaceBook, save_pictures }
import ./week_name { WeekName }

// Bytes that aren't UTF-8 do no harm in a comment, and break the form of any other line.
fn read_book(options: Options) -> Book {
  file = options.book else return Book(options.year)
  book.parse(io.read(file.path()).utf8_lossy(), options.year)
}

// A single week is cut from the whole year, since its riddle depends on the others.
fn wanted_weeks(given: Book, options: Options) -> List<Week> {
  weeks = calendar.make(given, options.seed, options.easy_first)
  number = options.week else return weeks
  [weeks[number - 1]]
}

fn main() -> u8 {
  options = Options.read() catch e { return cli.report(e) }
  given = read_book(options) catch e {
    return match e {
      io.Error(error) => io.report(2, "jugs: the book can't be read: {error}")
      Refusal(refusal) => io.report(
        2,
        "jugs: line {refusal.line_number} of the book: {unquoted_line(refusal.reason)}",
      )
    }
  }

  weeks = wanted_weeks(given, options) catch e {
    name = WeekName { year: options.year, number: e.week }.text()
    return io.report(1, "jugs: no new riddle is left for week {e.week} ({name})")
  }

  if options.out is some(folder) {
    save_pictures(weeks, folder.path(), options.book?.path()) catch e {
      return match e {
        io.Error(error) =>
          io.report(1, "jugs: {error}; the pictures are incomplete, so run it again")
        WouldReplaceBook(_) => cli.report(cli.invalid("jugs", "a picture would replace the book"))
      }
    }
  }

  text = if options.list { printout.list(weeks) } else { printout.of(weeks, options.answers) }
  io.with_stdout(add => add(text)) catch e {
    return io.report(1, "jugs: the output is incomplete: {e}")
  }

  0
}
