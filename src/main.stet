// jugs YEAR [--seed N] [--week N] [--answers | --list] [--out FOLDER]
import cli
import io
import ./book { Book }
import ./calendar { Week }
import ./card
import ./key
import ./printout
import ./week_name { Year }

// Makes a pouring riddle for every week of a year.
data Options {
  year: Year,
  seed: Int = 0,      // another number gives another calendar
  week: WeekNumber?,  // make only this week's riddle
  answers: Bool,      // print each riddle's answer too
  list: Bool,         // print just a line for each week
  out: cli.File?,     // save the pictures in this folder
} where not (list and answers), "--list can't go with --answers"

type WeekNumber = Int where 1 <= it <= 53

Options is cli.Cli { year as "YEAR", out as "-o --out FOLDER" }

type NoSuchWeek { week_count: Int }

// A single week is cut from the whole year, since its riddle depends on those before it.
fn wanted_weeks(options: Options) -> List<Week> {
  weeks = calendar.make(Book(options.year), options.seed) catch _ {
    panic("without a book, there are more sets of jugs than weeks")
  }

  number = options.week else return weeks
  if number > weeks.size { fail NoSuchWeek { week_count: weeks.size } }
  [weeks[number - 1]]
}

fn save_pictures(weeks: [Week], folder: Path) {
  io.make_folders(folder)
  for week in weeks {
    name = week.name().text()

    // The same command makes them again, so they aren't worth waiting for the disk.
    io.save("{folder}/{name}-riddle.svg", card.draw(week), durable: false)
    io.save("{folder}/{name}-key.svg", key.draw(week), durable: false)
  }
}

fn main() -> u8 {
  options = cli.read<Options>("jugs") catch e { return cli.report(e) }
  weeks = wanted_weeks(options) catch e {
    return cli.report(cli.invalid("jugs", "{options.year} has only {e.week_count} weeks"))
  }

  if options.out is some(folder) {
    save_pictures(weeks, folder.path()) catch e { return io.report(1, "jugs: {e}") }
  }

  text = if options.list { printout.list(weeks) } else { printout.of(weeks, options.answers) }
  io.with_stdout(add => add(text)) catch e {
    return io.report(1, "jugs: the output is incomplete: {e}")
  }

  0
}
