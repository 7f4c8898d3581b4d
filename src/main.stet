// jugs YEAR [--seed N] [--week N] [--answers]
import cli
import io
import ./calendar { Week, Year }
import ./printout

// Makes a pouring riddle for every week of a year.
data Options {
  year: Year,
  seed: Int = 0,      // another number gives another calendar
  week: WeekNumber?,  // make only this week's riddle
  answers: Bool,      // print each riddle's answer too
}

type WeekNumber = Int where 1 <= it <= 53

Options is cli.Cli { year as "YEAR" }

type NoSuchWeek { week_count: Int }

// A single week is cut from the whole year, since its riddle depends on those before it.
fn wanted_weeks(options: Options) -> List<Week> {
  weeks = calendar.make(options.year, options.seed)
  number = options.week else return weeks
  if number > weeks.size { fail NoSuchWeek { week_count: weeks.size } }
  [weeks[number - 1]]
}

fn main() -> u8 {
  options = cli.read<Options>("jugs") catch e { return cli.report(e) }
  weeks = wanted_weeks(options) catch e {
    return cli.report(cli.invalid("jugs", "{options.year} has only {e.week_count} weeks"))
  }

  io.with_stdout(add => add(printout.of(weeks, options.answers))) catch e {
    return io.report(1, "jugs: the output is incomplete: {e}")
  }

  0
}
