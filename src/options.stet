// jugs YEAR [--seed N] [--book FILE] [--easy-first] [--week N] [--answers | --list] [--out FOLDER]
import cli
import system { unquoted_line }
import ./week_name { Year, week_count }

// Makes a pouring riddle for every week of a year.
pub data Options {
  year: Year,
  seed: Int = 0,      // another number gives another calendar
  book: cli.File?,    // keep this file's weeks, and repeat none of its riddles
  easy_first: Bool,   // put the riddles in order, easiest first; kept weeks stay
  week: WeekNumber?,  // make only this week's riddle
  answers: Bool,      // print each riddle's answer too
  list: Bool,         // print just a line for each week
  out: cli.File?,     // save the pictures in this folder
} where not (list and answers), "--list can't go with --answers"

pub type WeekNumber = Int where 1 <= it <= 53

Options is cli.Cli {
  year as "YEAR", book as "--book FILE", out as "-o --out FOLDER"
}

// Reads the command line, and fails if it's wrong.
pub fn Options.read() -> Options {
  options = cli.read<Options>("jugs", reject_repeats: true)
  reject_repeated_flags()
  last_week = week_count(options.year)
  if options.week is some(number) and number > last_week {
    fail cli.invalid("jugs", "{options.year} has only {last_week} weeks")
  }

  options
}

// `reject_repeats` covers only the options that take a value, and not flags such as --list. Once
// `cli.read` has accepted the command line, any word that starts with two dashes is an option.
fn reject_repeated_flags() {
  var seen = Set<Text>()
  for argument in Env.args() {
    word: Text = "{argument}"
    if word.starts_with("--") and seen.has(word) {
      fail cli.invalid("jugs", "{unquoted_line(word)} was given twice")
    }

    seen.add(word)
  }
}
