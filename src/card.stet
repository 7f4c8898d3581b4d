// The picture that poses a week's riddle, and gives nothing away.
import ./calendar { Week }
import ./shelf
import ./svg { Sheet }
import ./wording

pub fn draw(week: Week) -> Text {
  setup = week.riddle.setup
  var sheet = opening(week, "Riddle")
  row = shelf.jugs_with(setup, setup.start())
  middle = svg.width / 2 - svg.margin
  floor = 2 * (shelf.max_jug_height + 20)
  sheet.add(floor + 100, ["<g transform='translate({middle} {floor}) scale(2)'>{row}</g>"])
  sheet.write(wording.rules, :body, svg.faint)
  sheet.finish()
}

// Starts a sheet with the week, the target and the question.
pub fn opening(week: Week, label: Str) -> Sheet {
  heading = "{label} · {week.heading()}"
  var sheet = Sheet(heading)
  sheet.write(heading, :caption, svg.deep_water)
  sheet.write("Measure {wording.liters(week.riddle.target)}", :title)
  sheet.write(wording.question(week.riddle), :body)
  sheet.skip(16)
  sheet
}
