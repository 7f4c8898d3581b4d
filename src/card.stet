// The picture that poses a week's riddle, and gives nothing away.
import markup
import ./calendar { Week }
import ./shelf
import ./svg { Sheet }
import ./wording

pub fn draw(week: Week) -> Text {
  setup = week.riddle.setup
  var sheet = opening(week, "Riddle")
  row = shelf.jugs_with(setup, setup.start())
  middle = svg.width / 2 - svg.margin
  floor = 2 * (shelf.max_jug_height + 20)
  tap = svg.shifted(8, 22, [shelf.tap()])
  drain = svg.shifted(-14, 22, [shelf.drain()])
  sheet.add(floor + 100, [
    "<g transform='translate({middle} {floor}) scale(2)'>{row}</g>",
    svg.shifted(middle - 330, floor / 2, sign(tap, setup.conditions.has_tap, "Tap", "No tap")),
    svg.shifted(
      middle + 330,
      floor / 2,
      sign(drain, setup.conditions.may_waste, "Drain", "No waste"),
    ),
  ])
  sheet.write(wording.rules, :body, svg.faint)
  sheet.finish()
}

// Starts a sheet with the week, the target and the question.
pub fn opening(week: Week, label: Str) -> Sheet {
  heading = "{label} · {week.heading()}"
  var sheet = Sheet(heading)
  sheet.write(heading, :caption, svg.deep_water)
  sheet.write("Measure {wording.liters(week.riddle.target)}", :title)
  sheet.write(wording.question(week.riddle), :body)
  sheet.skip(16)
  sheet
}

// A round sign, with a red bar across it for what's forbidden.
fn sign(icon: Html, is_allowed: Bool, allowed: Str, forbidden: Str) -> List<Html> {
  (label, color) = if is_allowed { (allowed, svg.deep_water) } else { (forbidden, svg.red) }
  var parts: List<Html> = [
    "<circle r='56' fill='white' stroke='{color}' stroke-width='5'/>",
    "<g transform='scale(1.7)'>{icon}</g>",
    svg.text(0, 84, label, :strong, color, :middle),
  ]
  if not is_allowed {
    parts.push("<path d='M-40 40 L40 -40' stroke='{color}' stroke-width='5'/>")
  }

  parts
}
