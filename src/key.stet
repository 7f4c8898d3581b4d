// The picture that answers a week's riddle.
import markup
import ./calendar { Week }
import ./card
import ./riddle { Riddle, Solution }
import ./shelf
import ./svg { Sheet }
import ./wording

const panels_in_a_row = 4
const gap = 8
const panel_width = (svg.width - 2 * svg.margin + gap) / panels_in_a_row - gap

pub fn draw(week: Week) -> Text {
  riddle = week.riddle
  var sheet = card.opening(week, "Key")
  sheet.write(wording.verdict(riddle), :strong)
  sheet.skip(gap)
  if riddle.answer is :solved(solution) {
    add_strip(edit sheet, riddle, solution)
    add_race(edit sheet, solution)
  }

  sheet.write(wording.explanation(riddle), :body)
  sheet.finish()
}

// A panel for the start, and one for the levels after each move.
fn add_strip(edit sheet: Sheet, riddle: Riddle, solution: Solution) {
  setup = riddle.setup
  var panels = List<Panel>()
  for count, levels in setup.replay(solution.moves) {
    var panel = Panel { caption: "Start", scene: shelf.jugs_with(setup, levels, riddle.target) }
    if count > 0 {
      move = solution.moves[count - 1]
      panel.caption = "{count}. {wording.instruction(setup, move)}"
      panel.scene.push(shelf.flow(setup, move))
    }

    panels.push(panel)
  }

  add_panels(edit sheet, panels, shelf.max_jug_height + shelf.headroom)
}

// Two rows of blocks, one for each move, which show how much the answer saves.
fn add_race(edit sheet: Sheet, solution: Solution) {
  track_start = 130
  track_length = svg.width - 2 * svg.margin - track_start - 80
  pitch = min(F64(track_length) / F64(solution.obvious.move_count), 24.0)
  runners = [
    ("This answer", solution.moves.size, svg.gold),
    ("Obvious routine", solution.obvious.move_count, svg.faint),
  ]

  sheet.skip(gap)
  for (name, move_count, color) in runners {
    length = pitch * F64(move_count)
    blocks: Html = """
      <path d="M{track_start} 10 h{length.to_fixed(2)}" stroke="{color}" stroke-width="16" stroke-dasharray="{(pitch * 0.85).to_fixed(3)} {(pitch * 0.15).to_fixed(3)}"/>
      """
    end = track_start + length.to_int_clamped(0, track_length)
    sheet.add(24, [
      svg.text(0, 15, name, :caption, svg.ink),
      blocks,
      svg.text(end + 6, 15, "{move_count} moves", :caption, svg.ink),
    ])
  }

  sheet.skip(gap)
}

// A row of jugs in a frame, under a caption.
type Panel { caption: Text, scene: List<Html> }

fn add_panels(edit sheet: Sheet, panels: [Panel], scene_height: Int) {
  floor = 36 + scene_height
  height = floor + 48
  frame: Html = """
    <rect width="{panel_width}" height="{height}" rx="10" fill="white" stroke="#e2dccb"/>
    """
  for row in panels.chunks(panels_in_a_row) {
    var parts = List<Html>()
    for column, panel in row {
      parts.push(svg.shifted(column * (panel_width + gap), 0, [
        frame,
        svg.text(12, 24, panel.caption, :caption, svg.ink),
        svg.shifted(panel_width / 2, floor, panel.scene),
      ]))
    }

    sheet.add(height + gap, parts)
  }
}
