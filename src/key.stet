// The picture that answers a week's riddle.
import markup
import ./calendar { Week }
import ./card
import ./riddle { Reach, Riddle, Solution }
import ./shelf
import ./svg { Sheet }
import ./wording

const panels_in_a_row = 4
const gap = 8
const panel_width = (svg.width - 2 * svg.margin + gap) / panels_in_a_row - gap

pub fn draw(week: Week) -> Text {
  riddle = week.riddle
  var sheet = card.opening(week, "Key")
  sheet.write(wording.verdict(riddle), :strong)
  sheet.skip(gap)
  match riddle.answer {
    :solved(solution) => {
      add_strip(edit sheet, riddle, solution)
      if solution.obvious is some(obvious) {
        add_race(edit sheet, solution.moves.size, obvious.move_count)
      }

      sheet.write(wording.explanation(riddle), :body)
    }
    :impossible(reach) => {
      sheet.write(wording.explanation(riddle), :body)
      add_number_line(edit sheet, riddle, reach)
      add_gallery(edit sheet, riddle, reach)
    }
  }

  sheet.finish()
}

// A panel for the start, and one for the levels after each move.
fn add_strip(edit sheet: Sheet, riddle: Riddle, solution: Solution) {
  setup = riddle.setup
  var panels = List<Panel>()
  for count, levels in setup.replay(solution.moves) {
    var panel = Panel { caption: "Start", scene: shelf.jugs_with(setup, levels, riddle.target) }
    if count > 0 {
      move = solution.moves[count - 1]
      panel.caption = "{count}. {wording.instruction(setup, move)}"
      panel.scene.push(shelf.flow(setup, move))
    }

    panels.push(panel)
  }

  add_panels(edit sheet, panels, shelf.max_jug_height + shelf.headroom)
}

// Two rows of blocks, one for each move, which show how much the answer saves.
fn add_race(edit sheet: Sheet, answer_moves: Int, routine_moves: Int) {
  track_start = 130
  track_length = svg.width - 2 * svg.margin - track_start - 80
  pitch = min(F64(track_length) / F64(routine_moves), 24.0)
  runners = [("This answer", answer_moves, svg.gold), ("Obvious routine", routine_moves, svg.faint)]

  sheet.skip(gap)
  for (name, move_count, color) in runners {
    length = pitch * F64(move_count)
    blocks: Html = """
      <path d="M{track_start} 10 h{length.to_fixed(2)}" stroke="{color}" stroke-width="16" stroke-dasharray="{(pitch * 0.85).to_fixed(3)} {(pitch * 0.15).to_fixed(3)}"/>
      """
    end = track_start + length.to_int_clamped(0, track_length)
    sheet.add(24, [
      svg.text(0, 15, name, :caption, svg.ink),
      blocks,
      svg.text(end + 6, 15, wording.moves(move_count), :caption, svg.ink),
    ])
  }

  sheet.skip(gap)
}

// Every amount that fits in the largest jug: blue if it can be measured, and crossed out if not.
fn add_number_line(edit sheet: Sheet, riddle: Riddle, reach: Reach) {
  largest = riddle.setup.largest()
  pitch = (svg.width - 2 * svg.margin) / largest
  var marks = List<Html>()
  for amount in 1..=largest {
    mark = if reach.by_amount[amount] is not none {
      reached_mark(amount)
    } else {
      missed_mark(amount, if amount == riddle.target { svg.red } else { svg.faint })
    }

    marks.push(svg.shifted(amount * pitch - pitch / 2, 32, mark))
  }

  marks.push(svg.text(riddle.target * pitch - pitch / 2, 66, "target", :caption, svg.red, :middle))
  sheet.add(84, marks)
}

fn reached_mark(amount: Int) -> List<Html> {
  [
    "<circle class='reached' r='16' fill='{svg.water}'/>",
    svg.text(0, 5, "{amount}", :caption, svg.ink, :middle),
  ]
}

fn missed_mark(amount: Int, color: Str) -> List<Html> {
  [
    "<circle class='missed' r='15' fill='white' stroke='{color}' stroke-width='2'/>",
    "<path d='M-11 11 L11 -11' stroke='{color}' stroke-width='2' opacity='0.5'/>",
    svg.text(0, 5, "{amount}", :caption, color, :middle),
  ]
}

// A panel for each amount that can be measured, with the levels that get there soonest.
fn add_gallery(edit sheet: Sheet, riddle: Riddle, reach: Reach) {
  var panels = List<Panel>()
  for amount in reach.amounts() {
    moves = reach.by_amount[amount] else panic("this amount can be measured")
    levels = riddle.setup.replay(moves)[moves.size]
    how_soon = if moves.is_empty() { "at the start" } else { "in {wording.moves(moves.size)}" }
    panels.push(Panel {
      caption: "{wording.liters(amount)} {how_soon}",
      scene: shelf.jugs_with(riddle.setup, levels, amount),
    })
  }

  add_panels(edit sheet, panels, shelf.max_jug_height + gap)
}

// A row of jugs in a frame, under a caption.
type Panel { caption: Text, scene: List<Html> }

fn add_panels(edit sheet: Sheet, panels: [Panel], scene_height: Int) {
  floor = 36 + scene_height
  height = floor + 48
  frame: Html = """
    <rect width="{panel_width}" height="{height}" rx="10" fill="white" stroke="#e2dccb"/>
    """
  for row in panels.chunks(panels_in_a_row) {
    var parts = List<Html>()
    for column, panel in row {
      parts.push(svg.shifted(column * (panel_width + gap), 0, [
        frame,
        svg.text(12, 24, panel.caption, :panel, svg.ink),
        svg.shifted(panel_width / 2, floor, panel.scene),
      ]))
    }

    sheet.add(height + gap, parts)
  }
}
