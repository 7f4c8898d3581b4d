// Draws the jugs side by side. They're all equally wide, so a liter is the same height in each.
import markup
import ./jugs { Setup }
import ./svg

// The shelf's origin is below the middle of the row, on the line where the jugs stand.
pub const max_jug_height = 144
const half_jug_width = 16

// The jugs that hold the `wanted` amount are picked out in gold.
pub fn jugs_with(setup: Setup, levels: [Int], wanted: Int? = none) -> List<Html> {
  var parts = List<Html>()
  for jug, level in levels {
    is_wanted = wanted == level
    color = if is_wanted { svg.gold } else { svg.water }
    parts.push(svg.shifted(center(setup, jug), 0, [
      water(height_of(setup, level), color),
      glass(height_of(setup, setup.sizes[jug])),
      svg.text(0, 21, "{level}", :strong, if level == 0 { svg.faint } else { svg.ink }, :middle),
      svg.text(0, 36, "of {setup.sizes[jug]}", :small, svg.faint, :middle),
    ]))
  }

  parts
}

fn center(setup: Setup, jug: Int) -> Int {
  count = setup.sizes.size
  half_pitch = 100 / count
  (2 * jug + 1 - count) * half_pitch
}

// A liter is a whole number of pixels, so that rounding can't make two equal amounts look unequal.
fn height_of(setup: Setup, liters: Int) -> Int {
  require setup.largest() <= max_jug_height

  liters * (max_jug_height / setup.largest())
}

fn water(height: Int, color: Str) -> Html {
  """
    <rect class="water" x="{-half_jug_width}" y="{-height}" width="{2 * half_jug_width}" height="{height}" fill="{color}"/>
    """
}

// An open vessel, with a lip on its left and a handle on its right.
fn glass(height: Int) -> Html {
  side = half_jug_width
  grip = min(height * 3 / 5, 40)
  """
    <path d="M{-side - 5} {-height - 5} l5 5 V-3 q0 3 3 3 H{side - 3} q3 0 3 -3 V{-height - 3} m0 6 c13 -2 13 {grip} 0 {grip}" fill="none" stroke="{svg.ink}" stroke-width="2.2" stroke-linecap="round" stroke-linejoin="round"/>
    """
}
