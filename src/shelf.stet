// Draws the jugs side by side. They're all equally wide, so a liter is the same height in each.
import markup
import ./jugs { Move, Setup }
import ./svg

// The shelf's origin is below the middle of the row, on the line where the jugs stand.
pub const max_jug_height = 144
const row_width = 200

// The jugs that hold the `wanted` amount are picked out in gold.
pub fn jugs_with(setup: Setup, levels: [Int], wanted: Int? = none) -> List<Html> {
  var parts = List<Html>()
  for jug, level in levels {
    is_wanted = wanted == level
    color = if is_wanted { svg.gold } else { svg.water }
    parts.push(svg.shifted(center(setup, jug), 0, [
      water(half_width(setup), height_of(setup, level), color),
      glass(half_width(setup), height_of(setup, setup.sizes[jug])),
      svg.text(0, 21, "{level}", :strong, if level == 0 { svg.faint } else { svg.ink }, :middle),
      svg.text(0, 36, "of {setup.sizes[jug]}", :small, svg.faint, :middle),
    ]))
  }

  parts
}

// How far the picture of a move can rise above the tallest jug.
pub const headroom = 44

// Draws where the water went: from the tap, down the drain, or from one jug to another.
pub fn flow(setup: Setup, move: Move) -> Html {
  match move {
    :fill(jug) => svg.shifted(center(setup, jug), rim(setup, jug), [tap()])
    :empty(jug) => svg.shifted(center(setup, jug), rim(setup, jug), [drain()])
    :pour(from, to) => arch(setup, from, to)
  }
}

// The arrow goes straight up until it's clear of every jug that it has to pass.
fn arch(setup: Setup, from: Int, to: Int) -> Html {
  var top = 0
  for jug in min(from, to)..=max(from, to) { top = min(top, rim(setup, jug) - 14) }
  start = center(setup, from)
  end = center(setup, to)
  bend = if start < end { 18 } else { -18 }
  """
    <path d="M{start} {rim(setup, from) - 4} V{top} q0 -18 {bend} -18 H{end - bend} q{bend} 0 {bend} 18 V{rim(setup, to) - 10}" fill="none" stroke="{svg.deep_water}" stroke-width="2.5" stroke-linecap="round"/>
    {arrow_head(end, rim(setup, to) - 2)}
    """
}

// It points down, with its tip at x and y.
fn arrow_head(x: Int, y: Int) -> Html {
  "<path d='M{x} {y} l-6 -10 h12 z' fill='{svg.deep_water}'/>"
}

// A running tap, just above the origin.
pub fn tap() -> Html {
  """
    <path d="M-22 -33 H-7 q7 0 7 7" fill="none" stroke="{svg.faint}" stroke-width="7"/>
    <path d="M-12 -35 v-7 m-5 0 h10" fill="none" stroke="{svg.faint}" stroke-width="3" stroke-linecap="round"/>
    <path d="M0 -23 V-10" stroke="{svg.deep_water}" stroke-width="2.5"/>
    {arrow_head(0, -2)}
    """
}

// Water that leaves the origin for a drain on its right.
pub fn drain() -> Html {
  """
    <path d="M-2 -4 V-28 a12 12 0 0 1 24 0" fill="none" stroke="{svg.deep_water}" stroke-width="2.5" stroke-linecap="round"/>
    <ellipse cx="22" cy="-12" rx="11" ry="4" fill="{svg.faint}"/>
    <path d="M17 -14 v4 m5 -5 v6 m5 -5 v4" stroke="{svg.paper}" stroke-width="1.5"/>
    {arrow_head(22, -18)}
    """
}

fn rim(setup: Setup, jug: Int) -> Int { -height_of(setup, setup.sizes[jug]) }

fn center(setup: Setup, jug: Int) -> Int { (2 * jug + 1 - setup.sizes.size) * half_pitch(setup) }

fn half_pitch(setup: Setup) -> Int { row_width / 2 / setup.sizes.size }

// This leaves room between the jugs for a handle and a lip.
fn half_width(setup: Setup) -> Int { half_pitch(setup) - 10 }

// A liter is a whole number of pixels, so that rounding can't make two equal amounts look unequal.
fn height_of(setup: Setup, liters: Int) -> Int {
  require setup.largest() <= max_jug_height

  liters * (max_jug_height / setup.largest())
}

fn water(side: Int, height: Int, color: Str) -> Html {
  """
    <rect class="water" x="{-side}" y="{-height}" width="{2 * side}" height="{height}" fill="{color}"/>
    """
}

// An open vessel, with a lip on its left and a handle on its right.
fn glass(side: Int, height: Int) -> Html {
  grip = min(height * 3 / 5, 40)
  """
    <path d="M{-side - 5} {-height - 5} l5 5 V-3 q0 3 3 3 H{side - 3} q3 0 3 -3 V{-height - 3} m0 6 c13 -2 13 {grip} 0 {grip}" fill="none" stroke="{svg.ink}" stroke-width="2.2" stroke-linecap="round" stroke-linejoin="round"/>
    """
}
