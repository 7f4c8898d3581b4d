// A sheet of paper that's filled from the top down, and saved as an SVG picture.
import markup
import unicode/wrapping

pub const width = 960
pub const margin = 40

pub const paper = "#fbf7ee"
pub const ink = "#24323f"
pub const faint = "#6b7680"
pub const water = "#62b6e2"
pub const deep_water = "#17638f"
pub const gold = "#f4b73f"
pub const red = "#c2432e"

pub table Style | size: Int | weight: Int | family: Str {
  title         | 38        | 700         | "Georgia, serif"
  body          | 17        | 400         | "Helvetica, Arial, sans-serif"
  strong        | 17        | 700         | "Helvetica, Arial, sans-serif"
  caption       | 14        | 700         | "Helvetica, Arial, sans-serif"
  panel         | 14        | 400         | "Helvetica, Arial, sans-serif"
  small         | 12        | 400         | "Helvetica, Arial, sans-serif"
}

pub type Anchor = start | middle | end

pub fn text(x: Int, y: Int, words: Str, style: Style, color: Str, anchor: Anchor = :start) -> Html {
  """
    <text x="{x}" y="{y}" font-family="{style.family}" font-size="{style.size}" font-weight="{style.weight}" fill="{color}" text-anchor="{anchor.name}">{words}</text>
    """
}

pub fn shifted(x: Int, y: Int, parts: [Html]) -> Html {
  "<g transform='translate({x} {y})'>{parts}</g>\n"
}

pub type Sheet { title: Text, parts: List<Html> = [], used_height: Int = margin }

pub fn Sheet.new(title: Str) -> Sheet { Sheet { title } }

// Adds a drawing whose origin is at the left margin, just below what's on the sheet.
pub fn Sheet.add(edit self, height: Int, parts: [Html]) {
  @parts.push(shifted(margin, @used_height, parts))
  @used_height += height
}

pub fn Sheet.skip(edit self, height: Int) { @used_height += height }

// SVG can't wrap text or measure it, so this allows for a wide font.
pub fn Sheet.write(edit self, words: Str, style: Style, color: Str = ink) {
  char_width = 0.52 * F64(style.size)
  room = F64(width - 2 * margin)
  for line in wrapping.at_spaces(words, room, word => char_width * F64(word.char_count())) {
    @add(style.size * 3 / 2, [text(0, style.size, line, style, color)])
  }
}

pub fn Sheet.finish(self) -> Text {
  height = @used_height + margin
  picture: Html = """
    <svg xmlns="http://www.w3.org/2000/svg" width="{width}" height="{height}" viewBox="0 0 {width} {height}" role="img">
    <title>{@title}</title>
    <rect width="{width}" height="{height}" fill="{paper}"/>
    {@parts}</svg>

    """
  picture.xml()
}
