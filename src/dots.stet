// Draws lines in braille characters, each of which is two dots wide and four high.
import extra/tui { Frame, Style }

pub const dots_across = 2
pub const dots_down = 4

const blank_braille = 0x2800
const dot_bits: [[u8; 2]; 4] = [[0x01, 0x08], [0x02, 0x10], [0x04, 0x20], [0x40, 0x80]]

// Counted in dots, from the top left corner of the frame.
pub data Dot { x: Size, y: Size }

// A character has one style, which is that of the last line to cross it.
type Mark { bits: u8, style: Style }

pub type Dots { marks: Map<(Int, Int), Mark> }

pub fn Dots.new() -> Dots { Dots { marks: Map() } }

// Joins each dot to the next. A path of one dot is that dot.
pub fn Dots.add_path(edit self, path: [Dot], style: Style) {
  for index, to in path {
    from = path[max(index - 1, 0)]
    steps = max((to.x - from.x).abs(), (to.y - from.y).abs())
    @add(to, style)
    for step in 0..steps {
      @add(
        Dot { x: between(from.x, to.x, step, steps), y: between(from.y, to.y, step, steps) },
        style,
      )
    }
  }
}

fn between(from: Size, to: Size, step: Size, steps: Size) -> Size {
  (from * (steps - step) + to * step + steps / 2) / steps
}

fn Dots.add(edit self, dot: Dot, style: Style) {
  place = (dot.x / dots_across, dot.y / dots_down)
  edit mark = @marks.get_or_insert(place, Mark { bits: 0, style })
  mark = Mark { bits: mark.bits | dot_bits[dot.y % dots_down][dot.x % dots_across], style }
}

// Leaves the characters that no line crosses as they are.
pub fn Dots.paint(self, edit frame: Frame) {
  for (column, row), mark in @marks {
    braille = Char.of(blank_braille + u32(mark.bits)) else panic("braille has all 256 patterns")
    frame.put(column, row, "{braille}", mark.style)
  }
}

test "a path is drawn through every dot between its ends" {
  var dots = Dots.new(), frame = Frame.new((4, 1))
  dots.add_path([Dot { x: 0, y: 0 }, Dot { x: 3, y: 3 }, Dot { x: 5, y: 3 }], Style {})
  dots.add_path([Dot { x: 7, y: 0 }], Style {})
  dots.paint(edit frame)
  expect frame.text().trim() == "⠑⢄⣀⠈"
}
