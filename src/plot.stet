// Draws a curve in a terminal. Each Braille character holds two dots across and four down.

const columns = 64
const rows = 10

// Unicode's bit for each dot of a character, by its row and column.
const dot_bits: [[u32; 2]; 4] = [[0x01, 0x08], [0x02, 0x10], [0x04, 0x20], [0x40, 0x80]]
const blank_braille: u32 = 0x2800

data Axis { low: F64, high: F64, dots: Int }

fn axis_for(values: [F64], dots: Int) -> Axis {
  var axis = Axis { low: values[0], high: values[0], dots }
  for value in values {
    axis.low = min(axis.low, value)
    axis.high = max(axis.high, value)
  }

  axis
}

fn Axis.dot(self, value: F64) -> Int {
  share = if @high > @low { (value - @low) / (@high - @low) } else { 0.0 }
  (share * F64(@dots - 1)).round().to_int_clamped(0, @dots - 1)
}

// Joins the points, which are energies in eV with their values.
pub fn draw(points: [(F64, F64)]) -> Text {
  require not points.is_empty()

  across = axis_for(points.map(point => point.0), 2 * columns)
  up = axis_for(points.map(point => point.1), 4 * rows)
  dots = points.map(((energy, value)) => (across.dot(energy), up.dots - 1 - up.dot(value)))

  var cells = List.filled(rows, List.filled(columns, u32(0)))
  for at, (to_x, to_y) in dots {
    (from_x, from_y) = dots[max(at - 1, 0)]
    length = max(1, max((to_x - from_x).abs(), (to_y - from_y).abs()))
    for step in 0..=length {
      x = from_x + (to_x - from_x) * step / length
      y = from_y + (to_y - from_y) * step / length
      cells[y / 4][x / 2] |= dot_bits[y % 4][x % 2]
    }
  }

  var text = ""
  for at, row in cells {
    label = if at == 0 {
      value_label(up.high)
    } else if at == rows - 1 {
      value_label(up.low)
    } else {
      ""
    }

    text.add("{label.pad_start(7)} │{draw_row(row)}\n")
  }

  left = across.low.to_fixed(0)
  right = "{across.high.to_fixed(0)} eV"
  "{text}        └{"─".repeat(columns)}\n         {left.pad_end(columns / 2)}{right.pad_start(columns / 2)}\n"
}

fn value_label(value: F64) -> Text { value.to_fixed(2).replace("-0.00", "0.00") }

fn draw_row(cells: [u32]) -> Text {
  var text = ""
  for bits in cells {
    text.push_char(
      if bits == 0 { ' ' } else { Char.of(blank_braille + bits) else panic("it's Braille") }
    )
  }

  text.trim_end()
}
