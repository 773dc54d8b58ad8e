// The color of the inside of a kiln, from black through cherry red to nearly white.

pub data Color { red: Int, green: Int, blue: Int }

const scale: [(Int, Color)] = [
  (20, Color { red: 68, green: 58, blue: 52 }),
  (480, Color { red: 62, green: 34, blue: 27 }),
  (650, Color { red: 112, green: 22, blue: 9 }),
  (800, Color { red: 178, green: 42, blue: 8 }),
  (950, Color { red: 226, green: 84, blue: 12 }),
  (1100, Color { red: 249, green: 136, blue: 28 }),
  (1220, Color { red: 255, green: 184, blue: 66 }),
  (1340, Color { red: 255, green: 238, blue: 176 }),
]

pub fn color_at(celsius: Int) -> Color {
  next = scale.find_where(((degrees, _)) => celsius < degrees) else return scale[scale.size - 1].1
  if next == 0 { return scale[0].1 }
  ((from, low), (to, high)) = (scale[next - 1], scale[next])
  (part, whole) = (celsius - from, to - from)
  Color {
    red: low.red + (high.red - low.red) * part / whole,
    green: low.green + (high.green - low.green) * part / whole,
    blue: low.blue + (high.blue - low.blue) * part / whole,
  }
}

// How far the glow has drowned out a thing's own color, from 0 to 1.
pub fn strength(celsius: Int) -> F64 { (F64(celsius - 400) / 450.0).clamp(0.0, 1.0) }

expect color_at(875) == Color { red: 202, green: 63, blue: 10 }
expect color_at(0) == color_at(20) and color_at(2000) == color_at(1340)
