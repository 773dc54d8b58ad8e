// The color of the inside of a kiln, from black through cherry red to nearly white.
import colors { Color }

const scale: [(Int, Color)] = [
  (20, colors.rgb(68, 58, 52)),
  (480, colors.rgb(62, 34, 27)),
  (650, colors.rgb(112, 22, 9)),
  (800, colors.rgb(178, 42, 8)),
  (950, colors.rgb(226, 84, 12)),
  (1100, colors.rgb(249, 136, 28)),
  (1220, colors.rgb(255, 184, 66)),
  (1340, colors.rgb(255, 238, 176)),
]

pub fn color_at(celsius: Int) -> Color {
  next = scale.find_where(((degrees, _)) => celsius < degrees) else return scale[scale.size - 1].1
  if next == 0 { return scale[0].1 }
  ((from, low), (to, high)) = (scale[next - 1], scale[next])
  (part, whole) = (celsius - from, to - from)
  colors.rgb(
    between(low.red(), high.red(), part, whole),
    between(low.green(), high.green(), part, whole),
    between(low.blue(), high.blue(), part, whole),
  )
}

fn between(low: Int, high: Int, part: Int, whole: Int) -> u8 {
  u8(low + (high - low) * part / whole)
}

// How far the glow has drowned out a thing's own color, from 0 to 1.
pub fn strength(celsius: Int) -> F64 { (F64(celsius - 400) / 450.0).clamp(0.0, 1.0) }

expect color_at(875) == colors.rgb(202, 63, 10)
expect color_at(0) == color_at(20) and color_at(2000) == color_at(1340)
