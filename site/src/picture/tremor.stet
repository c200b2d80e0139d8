// The rings in the water round a tussock that you've felt: one for each degree of its tremor.
import browser
import ../rules/history { Ground }
import ./brush { Brush, Point }
import ./color { Color, hex }

// style.css has the same colors.
pub table color(ground: Ground) -> Color {
  :raw    => hex(0xff7a66)
  :sore   => hex(0xffa94d)
  :tender => hex(0xf3dc72)
  :faint  => hex(0xb4cdf5)
  :firm   => hex(0xa5dc8f)
}

pub fn paint_rings(brush: Brush, at: Point, radius: F64, ground: Ground) {
  claim Brush.ring.calls.size == 5 - (ground.links else 5)

  brush.glow(at, radius * 1.9, color(ground), 0.09 * F64(ground.tremor), squash: 0.42)
  brush.pen.line_width = max(1.2, radius * 0.04)
  for ring in 0..ground.tremor {
    pulse = 0.02 * (brush.time * 3.0 - F64(ring)).sin()
    size = radius * (1.16 + 0.15 * F64(ring) + pulse)
    brush.ring(at, size, size * 0.38, color(ground).css(0.95 - 0.1 * F64(ring)))
  }
}

// The waves that spread as you land. The stronger the tremor, the more there are and the farther
// they go.
pub fn paint_waves(brush: Brush, at: Point, radius: F64, ground: Ground, jolt: F64) {
  if jolt == 0.0 { return }
  brush.pen.line_width = 2.5 * jolt
  for wave in 0..ground.tremor {
    spread = (1.0 - jolt).sqrt() * F64(wave + 1) * 1.7
    size = radius * (1.1 + spread)
    brush.ring(at, size, size * 0.38, color(ground).css(0.7 * jolt))
  }
}
