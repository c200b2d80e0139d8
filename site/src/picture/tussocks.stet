// A tussock: a mound of peat with a head of grass.
import browser
import ./brush { Brush, Point, scatter }
import ./color { Tone, hex }
import ./grass { Clump }

// `at` and `radius` are in pixels. Bog cotton flowers on ground that you've found to be firm.
pub data Tussock { at: Point, radius: F64, seed: Int, shiver: F64, is_in_flower: Bool }

pub fn paint(brush: Brush, tussock: Tussock) {
  Tussock { at, radius, seed, shiver, .. } = tussock
  brush.oval(at.x, at.y + radius * 0.26, radius * 1.08, radius * 0.3, brush.tone(:deeps, 0.5))
  paint_mound(brush, Point { ..at, y: at.y + radius * 0.11 }, radius, seed, brush.tone(:peat))
  paint_mound(brush, at, radius * 0.97, seed, brush.tone(:moss))

  for layer, tone in [Tone.moss, Tone.grass, Tone.straw] {
    clump = Clump {
      root: Point { ..at, y: at.y - radius * (0.1 - 0.05 * F64(layer)) },
      spread: radius * (0.85 - 0.08 * F64(layer)),
      height: radius * (0.72 - 0.14 * F64(layer)) * (0.8 + 0.35 * scatter(seed, 81)),
      blades: 30 - 6 * layer,
      seed: seed * 16 + layer * 4,
      shiver,
    }

    grass.paint(brush, clump, brush.tone(tone))
  }

  if seed % 3 == 1 { paint_heather(brush, tussock) }
  if tussock.is_in_flower { paint_cotton(brush, tussock) }
}

fn paint_mound(brush: Brush, at: Point, radius: F64, seed: Int, color: Str) {
  brush.oval(at.x, at.y, radius * 0.8, radius * 0.27, color)
  for lump, side in [-1.0, 1.0] {
    size = radius * (0.36 + 0.14 * scatter(seed, lump))
    y = at.y + radius * 0.1 * scatter(seed, lump + 2)
    brush.oval(at.x + side * (radius - size), y, size, size * 0.4, color)
  }
}

fn paint_heather(brush: Brush, tussock: Tussock) {
  Tussock { at, radius, seed, .. } = tussock
  color = hex(0xb06a9e).mix(hex(0x4b3d66), brush.dusk).css()
  side = if seed % 2 == 0 { 0.6 } else { -0.6 }
  for bell in 0..14 {
    x = at.x + radius * (side + 0.5 * (scatter(seed + 90, bell) - 0.5))
    y = at.y - radius * 0.24 * scatter(seed + 91, bell)
    brush.oval(x, y, radius * 0.035, radius * 0.045, color)
  }
}

fn paint_cotton(brush: Brush, tussock: Tussock) {
  Tussock { at, radius, seed, .. } = tussock
  for stalk in 0..7 {
    root = at.x + radius * (F64(stalk) - 3.0) * 0.25
    x = root + radius * 0.06 * (1.0 + (brush.time * 1.3 + F64(stalk)).sin())
    y = at.y - radius * (0.35 + 0.35 * scatter(seed + 95, stalk))
    brush.line([(root, at.y), (x, y)], 0.8, brush.tone(:straw))
    brush.oval(x, y, radius * 0.07, radius * 0.055, "#fbf7ec")
  }
}
