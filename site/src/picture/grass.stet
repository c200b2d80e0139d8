// Grass in the wind, for the tussocks and the banks.
import browser
import ./brush { Brush, Point, scatter }

// `shiver` bends every blade by that share of its height.
pub data Clump { root: Point, spread: F64, height: F64, blades: Int, seed: Int, shiver: F64 = 0.0 }

pub fn paint(brush: Brush, clump: Clump, color: Str) {
  pen = brush.pen
  wind = 0.08 + 0.09 * (brush.time * 1.1 - clump.root.x * 0.006).sin()
  half_width = max(0.55, clump.height * 0.028)
  pen.fill_style = color
  pen.begin_path()
  for blade in 0..clump.blades {
    side = scatter(clump.seed, blade) * 2.0 - 1.0
    height =
      clump.height * (0.45 + 0.55 * scatter(clump.seed + 1, blade)) * (1.0 - 0.3 * side * side)
    x = clump.root.x + side * clump.spread
    y = clump.root.y
      + (scatter(clump.seed + 2, blade) - 0.5) * clump.spread * 0.3 * (1.0 - side * side)
    lean =
      (side * 0.75 + (scatter(clump.seed + 3, blade) - 0.5) * 0.5 + wind + clump.shiver) * height
    pen.move_to(x - half_width, y)
    pen.quadratic_curve_to(x + lean * 0.15, y - height * 0.75, x + lean, y - height)
    pen.quadratic_curve_to(x + lean * 0.15 + half_width, y - height * 0.65, x + half_width, y)
  }

  pen.fill()
}
