// You and your uncle. Each is drawn facing right, with the feet at (0, 0), and he is 100 tall.
import browser
import math { pi }
import ./brush { Brush, Point, ramp }
import ./color { between, hex }
import ./motion { Motion }
import ./places

// He stands closer as he comes to trust you, and at last turns to face you. `flinch` runs from 0 to
// 1, and bows his head.
pub fn paint(brush: Brush, motion: Motion, flinch: F64) {
  gap = between(27.0, 15.0, motion.warmth)
  is_facing_you = motion.warmth > 0.45 and flinch < 0.3

  stand(brush, motion, lag: 0.14, offset: gap)
  if is_facing_you { brush.pen.scale(-1, 1) }
  paint_uncle(brush, stoop: 5.0 * (1.0 - motion.warmth) + 9.0 * flinch)
  brush.pen.restore()

  stand(brush, motion, lag: 0.0, offset: -gap)
  paint_you(brush)
  brush.pen.restore()
}

// Saves the pen, and moves it to someone's feet.
fn stand(brush: Brush, motion: Motion, lag: F64, offset: F64) {
  place = motion.place(lag)
  at = brush.pixels(place)
  size = brush.unit() * places.scale(place)
  brush.pen.save()
  brush.pen.translate(at.x + offset * size, at.y + 2.0 * size)
  brush.pen.scale(size, size)
  brush.oval(0.0, 0.0, 15.0, 3.5, "rgb(0 0 0 / 0.3)")
  brush.pen.translate(0, -20.0 * (motion.hop(lag) * pi).sin())
}

// Clothes dim toward the blue of the night, but less than the land does.
fn dyed(brush: Brush, color: Int) -> Text { hex(color).mix(hex(0x1c2340), 0.35 * brush.dusk).css() }

fn paint_uncle(brush: Brush, stoop: F64) {
  pen = brush.pen
  for x in [-5.0, 5.0] {
    brush.line([(x, -30.0), (x, -2.5), (x + 4.0, -2.0)], 6.5, dyed(brush, 0x1d1b1a))
  }

  pen.fill_style = dyed(brush, 0x6b4a36)
  pen.begin_path()
  pen.move_to(-15, -22)
  pen.bezier_curve_to(-15, -50, -16, -78, stoop - 3.0, -81)
  pen.bezier_curve_to(stoop + 12.0, -80, 12, -52, 14, -22)
  pen.quadratic_curve_to(0, -18, -15, -22)
  pen.fill()

  brush.line([(19.0, -50.0), (24.0, 0.0)], 2.2, dyed(brush, 0xd9c49a))
  brush.line([(stoop * 0.6, -70.0), (3.0, -54.0), (15.0, -49.0)], 7.5, dyed(brush, 0x553929))
  brush.oval(19.0, -49.0, 3.2, 3.2, dyed(brush, 0xe3b08c))

  pen.translate(stoop, -79.0 + 0.5 * (brush.time * 1.4).sin())
  pen.rotate(stoop * 0.035)
  paint_his_head(brush)
}

fn paint_his_head(brush: Brush) {
  skin = dyed(brush, 0xe3b08c)
  brush.oval(-1.5, -9.0, 7.5, 7.5, dyed(brush, 0xd8d6d0))
  brush.oval(2.5, -8.5, 7.0, 8.5, skin)
  brush.oval(10.0, -8.5, 2.6, 2.2, skin)
  brush.oval(5.8, -10.5, 0.9, 0.9, "#2a211c")
  brush.line([(5.5, -5.0), (10.0, -5.2)], 2.6, dyed(brush, 0xe9e7e0))
  brush.oval(0.5, -16.5, 10.0, 4.6, dyed(brush, 0x3c4038))
  brush.line([(4.0, -14.5), (14.5, -13.8)], 2.6, dyed(brush, 0x3c4038))
  brush.line([(-6.0, -1.0), (5.0, 1.0)], 4.5, dyed(brush, 0x41604f))
}

fn paint_you(brush: Brush) {
  for x in [-4.0, 4.0] {
    brush.line([(x, -20.0), (x, -8.0)], 4.0, dyed(brush, 0x2b3550))
    brush.line([(x, -9.0), (x, -2.5), (x + 3.0, -2.0)], 5.2, dyed(brush, 0xb63b2e))
  }

  coat = dyed(brush, 0xf6c531)
  brush.polygon([(-12.5, -17.0), (-7.0, -47.0), (6.0, -47.0), (11.5, -17.0)], coat)
  brush.oval(-3.0, -46.0, 8.5, 4.5, coat)
  brush.oval(-2.0, -54.0, 7.5, 7.5, dyed(brush, 0x4a2c1c))
  brush.oval(2.0, -54.5, 6.3, 6.8, dyed(brush, 0xf0c3a0))
  brush.oval(5.0, -55.5, 0.9, 0.9, "#2a211c")
  brush.oval(-0.5, -61.0, 8.0, 4.8, dyed(brush, 0xc8452f))
  brush.oval(-2.5, -67.5, 3.0, 3.0, dyed(brush, 0xf3ead3))
  brush.line([(-2.0, -42.0), (-8.0, -33.0), (-15.0, -30.0)], 5.0, dyed(brush, 0xdca91f))
  paint_lantern(brush)
}

// It's lit at sunset.
fn paint_lantern(brush: Brush) {
  flame = ramp(brush.dusk, 0.45, 0.8)
  at = Point { x: -18.0 + (brush.time * 2.0).sin(), y: -19.0 }
  brush.glow(at, 110.0, hex(0xffc96b), flame * (0.42 + 0.03 * (brush.time * 7.0).sin()))
  brush.line([(-17.0, -30.0), (at.x, -25.0)], 1.0, "#1d1b1a")
  brush.oval(at.x, at.y, 3.8, 5.0, hex(0x9aa79f).mix(hex(0xfff2c0), flame).css())
  for y in [-24.5, -13.5] {
    brush.line([(at.x - 3.0, y), (at.x + 3.0, y)], 2.0, "#1d1b1a")
  }
}
