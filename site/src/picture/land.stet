// The water, its two banks, and the house that you're walking to.
import browser
import ./brush { Brush, Point, ramp, scatter }
import ./color { Tone, between, hex }
import ./grass { Clump }
import ./places { gate }
import ./sky { horizon, sun_x }

const far_shore = 0.295
const near_shore = 0.945
const lamplight = hex(0xffc96b)

const house = Point { x: 0.64, y: 0.262 }

// Paints what lies behind the tussocks.
pub fn paint_far(brush: Brush) {
  paint_water(brush)
  paint_bank(brush, from: horizon - 0.003, to: far_shore, color: brush.tone(:land))
  paint_rushes(brush, far_shore, height: 17.0, color: brush.tone(:grass))
  paint_house(brush)
  paint_fence(brush)
  paint_mist(brush)
}

// Paints the bank that you set out from.
pub fn paint_near(brush: Brush) {
  color = Tone.land.at(brush.dusk).mix(Tone.peat.at(brush.dusk), 0.55).css()
  paint_bank(brush, from: 1.05, to: near_shore, color)
  paint_rushes(brush, near_shore + 0.012, height: 26.0, color)
  for side, x in [0.0, 1.0] {
    root = brush.pixels(Point { x, y: 1.02 })
    unit = brush.unit()
    reeds = Clump { root, spread: 60.0 * unit, height: 150.0 * unit, blades: 26, seed: side * 9 }
    grass.paint(brush, reeds, brush.tone(:peat))
  }
}

fn paint_water(brush: Brush) {
  (shallows, deeps) = (Tone.shallows.at(brush.dusk), Tone.deeps.at(brush.dusk))
  stops = [
    (0.0, Tone.horizon.at(brush.dusk)),
    (0.17, shallows),
    (0.55, shallows.mix(deeps, 0.7)),
    (1.0, deeps),
  ]

  brush.wash(horizon * brush.height, brush.height + 20.0, stops)
  sunlight = 0.4 * (1.0 - ramp(brush.dusk, 0.6, 1.0))
  sheen = brush.pixels(Point { x: sun_x, y: far_shore + 0.06 })
  brush.glow(sheen, brush.height * 0.2, Tone.horizon.at(brush.dusk), sunlight, squash: 0.55)
  paint_weed(brush)
  paint_glints(brush)
}

// Rafts of moss float between the tussocks, too thin to stand on.
fn paint_weed(brush: Brush) {
  for raft in 0..80 {
    y = between(far_shore + 0.01, near_shore, scatter(raft, 21))
    at = brush.pixels(Point { x: scatter(raft, 22), y })
    size = (12.0 + 34.0 * scatter(raft, 23)) * (0.4 + y) * brush.unit()
    for part in 0..3 {
      x = at.x + (scatter(raft, part) - 0.5) * size * 2.2
      brush.oval(x, at.y + F64(part) * size * 0.13, size, size * 0.13, brush.tone(:moss, 0.24))
    }

    sedge = Clump { root: at, spread: size * 0.25, height: size * 0.5, blades: 4, seed: raft }
    grass.paint(brush, sedge, brush.tone(:moss, 0.7))
  }
}

fn paint_glints(brush: Brush) {
  for glint in 0..70 {
    y = between(far_shore, near_shore, scatter(glint, 11).powi(2))
    at = brush.pixels(Point { x: scatter(glint, 12), y })
    swell = (brush.time * 0.6 + F64(glint)).sin()
    length = (8.0 + 30.0 * scatter(glint, 13)) * (0.5 + y) * brush.unit()
    brush.oval(at.x + swell * 4.0, at.y, length, 0.7, brush.tone(:horizon, 0.13 + 0.1 * swell))
  }
}

// A bank is straight along `from`, and ragged along `to`, where it meets the water.
fn paint_bank(brush: Brush, from: F64, to: F64, color: Str) {
  shore = List.filled_by(65, step => {
    x = F64(step) / 60.0 - 0.03
    (x * brush.width, (to + 0.005 * (x * 17.0).sin() + 0.003 * (x * 43.0).sin()) * brush.height)
  })

  back = from * brush.height
  brush.polygon(shore + [(brush.width + 20.0, back), (-20.0, back)], color)
}

fn paint_rushes(brush: Brush, y: F64, height: F64, color: Str) {
  for seed in 0..22 {
    root = brush.pixels(Point { x: (F64(seed) + scatter(seed, 31)) / 22.0, y })
    size = height * brush.unit() * (0.6 + scatter(seed, 32))
    grass.paint(brush, Clump { root, spread: size, height: size, blades: 9, seed }, color)
  }
}

fn paint_house(brush: Brush) {
  pen = brush.pen
  at = brush.pixels(house)
  wall = hex(0xf3ecd9).mix(hex(0x4c5272), brush.dusk)
  pen.save()
  pen.translate(at.x, at.y)
  pen.scale(brush.unit(), brush.unit())
  paint_thorn(brush)
  paint_smoke(brush)
  pen.fill_style = wall.css()
  pen.fill_rect(-46, -27, 92, 29)
  pen.fill_rect(24, -57, 10, 14)
  brush.polygon([(-51.0, -25.0), (-38.0, -48.0), (38.0, -48.0), (51.0, -25.0)], brush.tone(:peat))
  pen.fill_style = hex(0xa63d2f).mix(hex(0x45212b), brush.dusk).css()
  pen.fill_rect(-6, -19, 12, 21)
  for x in [-26.0, 26.0] {
    brush.glow(Point { x, y: -13.0 }, 55.0, lamplight, 0.55 * ramp(brush.dusk, 0.3, 1.0))
    pen.fill_style = hex(0x39424a).mix(lamplight, ramp(brush.dusk, 0.1, 0.5)).css()
    pen.fill_rect(x - 5.5, -19, 11, 11)
  }

  pen.restore()
}

// A thorn tree, bent by the wind. Like the smoke, it's measured from the house's doorstep.
fn paint_thorn(brush: Brush) {
  color = Tone.land.at(brush.dusk).mix(Tone.peat.at(brush.dusk), 0.5).css()
  brush.line([(72.0, 2.0), (75.0, -20.0), (86.0, -40.0)], 4.5, color)
  for tuft in 0..12 {
    x = 68.0 + 52.0 * scatter(tuft, 41)
    brush.oval(x, -36.0 - 20.0 * scatter(tuft, 42), 16.0, 7.0, color)
  }
}

fn paint_smoke(brush: Brush) {
  for puff in 0..8 {
    age = (brush.time * 0.07 + F64(puff) / 8.0).floor_mod(1.0)
    at = Point { x: 29.0 + age * age * 70.0, y: -58.0 - age * 62.0 }
    brush.glow(at, 8.0 + age * 22.0, hex(0xe8e4e0), 0.4 * (1.0 - age))
  }
}

fn paint_fence(brush: Brush) {
  pen = brush.pen
  at = brush.pixels(gate)
  pen.save()
  pen.translate(at.x, at.y)
  pen.scale(brush.unit(), brush.unit())
  for post in 1..=7 {
    for x in [-24.0 - F64(post) * 30.0, 24.0 + F64(post) * 30.0] {
      brush.line([(x, 0.0), (x + 4.0 * scatter(post, 51) - 2.0, -15.0)], 2.2, brush.tone(:peat))
    }
  }

  brush.line([(-234.0, -10.0), (234.0, -10.0)], 0.7, brush.tone(:peat, 0.7))
  paint = hex(0xf3ecd9).mix(hex(0x7d82a3), brush.dusk).css()
  for y in [-5.0, -12.0, -19.0] { brush.line([(-22.0, y), (22.0, y)], 1.8, paint) }

  brush.line([(-22.0, -5.0), (22.0, -19.0)], 1.6, paint)
  for x in [-24.0, 24.0] { brush.line([(x, 0.0), (x, -24.0)], 4.5, paint) }

  pen.restore()
}

fn paint_mist(brush: Brush) {
  color = Tone.horizon.at(brush.dusk).mix(hex(0xdfe6f0), 0.5)
  for wisp in 0..6 {
    x = (scatter(wisp, 61) * 1.6 + brush.time * 0.005).floor_mod(1.6) - 0.3
    at = brush.pixels(Point { x, y: far_shore + F64(wisp) * 0.035 })
    brush.glow(at, brush.width * 0.3, color, 0.14 + 0.08 * brush.dusk, squash: 0.09)
  }
}
