// Everything above the horizon. The sun goes down as the steps are spent.
import browser
import ./brush { Brush, Point, ramp, scatter }
import ./color { Tone, between, hex }

// The horizon's height, as a share of the picture's.
pub const horizon = 0.245
pub const sun_x = 0.27

pub fn paint(brush: Brush) {
  tones = [(0.0, Tone.zenith), (0.58, Tone.sky), (0.92, Tone.horizon)]
  brush.wash(
    -20.0,
    horizon * brush.height + 2.0,
    tones.map(((at, tone)) => (at, tone.at(brush.dusk))),
  )
  paint_stars(brush)
  paint_sun(brush)
  paint_clouds(brush)
  paint_geese(brush)
  paint_ridge(brush, :far_hill, rise: 0.085, phase: 3.9)
  paint_ridge(brush, :near_hill, rise: 0.04, phase: 0.6)
}

fn paint_stars(brush: Brush) {
  darkness = ramp(brush.dusk, 0.65, 1.0)
  if darkness == 0.0 { return }
  for star in 0..70 {
    at = brush.pixels(Point { x: scatter(star, 1), y: scatter(star, 2) * horizon * 0.75 })
    twinkle = 0.65 + 0.35 * (brush.time * (1.0 + scatter(star, 3)) + F64(star)).sin()
    size = 0.5 + scatter(star, 4) * 0.8
    brush.oval(at.x, at.y, size, size, hex(0xfff8e7).css(darkness * twinkle))
  }
}

fn paint_sun(brush: Brush) {
  at = brush.pixels(Point { x: sun_x, y: between(0.085, 0.26, brush.dusk) })
  color = hex(0xfff6d8).mix(hex(0xff8a4c), brush.dusk)
  brush.glow(at, 330.0 * brush.unit(), color, 0.7 - 0.45 * brush.dusk, squash: 0.7)
  radius = 27.0 * brush.unit()
  brush.oval(at.x, at.y, radius, radius, color.mix(hex(0xffffff), 0.4).css())
}

fn paint_clouds(brush: Brush) {
  for cloud in 0..11 {
    drift = brush.time * 0.002 * (0.5 + scatter(cloud, 5))
    x = (scatter(cloud, 6) * 1.6 + drift).floor_mod(1.6) - 0.3
    at = brush.pixels(Point { x, y: 0.02 + scatter(cloud, 7) * 0.14 })
    length = (130.0 + scatter(cloud, 8) * 190.0) * brush.unit()
    brush.glow(at, length, Tone.cloud.at(brush.dusk), 0.7, squash: 0.085)
  }
}

fn paint_geese(brush: Brush) {
  leader = brush.pixels(Point { x: 1.2 - (0.5 + brush.time * 0.012).floor_mod(1.6), y: 0.08 })
  unit = brush.unit()
  for goose in -3..=3 {
    x = leader.x + F64(goose.abs()) * 17.0 * unit
    y = leader.y + F64(goose) * 6.0 * unit
    lift = (brush.time * 5.0 + F64(goose) * 1.3).sin() * 3.0 * unit
    wings = [(x - 5.0 * unit, y - lift), (x, y), (x + 5.0 * unit, y - lift)]
    brush.line(wings, 1.1, brush.tone(:peat, 0.55))
  }
}

fn paint_ridge(brush: Brush, tone: Tone, rise: F64, phase: F64) {
  base = horizon * brush.height + 2.0
  crest = List.filled_by(65, step => {
    x = F64(step) / 60.0 - 0.03
    swell = 0.55 + 0.33 * (x * 5.2 + phase).sin() + 0.14 * (x * 13.0 + phase * 3.0).sin()
    crag = 0.03 * (x * 37.0).sin()
    (x * brush.width, base - (swell + crag) * rise * brush.height)
  })

  brush.polygon(crest + [(brush.width + 20.0, base), (-20.0, base)], brush.tone(tone))
}
