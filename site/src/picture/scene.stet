// Paints one frame of the walk, from the back to the front.
import browser
import ../rules/bog { Spot, all_spots }
import ../rules/history { Ground }
import ../rules/reckoning
import ../rules/subjects { Subject }
import ../rules/walk { Walk }
import ./brush { Brush, Point, ramp }
import ./cutting
import ./land
import ./motion { Motion, swing }
import ./places
import ./sky
import ./threads
import ./tremor
import ./tussocks { Tussock }
import ./walkers

// `in_view` is the subject whose ties are shown.
pub fn paint(brush: Brush, walk: Walk, motion: Motion, in_view: Subject?) {
  drop = (1.0 - cutting.surface) * brush.height
  brush.pen.translate(0, -drop * ramp(motion.descent, 0.0, 1.0))
  if motion.descent == 0.0 {
    paint_bog(brush, walk, motion, in_view)
    return
  }

  paint_bog(brush, walk, motion, none)
  brush.pen.translate(0, drop)
  cutting.paint(brush, walk, in_view)
}

fn paint_bog(brush: Brush, walk: Walk, motion: Motion, in_view: Subject?) {
  claim every spot: Spot { paint_tremor(spot: spot) called }

  shaken = if jolted(walk) is some(spot) { felt(walk, spot) } else { none }
  quake = F64(shaken?.tremor else 0) * motion.jolt()
  brush.pen.translate(0, quake * 0.9 * (brush.time * 31.0).sin())

  sky.paint(brush)
  land.paint_far(brush)
  for spot in all_spots { paint_tremor(brush, walk, motion, spot) }
  for spot in all_spots.reversed() { paint_tussock(brush, walk, motion, spot) }

  land.paint_near(brush)
  if in_view is some(subject) and motion.hop() == 1.0 { paint_ties(brush, walk, subject) }
  if standing_on(walk) is some(spot) { brush.pen.translate(sway(brush, walk, motion, spot), 0) }
  walkers.paint(brush, motion, flinch: quake / 4.0)
}

// The picture learns of the ground only through this, so it can't give away what you haven't felt.
fn felt(walk: Walk, spot: Spot) -> Ground? { reckoning.felt(walk, walk.bog.layout[spot]) }

// You've raised this tussock's subject, and this is its true ground.
spec fn is_felt_as(walk: Walk, spot: Spot, ground: Ground) -> Bool {
  walk.has_raised(walk.bog.layout[spot])
    and ground == walk.bog.history.ground(walk.bog.layout[spot])
}

// It's none on either bank.
fn standing_on(walk: Walk) -> Spot? {
  if walk.parting is none { walk.spot() } else { none }
}

// The tussock whose subject you raised last, which after a follow-up isn't the one that you're on.
fn jolted(walk: Walk) -> Spot? {
  if walk.parting is none { walk.bog.spot_of(try walk.last_raised()?.subject) } else { none }
}

// Once he has told the story, nothing trembles any more.
fn is_at_peace(walk: Walk) -> Bool { walk.parting?.ending is some(:told) }

fn radius(brush: Brush, spot: Spot) -> F64 {
  62.0 * brush.unit() * places.scale(places.tussock(spot))
}

fn jolt(walk: Walk, motion: Motion, spot: Spot) -> F64 {
  if jolted(walk) == spot { motion.jolt() } else { 0.0 }
}

// How far to one side a tussock is at this instant, in pixels.
fn sway(brush: Brush, walk: Walk, motion: Motion, spot: Spot) -> F64 {
  claim before swing(shown, _) { is_felt_as(walk, spot, shown) }

  ground = felt(walk, spot) else return 0.0
  if is_at_peace(walk) { return 0.0 }
  swing(ground, jolt(walk, motion, spot)) * radius(brush, spot) * (brush.time * 23.0).sin()
}

fn paint_tremor(brush: Brush, walk: Walk, motion: Motion, spot: Spot) {
  claim before tremor.paint_rings(_, _, _, shown) { is_felt_as(walk, spot, shown) }
  claim before tremor.paint_waves(_, _, _, shown, _) { is_felt_as(walk, spot, shown) }

  // Your own tussock's rings wait for you to land, and all of them go once the story is told.
  claim if walk.has_raised(walk.bog.layout[spot]) and walk.spot() != spot {
    tremor.paint_rings.calls.size == if walk.parting?.ending is some(:told) { 0 } else { 1 }
  }

  ground = felt(walk, spot) else return
  if standing_on(walk) == spot and motion.hop() < 1.0 { return }
  if is_at_peace(walk) { return }
  at = brush.pixels(places.tussock(spot))
  waterline = Point { ..at, y: at.y + 0.12 * radius(brush, spot) }
  tremor.paint_rings(brush, waterline, radius(brush, spot), ground)
  tremor.paint_waves(brush, waterline, radius(brush, spot), ground, jolt(walk, motion, spot))
}

fn paint_tussock(brush: Brush, walk: Walk, motion: Motion, spot: Spot) {
  claim before tussocks.paint(_, shown) {
    shown.is_in_flower == (is_felt_as(walk, spot, :firm) or walk.parting?.ending is some(:told))
  }

  at = brush.pixels(places.tussock(spot))
  shift = sway(brush, walk, motion, spot)
  tussock = Tussock {
    at: Point { ..at, x: at.x + shift },
    radius: radius(brush, spot),
    seed: spot,
    shiver: -2.5 * shift / radius(brush, spot),
    is_in_flower: is_at_peace(walk) or felt(walk, spot) is some(:firm),
  }

  tussocks.paint(brush, tussock)
}

fn paint_ties(brush: Brush, walk: Walk, subject: Subject) {
  from = brush.pixels(places.tussock(walk.bog.spot_of(subject)))
  for other in reckoning.heard_with(walk, subject) {
    threads.paint(brush, from, brush.pixels(places.tussock(walk.bog.spot_of(other))))
  }
}
