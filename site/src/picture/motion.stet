// The picture follows the walk a little way behind. This keeps track of how far it has got.
import ../rules/history { Ground }
import ../rules/talk { most_trust }
import ../rules/walk { Walk, daylight }
import ./brush { Point, ramp }
import ./color { between }
import ./places

// These are in seconds.
const hop_time = 0.5
const quake_time = 2.6
const descent_time = 1.2

pub type Motion {
  from: Point,
  to: Point,
  since_step: F64,
  // How many subjects you've raised, and how long ago you raised the last.
  raised: Int,
  since_raised: F64,
  pub readonly dusk: F64,
  pub readonly warmth: F64,
  // How far the view has sunk under the bog, from 0 to 1.
  pub readonly descent: F64,
}

// A picture that has caught up with the walk.
pub fn Motion.at_rest(walk: Walk, is_under: Bool = false) -> Motion {
  here = destination(walk)
  Motion {
    from: here,
    to: here,
    since_step: 60.0,
    raised: walk.exchanges.count(it => it.move != :silence),
    since_raised: 60.0,
    dusk: if walk.parting is none { F64(daylight - walk.light()) / F64(daylight) } else { 1.0 },
    warmth: F64(walk.trust) / F64(most_trust),
    descent: if is_under { 1.0 } else { 0.0 },
  }
}

fn destination(walk: Walk) -> Point {
  if walk.parting is not none { return places.gate }
  places.tussock(walk.spot() else return places.near_bank)
}

pub fn Motion.advance(edit self, walk: Walk, seconds: F64, is_under: Bool = false) {
  goal = Motion.at_rest(walk, is_under)
  if goal.raised < @raised {
    self = goal
    return
  }

  // A step that interrupts another sets off from wherever you had got to.
  if goal.to != @to {
    @from = @place(lag: 0.0)
    @to = goal.to
    @since_step = 0.0
  }

  if goal.raised > @raised { @since_raised = 0.0 }
  @raised = goal.raised
  @since_step += seconds
  @since_raised += seconds
  catch_up = 1.0 - (-1.8 * seconds).exp()
  @dusk = between(@dusk, goal.dusk, catch_up)
  @warmth = between(@warmth, goal.warmth, catch_up)
  @descent += (goal.descent - @descent).clamp(-seconds / descent_time, seconds / descent_time)
}

// How far through the hop someone is who sets off `lag` seconds after you, from 0 to 1.
pub fn Motion.hop(self, lag: F64 = 0.0) -> F64 { ramp(@since_step - lag, 0.0, hop_time) }

pub fn Motion.place(self, lag: F64 = 0.0) -> Point { @from.toward(@to, @hop(lag)) }

// How much is left of the jolt of raising a subject, from 1 down to 0. It comes as you land, or as
// long after a follow-up.
pub fn Motion.jolt(self) -> F64 {
  if @since_raised < hop_time { 0.0 } else { 1.0 - ramp(@since_raised, hop_time, quake_time) }
}

// How far a tussock swings, as a share of its radius. It's in proportion to the tremor, and never
// dies away altogether, so that tussocks can be compared.
pub fn swing(ground: Ground, jolt: F64) -> F64 { F64(ground.tremor) * (0.007 + 0.035 * jolt) }
