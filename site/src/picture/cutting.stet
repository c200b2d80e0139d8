// A cutting through the peat, for when the walk is over. It shows the whole history, with each
// subject at the depth of its links, and the event at the bottom.
import browser
import ../rules/chains { shortest_chain }
import ../rules/history { Ground, History, Tie }
import ../rules/subjects { Subject }
import ../rules/walk { Walk }
import ../words/narration
import ./brush { Brush, Point, scatter }
import ./color { hex }
import ./tremor

// The share of the picture's height that's left to the bog above.
pub const surface = 0.085
pub const event_place = Point { x: 0.5, y: 0.885 }

const widest_row = 5

// Firm ground takes two rows. On a phone, a label of two lines has to fit between their knots.
const row_gap = 0.115

const ember = hex(0xff8a50)

table depth(ground: Ground) -> F64 {
  :firm   => 0.135
  :faint  => 0.37
  :tender => 0.5
  :sore   => 0.63
  :raw    => 0.76
}

// Where each subject lies, in the order of `Subject.all`. The layers are laid from the bottom up,
// and each subject goes above the one that it leads to, so that few threads cross.
pub fn lay_out(history: History) -> List<Point> {
  var places = List.filled(Subject.all.size, event_place)
  for ground in Ground.all {
    layer = history.subjects_on(ground).sorted_by(subject => {
      places[Int(history.inward_tie(subject)?.far_end(subject) else subject)].x
    })

    across = min(layer.size, widest_row)
    for at, subject in layer {
      places[Int(subject)] = Point {
        x: 0.5 + (F64(at % across) - F64(across - 1) / 2.0) * 0.19,
        y: depth(ground) + F64(at / across) * row_gap,
      }
    }
  }

  places
}

pub fn paint(brush: Brush, walk: Walk, in_view: Subject?) {
  // Every tie in the history is painted, and no other.
  claim every tie in walk.bog.history.ties { paint_tie(tie: tie) called }
  claim before paint_tie(_, _, tie, _) { walk.bog.history.ties.has(tie) }

  history = walk.bog.history
  places = lay_out(history).map(place => brush.pixels(place))
  event = brush.pixels(event_place)
  paint_peat(brush)
  paint_captions(brush)
  paint_flecks(brush)
  paint_event(brush, event)

  for tie in history.ties { paint_tie(brush, places, tie, history.ground(tie.owner)) }

  for subject in history.subjects_on(:raw) {
    paint_root(brush, places[Int(subject)], event, 2.2, tremor.color(:raw).css(0.8))
  }

  if in_view is some(subject) {
    chain = shortest_chain(history, subject).map(link => places[Int(link)]) + [event]
    for link in 1..chain.size {
      paint_root(brush, chain[link - 1], chain[link], 3.5, "#fff3d0")
    }
  }

  for subject in Subject.all {
    paint_knot(brush, places[Int(subject)], history.ground(subject), walk.has_raised(subject))
  }
}

// How far down a layer begins, in pixels.
fn layer_top(brush: Brush, ground: Ground) -> F64 { (depth(ground) - 0.042) * brush.height }

// The peat, with a seam between each layer and the next.
fn paint_peat(brush: Brush) {
  top = surface * brush.height
  brush.wash(top, brush.height + 2.0, [
    (0.0, hex(0x2c2a1a)), (0.3, hex(0x2e2015)), (1.0, hex(0x0f0908)),
  ])
  for ground in Ground.all.filter(it => it != :firm) {
    y = layer_top(brush, ground)
    seam = List.filled_by(41, step => {
      (F64(step) / 40.0 * brush.width, y + 3.0 * (F64(step) * 0.5 + y).sin())
    })

    brush.line(seam, 1.0, "rgb(243 234 211 / 0.1)")
  }
}

// Each layer's number of links, at its left edge.
fn paint_captions(brush: Brush) {
  brush.pen.font = "italic {max(11.0, 16.0 * brush.unit()).round()}px Georgia, serif"
  for ground in Ground.all {
    brush.pen.fill_style = tremor.color(ground).css(0.9)

    // In a short picture, the caption stays above the layer's knots.
    baseline = min(layer_top(brush, ground) + 18.0, depth(ground) * brush.height - 3.0)
    brush.pen.fill_text(narration.distance(ground), 8, baseline)
  }
}

fn paint_flecks(brush: Brush) {
  for fleck in 0..220 {
    at = brush.pixels(Point { x: scatter(fleck, 101), y: surface + scatter(fleck, 102) })
    brush.oval(at.x, at.y, 1.0 + 6.0 * scatter(fleck, 103), 0.8, "rgb(190 150 100 / 0.1)")
  }
}

// The event is an ember that has never gone out.
fn paint_event(brush: Brush, at: Point) {
  breath = 1.0 + 0.08 * (brush.time * 1.5).sin()
  brush.glow(at, 380.0 * brush.unit() * breath, ember, 0.34, squash: 0.5)
  brush.glow(at, 50.0 * brush.unit() * breath, hex(0xffd9a0), 0.95)
  brush.oval(at.x, at.y, 10.0 * brush.unit(), 10.0 * brush.unit(), "#fff3d0")
}

fn paint_tie(brush: Brush, places: [Point], tie: Tie, ground: Ground) {
  claim paint_root.calls.size == 1
  claim before paint_root(_, from, to, _, _) {
    identical(from, places[Int(tie.owner)]) and identical(to, places[Int(tie.other)])
  }

  color = tremor.color(ground).css(if ground == :firm { 0.18 } else { 0.45 })
  paint_root(brush, places[Int(tie.owner)], places[Int(tie.other)], 1.3, color)
}

// A tie, which hangs like a root between two layers, and arches within one.
fn paint_root(brush: Brush, from: Point, to: Point, thickness: F64, color: Str) {
  pen = brush.pen
  bend = if from.y == to.y { from.y - 0.04 * brush.height } else { (from.y + to.y) / 2.0 }
  pen.stroke_style = color
  pen.line_width = thickness
  pen.begin_path()
  pen.move_to(from.x, from.y)
  pen.bezier_curve_to(from.x, bend, to.x, bend, to.x, to.y)
  pen.stroke()
}

// A subject's knot is filled in if you raised it.
fn paint_knot(brush: Brush, at: Point, ground: Ground, was_raised: Bool) {
  size = max(4.5, 7.0 * brush.unit())
  brush.oval(at.x, at.y, size, size, tremor.color(ground).css())
  if not was_raised { brush.oval(at.x, at.y, size - 1.8, size - 1.8, "#1a1712") }
}
