import test_tabs { BrowserTab, TestColor, css, wait }
import ../playing { finish, go_under, open_bog, raise, reload, the_truth }
import ../picture/brush { Point }
import ../rules/bog { Bog }
import ../rules/subjects { Subject }

with test_tabs

// The middle of a tussock, in the canvas's pixels. Its button is hung 45% above that.
fn center(tab: BrowserTab, subject: Str) -> (F64, F64) {
  box = tab.bounding_box(subject)
  (box.x + box.width / 2.0, box.y + box.height * 0.45)
}

// Counts the bright lines that are crossed on the way out from a tussock's left edge. It stops
// short of the next tussock's rings.
fn rings(tab: BrowserTab, subject: Str) -> Int {
  (x, y) = center(tab, subject)
  colors = List.filled_by(38, out => tab.color_at(css("canvas"), x - 55.0 - F64(out), y + 6.0))
  is_bright = colors.map(color => max(color.r, color.b) > 170)
  List.filled_by(37, at => is_bright[at + 1] and not is_bright[at]).count(it => it)
}

fn has_raincoat(tab: BrowserTab, subject: Str) -> Bool {
  (x, y) = center(tab, subject)
  color = tab.color_at(css("canvas"), x - 17.0, y - 22.0)
  color.r > 200 and color.g > 150 and color.b < 80
}

test "the water shows one more ring for each link nearer, and none until you've stood there" {
  set_time_limit(2m)
  tab = open_bog()
  tab.set_reduced_motion(each(false, true))
  wait(1s)
  expect rings(tab, "the comet") == 0
  subjects = ["the mill", "curlews", "the forge", "cutting turf", "the comet"]
  raise(tab, subjects)
  wait(4s)
  expect subjects.map(subject => rings(tab, subject)) == [1, 0, 2, 3, 4]
}

test "a tussock that you ask after gets its rings and keeps them, and you stay where you were" {
  set_time_limit(2m)
  tab = open_bog()
  tab.set_reduced_motion(each(false, true))
  raise(tab, ["curlews", "cutting turf"])
  wait(4s)
  expect rings(tab, "the chapel") == 0
  tab.click("Ask after the chapel")
  wait(4s)
  expect rings(tab, "the chapel") == 4
  expect has_raincoat(tab, "cutting turf") and not has_raincoat(tab, "the chapel")
  raise(tab, ["the forge"])
  reload(tab)
  wait(1s)
  expect rings(tab, "the chapel") == 4
}

test "you're painted on the tussock that you stepped to" {
  tab = open_bog()
  tab.click("curlews")
  wait(3s)
  expect has_raincoat(tab, "curlews") and not has_raincoat(tab, "the mill")
  tab.click("the mill")
  wait(3s)
  expect has_raincoat(tab, "the mill") and not has_raincoat(tab, "curlews")
}

test "the sky darkens as the steps are spent" {
  tab = open_bog()
  wait(1s)
  before = tab.color_at(css("canvas"), 900.0, 100.0)
  for _ in 0..5 { raise(tab, ["the mill", "Big Col"]) }

  wait(3s)
  expect tab.color_at(css("canvas"), 900.0, 100.0).g < before.g - 50
}

test "the bog is still once he has told the story, and not after any other ending" {
  set_time_limit(2m)
  (choice, rings_left) = each(("Name it", 0), ("Walk him around it", 1))
  tab = open_bog()
  raise(tab, ["the mill"])
  finish(tab, guess: the_truth, choice: choice)
  wait(2s)
  expect rings(tab, "the mill") == rings_left
}

fn spread(places: [Int]) -> Int { (places.max() else 0) - (places.min() else 0) }

// Where a tussock's left edge is. Only its peat is dark and brown.
fn left_edge(tab: BrowserTab, subject: Str) -> Int {
  (x, y) = center(tab, subject)
  strip = List.filled_by(16, at => tab.color_at(css("canvas"), x - 58.0 + F64(at), y + 9.0))
  strip.find_where(color => color.b < color.r < 55) else panic("there's no peat")
}

test "a soft tussock goes on quivering in proportion to its tremor, and a firm one stands still" {
  set_time_limit(3m)
  tab = open_bog()
  raise(tab, ["the mill", "curlews", "the forge", "cutting turf", "the comet", "your mother"])
  wait(4s)
  by_tremor = ["curlews", "the mill", "the forge", "cutting turf", "the comet"]
  var edges = List.filled(5, List<Int>())
  for _ in 0..12 {
    wait(250ms)
    for tremor, subject in by_tremor { edges[tremor].push(left_edge(tab, subject)) }
  }

  // At this size, each degree of tremor is worth about 0.85 pixels from side to side.
  for tremor, seen in edges { expect (F64(spread(seen)) - 0.85 * F64(tremor)).abs() < 1.0 }
}

// How many pixels the top of the house's red door moves, just after you press this.
fn heave(tab: BrowserTab, button: Str) -> Int {
  tab.click(button)
  wait(500ms)
  var tops = List<Int>()
  for _ in 0..4 {
    wait(250ms)
    strip = List.filled_by(14, at => tab.color_at(css("canvas"), 609.0, 190.0 + F64(at)))
    tops.push(strip.find_where(color => color.r > color.g + 40) else panic("there's no door"))
  }

  spread(tops)
}

test "the whole bog heaves as you land, and harder nearer the event" {
  set_time_limit(3m)
  tab = open_bog()
  (faint, firm, raw) = (heave(tab, "the mill"), heave(tab, "curlews"), heave(tab, "the comet"))
  expect firm == 0 and 0 < faint and 2 * faint < raw
}

test "the bog heaves for a follow-up by that subject's tremor, and not at all for a silence" {
  set_time_limit(3m)
  tab = open_bog()
  raise(tab, ["the mill", "curlews"])
  firm = heave(tab, "Ask after Big Col")
  raise(tab, ["the forge"])
  wait(4s)
  silence = heave(tab, "Say nothing")
  raise(tab, ["cutting turf"])
  wait(4s)
  expect firm == 0 and silence == 0 and heave(tab, "Ask after the chapel") > 2
}

// Counts the places in the open water beside a tussock that a wave of this color is crossing.
fn waves(tab: BrowserTab, subject: Str) -> Int {
  (x, y) = center(tab, subject)
  water =
    List.filled_by(150, out => tab.color_at(css("canvas"), x + 5.0, y + 40.0 + F64(out) / 2.0))
  water.count(color => color.r > 150 and color.r > color.g + 40)
}

test "after a follow-up, the waves spread from the tussock that you asked after" {
  set_time_limit(2m)
  tab = open_bog()
  raise(tab, ["curlews", "cutting turf"])
  wait(4s)
  expect waves(tab, "the chapel") == 0
  tab.click("Ask after the chapel")
  wait(1s)
  expect waves(tab, "the chapel") > 0
}

// A sample of the colors in the sky, the water, and the tussocks that you've stood on.
fn glimpse(tab: BrowserTab) -> List<TestColor> {
  (x, y) = center(tab, "the comet")
  List.filled_by(60, at => tab.color_at(css("canvas"), x - 90.0 + 3.0 * F64(at), y + 6.0))
    + List.filled_by(60, at => tab.color_at(css("canvas"), 660.0, 13.0 * F64(at)))
}

test "for someone who asks for less motion, the picture catches up at once and holds still" {
  set_time_limit(2m)
  is_reduced = each(true, false)
  tab = open_bog()
  tab.set_reduced_motion(is_reduced)
  reload(tab)
  raise(tab, ["curlews", "the comet"])
  wait(300ms)
  expect has_raincoat(tab, "the comet") == is_reduced
  before = glimpse(tab)
  wait(1s)
  expect (glimpse(tab) == before) == is_reduced
}

fn has_thread(tab: BrowserTab, subject: Str) -> Bool {
  (x, y) = center(tab, subject)
  color = tab.color_at(css("canvas"), x, y)
  (color.r, color.g, color.b) == (255, 243, 208)
}

test "threads run to the two subjects that he mentioned, and not to a tie that he hasn't" {
  tab = open_bog()
  raise(tab, ["Big Col"])
  wait(1s)
  expect ["dogs", "potatoes", "curlews"].map(subject => has_thread(tab, subject))
    == [true, true, false]
}

// The middle of a subject's knot, under the bog. There its button is hung 35% above.
fn knot_place(tab: BrowserTab, subject: Str) -> Point {
  box = tab.bounding_box(subject)
  Point { x: box.x + box.width / 2.0, y: box.y + box.height * 0.35 }
}

fn knot(tab: BrowserTab, subject: Str) -> (Int, Int, Int) {
  at = knot_place(tab, subject)
  color = tab.color_at(css("canvas"), at.x, at.y)
  (color.r, color.g, color.b)
}

test "under the bog, a knot is filled with its ground's color if you raised it" {
  set_time_limit(2m)
  tab = open_bog()
  tab.set_reduced_motion(each(false, true))
  finish(tab)
  go_under(tab)
  expect knot(tab, "bees") == (0xa5, 0xdc, 0x8f) and knot(tab, "the big wind") == (0xf3, 0xdc, 0x72)
  expect knot(tab, "Nan Tully") == (0x1a, 0x17, 0x12)
}

fn brightness(tab: BrowserTab, x: F64, y: F64) -> Int {
  color = tab.color_at(css("canvas"), x, y)
  color.r + color.g + color.b
}

// Points along the way that a root would take, hanging between two depths or arching within one.
fn root_course(from: Point, to: Point) -> List<Point> {
  bend = if (from.y - to.y).abs() < 1.0 { from.y - 0.04 * 820.0 } else { (from.y + to.y) / 2.0 }
  (first, second) = (Point { ..from, y: bend }, Point { ..to, y: bend })
  [0.2, 0.3, 0.4, 0.5, 0.6, 0.7, 0.8].map(share => {
    middle = first.toward(second, share)
    from
      .toward(first, share)
      .toward(middle, share)
      .toward(middle.toward(second.toward(to, share), share), share)
  })
}

// A root is brighter than the peat beside it, all the way along.
fn has_root(tab: BrowserTab, from: Point, to: Point) -> Bool {
  root_course(from, to).all(at => {
    here = brightness(tab, at.x, at.y)
    [(4.0, 4.0), (4.0, -4.0), (-4.0, 4.0), (-4.0, -4.0)].any(
      ((right, down)) => here > brightness(tab, at.x + right, at.y + down) + 25
    )
  })
}

test "under the bog, a root joins each pair of tied subjects, and no other pair" {
  set_time_limit(3m)
  tab = open_bog()
  finish(tab)
  go_under(tab)
  history = Bog.numbered(7).history
  knots = Subject.all.map(subject => knot_place(tab, subject.label))
  var painted = List<(Subject, Subject)>()
  for a in Subject.all {
    for b in Subject.all[..Int(a)] {
      // Two roots in a line would pass for one that skips a depth.
      if (history.ground(a).tremor - history.ground(b).tremor).abs() > 1 { continue }
      if has_root(tab, knots[Int(a)], knots[Int(b)]) { painted.push((a, b)) }
    }
  }

  expect painted
    == history.ties.map(tie => (tie.owner, tie.other)).sorted_by(((a, b)) => (Int(a), Int(b)))

  event = Point { x: 476.0, y: 0.885 * 820.0 }
  expect [Subject.nan, :chapel, :comet].all(subject => has_root(tab, knots[Int(subject)], event))
}

test "under the bog, pointing at a subject lights its chain down to the event" {
  set_time_limit(2m)
  tab = open_bog()
  finish(tab)
  go_under(tab)
  var chain = ["the mill", "boats", "Aunt Peg", "the comet"].map(it => knot_place(tab, it))
  chain.push(Point { x: 476.0, y: 0.885 * 820.0 })
  halfway = List.filled_by(4, link => chain[link].toward(chain[link + 1], 0.5))
  expect halfway.all(at => brightness(tab, at.x, at.y) < 600)
  tab.hover("the mill")
  wait(1s)
  expect halfway.all(at => brightness(tab, at.x, at.y) == 255 + 243 + 208)
}
