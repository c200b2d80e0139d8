// The picture under the bog and the buttons after an ending, under a finger.
import test_tabs { BoundingBox, BrowserTab, css, wait }
import ../picture/brush { Point }
import ../picture/cutting
import ../playing { Pointer, cross, ending, finish, go_under, open_bog, reload, touch }
import ../rules/bog { Bog, BogNumber }
import ../rules/subjects { Subject }

with test_tabs

// Where each subject's knot is painted in the window, in the order of `Subject.all`.
fn knots(tab: BrowserTab, bog: BogNumber) -> List<Point> {
  canvas = tab.bounding_box(css("canvas"))
  cutting.lay_out(Bog.numbered(bog).history).map(place => {
    Point { x: canvas.x + place.x * canvas.width, y: canvas.y + place.y * canvas.height }
  })
}

test "touching the top of the knot that's nearest to New bog points at it, and keeps the walk" {
  set_time_limit(3m)
  (width, height, above) =
    each((375, 667, 3.0), (320, 568, 4.0), (360, 640, 4.0), (375, 553, 4.0), (390, 664, 4.0))
  tab = open_bog(size: (width, height), pointer: :finger)
  finish(tab)
  go_under(tab)
  tab.scroll_by(css(".gauges"), 0, -200)
  knot = knots(tab, 7)[Int(Subject.electric)]
  touch(tab, knot.x, knot.y - above)
  expect tab.address() == "/?bog=7" and tab.count(css("dialog")) == 0
  expect tab.is_visible("Come back up") and tab.is_focused("the electric")
  reload(tab)
  expect ending(tab) == "Good company"
}

// The top and foot of a knot, which is 9 pixels across, and then each edge of its label.
fn edges(knot: Point, label: BoundingBox) -> List<Point> {
  middle = Point { x: label.x + label.width / 2.0, y: label.y + label.height / 2.0 }
  [
    Point { ..knot, y: knot.y - 4.5 },
    Point { ..knot, y: knot.y + 4.5 },
    Point { ..middle, x: label.x + 1.0 },
    Point { ..middle, x: label.x + label.width - 1.0 },
    Point { ..middle, y: label.y + label.height - 1.0 },
  ]
}

fn is_within(point: Point, box: BoundingBox) -> Bool {
  box.x < point.x < box.x + box.width and box.y < point.y < box.y + box.height
}

test "on any phone, a touch on a knot or its label points at that subject, and at nothing else" {
  set_time_limit(3m)
  (width, height) = each((320, 553), (375, 667), (390, 844), (640, 320), (844, 390))
  bog = width + height
  tab = open_bog(bog: bog, size: (width, height), pointer: :finger)
  _ = cross(tab)
  finish(tab, way: [])
  go_under(tab)
  tab.scroll_by(css(".gauges"), 0, -200)
  places = knots(tab, bog)
  labels = tab.bounding_boxes(css(".tussock .tag"))
  rest = tab.bounding_boxes(css(".panel button, .legend, .truth"))
  for spot, subject in Bog.numbered(bog).layout {
    points = edges(places[Int(subject)], labels[spot])
    others = labels[..spot] + labels[spot + 1..] + rest
    expect not points.any(point => others.any(box => is_within(point, box)))

    // A touch takes half a second, so the subjects share out the edges.
    point = points[spot % points.size]
    touch(tab, point.x, point.y)
    expect tab.texts(css(":focus .name")) == [subject.label]
  }
}

// A finger is wider than the point that a test touches.
test "on any upright phone, the title's buttons keep well away from the knots" {
  set_time_limit(2m)
  tab = open_bog(size: (375, 667), pointer: :finger)
  finish(tab)
  go_under(tab)
  for height in 553..=953 by 50 {
    tab.resize(320, height)
    button = tab.bounding_box("New bog")
    expect knots(tab, 7).all(knot => knot.y - (button.y + button.height) >= 20.0)
  }
}

test "a second tap where Come back up was looks under the bog again" {
  set_time_limit(2m)
  tab = open_bog(size: each((375, 667), (360, 740)), pointer: :finger)
  finish(tab)
  go_under(tab)
  before = tab.bounding_boxes(css(".onward button"))
  for _ in 0..2 {
    touch(tab, before[0].x + before[0].width / 2.0, before[0].y + before[0].height / 2.0)
    wait(600ms)
  }

  expect tab.address() == "/?bog=7" and tab.is_visible("Come back up")
  expect tab.bounding_boxes(css(".onward button")) == before
}

// The last three are too short for the page, which has to be scrolled to its buttons.
const windows = [
  (280, 653), (320, 553), (360, 740), (375, 667), (390, 844), (430, 932), (768, 1024), (640, 320),
  (844, 390), (1024, 600), (1360, 820), (568, 320), (568, 232), (240, 320),
]

test "at any size, the buttons after an ending keep their places as you look under and come up" {
  set_time_limit(5m)
  tab = open_bog(pointer: each(Pointer.finger, :mouse))
  finish(tab)
  for (width, height) in windows {
    tab.resize(width, height)
    tab.focus("Another bog")
    places = tab.bounding_boxes(css(".onward button"))
    for button in ["Look under the bog", "Come back up"] {
      tab.click(button)
      wait(300ms)
      expect tab.bounding_boxes(css(".onward button")) == places
      expect not tab.overflows_horizontally(css(".onward, .onward button"))
    }
  }
}
