// Touches the picture under the bog, on phones.
import test_tabs { BrowserTab, css }
import ../picture/brush { Point }
import ../picture/cutting
import ../playing { finish_kindly, go_under, open_phone, touch }
import ../rules/bog { Bog, BogNumber }
import ../rules/subjects { Subject }

with test_tabs

// Where each subject's knot is painted in the window, in the order of `Subject.all`.
fn knots(tab: BrowserTab, bog: BogNumber) -> List<Point> {
  canvas = tab.bounding_box(css("canvas"))
  cutting.lay_out(Bog.numbered(bog).history).map(place => {
    Point { x: canvas.x + place.x * canvas.width, y: canvas.y + place.y * canvas.height }
  })
}

test "touching the top of the knot that's nearest to New bog points at it, and keeps the walk" {
  set_time_limit(3m)
  (width, height, above) =
    each((375, 667, 3.0), (320, 568, 4.0), (360, 640, 4.0), (375, 553, 4.0), (390, 664, 4.0))
  tab = open_phone(width, height)
  finish_kindly(tab)
  go_under(tab)
  tab.scroll_by(css(".gauges"), 0, -200)
  knot = knots(tab, 7)[Int(Subject.electric)]
  touch(tab, knot.x, knot.y - above)
  expect tab.address() == "/?bog=7" and tab.count(css("dialog")) == 0
  expect tab.is_visible("Come back up") and tab.is_focused("the electric")
  tab.reload()
  expect tab.texts(css(".farewell h2")) == ["Good company"]
}
