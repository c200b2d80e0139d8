// Which of the layouts in style.css a window gets, and that the page fits it.
import test_tabs { BoundingBox, BrowserTab, css, wait }
import ./measuring { is_in_sight, is_inside }
import ./playing { Pointer, go_under, kind_way, offers, open_bog, raise }

with test_tabs

test "a window that's 640 wide has the panel beside the bog, and a narrower one has it under" {
  openness = "He'd tell you all of it, if you named it."
  tab = open_bog(size: (640, 600))
  raise(tab, kind_way)
  expect tab.bounding_boxes(css(".stage, .panel")) == [
    BoundingBox { x: 0.0, y: 0.0, width: 320.0, height: 600.0 },
    BoundingBox { x: 320.0, y: 0.0, width: 320.0, height: 600.0 },
  ]

  expect tab.is_visible(openness)
  tab.resize(639, 600)
  (stage, panel) = (tab.bounding_box(css(".stage")), tab.bounding_box(css(".panel")))
  expect panel.y == stage.y + stage.height and stage.width == 639.0 and panel.width == 639.0
  expect not tab.is_visible(openness)
}

test "on an upright phone up to 760 tall, the way to the gate is in the row of the tabs" {
  linger = "There's light to linger by."
  tab = open_bog(size: (375, 761))
  raise(tab, kind_way)
  (talk, words) = (tab.bounding_box(css(".conversation")), tab.bounding_box(css(".onward .hint")))
  button = tab.bounding_box("Go to the gate")
  expect tab.is_visible(linger) and button.y >= talk.y + talk.height
  expect is_inside(words, BoundingBox { ..button, x: 0.0, width: button.x })
  tab.resize(375, 760)
  expect is_inside(tab.bounding_box("Go to the gate"), tab.bounding_box(css("[role=tablist]")))
  expect not tab.is_visible(linger)
}

fn window(width: Int, height: Int) -> BoundingBox {
  BoundingBox { x: 0.0, y: 0.0, width: F64(width), height: F64(height) }
}

// A line of his answer is 23.2 pixels tall.
const three_lines = 69.6

// The walkers are painted on the canvas, so they're in view if all of that is.
fn expect_all_in_view(tab: BrowserTab, width: Int, height: Int) {
  parts = "body, canvas, .open, .tag, .tag > b, .truth, .gauge, .conversation, .panel button"
  expect tab.bounding_boxes(css(parts)).all(part => is_inside(part, window(width, height)))
  expect tab.bounding_box(css(".conversation")).height >= three_lines
  expect not tab.overflows_horizontally(css("html, .gauges, .asides, .onward"))

  // No button of the panel's lies over another, or over the bog's labels, the gauges or the talk.
  boxes = tab.bounding_boxes(css(".panel button"))
  rest = tab.bounding_boxes(css(".tag, .gauge, .conversation"))
  for at, button in boxes {
    expect not (boxes[..at] + rest).any(it => it.overlaps(button))
  }
}

test "on a phone, the walkers and every move are in view, at the start and after each move" {
  set_time_limit(3m)
  (width, height) = each((844, 390), (667, 375), (375, 667))
  tab = open_bog(size: (width, height))
  expect_all_in_view(tab, width, height)
  for subject in ["the forge", "cutting turf", "the school", "boats", "potatoes", "the station"] {
    raise(tab, [subject])
    expect_all_in_view(tab, width, height)
    if offers(tab).last() is some(move) { tab.click(move) }
    expect_all_in_view(tab, width, height)
  }
}

test "on a short phone, the follow-ups are in the window with the bog, and the talk scrolls alone" {
  set_time_limit(2m)
  (width, height) = each((375, 553), (320, 568))
  tab = open_bog(size: (width, height), pointer: :finger)
  raise(tab, ["curlews", "the forge"])
  wait(1s)
  expect offers(tab) == ["Ask after Cousin Davy", "Ask after the wireless", "Say nothing"]
  expect tab.texts(css(".exchange:last-child .you")) == ["“What was the forge like?”"]
  parts = tab.bounding_boxes(css(".tag, .gauge, .exchange:last-child .you, .asides button"))
  expect parts.size == 27 + 1 + 3 + 1 + 3
  expect parts.all(part => is_inside(part, window(width, height)))

  talk = tab.bounding_box(css(".conversation"))
  tab.scroll_by(css(".conversation"), 0, tab.bounding_box(css(".confidence")).y - talk.y - 2.0)
  expect is_in_sight(tab, ".confidence q")
  expect tab.bounding_box(css("body")).y == 0.0
}

test "on any upright phone, all that there is to see and press is in the window, from first to last" {
  set_time_limit(3m)

  // A narrow window on a desktop gets the same layout, with a mouse's smaller buttons.
  (width, height, pointer) = each(
    (320, 553, Pointer.finger),
    (375, 553, :finger),
    (430, 553, :finger),
    (320, 655, :finger),
    (320, 761, :finger),
    (360, 600, :mouse),
  )
  tab = open_bog(size: (width, height), pointer: pointer)
  expect_all_in_view(tab, width, height)

  // The last of these has both follow-ups, a silence and the gate on offer.
  for subject in [
    "the forge", "cutting turf", "the school", "boats", "the wireless", "the station",
  ] {
    raise(tab, [subject])
    expect is_in_sight(tab, ".exchange:last-child .you")
    expect_all_in_view(tab, width, height)
  }

  tab.tap(css(".gate .tag"))
  tab.click("Walk him around it")
  expect_all_in_view(tab, width, height)
  go_under(tab)
  expect_all_in_view(tab, width, height)
}

test "a short phone has the labels as large and as far apart as a taller one" {
  set_time_limit(2m)
  tab = open_bog(size: (320, 640), pointer: :finger)
  labels = tab.bounding_boxes(css(".tag"))
  tab.resize(320, 553)
  wait(2s)
  shorter = tab.bounding_boxes(css(".tag"))
  for at, label in shorter {
    expect (label.y - shorter[0].y - (labels[at].y - labels[0].y)).abs() < 0.1
    expect label.height == labels[at].height
  }
}

test "on a short phone, the note about a refused step is clear of the labels and the marks" {
  set_time_limit(2m)
  tab = open_bog(size: (320, each(553, 620)), pointer: :finger)
  raise(tab, ["the forge", "cutting turf", "the school", "boats", "the wireless", "bees"])
  note = tab.bounding_box(css(".refusal span"))
  expect not tab.bounding_boxes(css(".tag, .tag > b, .panel button")).any(it => it.overlaps(note))
}
