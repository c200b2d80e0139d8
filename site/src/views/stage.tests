import random
import test_tabs { BoundingBox, BrowserTab, css }
import ../picture/places
import ../playing { mark_on, open_bog, raise }
import ../rules/bog { Spot, all_spots }

with test_tabs

// Your father is two links from the event, and his tussock is just in front of the winter's.
test "on a phone, the mark underfoot waits until you step away, and isn't on the label in front" {
  tab = open_bog(size: (375, 667))
  raise(tab, ["curlews", "cutting turf", "your mother", "boats", "potatoes", "the winter he left"])
  expect mark_on(tab, "the winter he left") is none
  raise(tab, ["the flood"])
  mark = tab.bounding_box(css(".tussock[aria-label='the winter he left'] .mark"))
  label = tab.bounding_box(css(".tussock[aria-label='your father'] .tag"))
  expect mark.y + mark.height < label.y - 5.0
}

// Takes ten steps at random, in a different bog at each size of window, and looks after each one.
fn wander(look: fn(BrowserTab)) {
  (width, height) = each(
    (320, 553),
    (320, 568),
    (375, 553),
    (375, 667),
    (390, 844),
    (844, 390),
    (768, 1024),
    (1360, 820),
  )
  tab = open_bog(bog: width, size: (width, height))
  var rng = random.new(width)
  for _ in 0..10 {
    open = tab.texts(css(".tussock.open .name"))
    raise(tab, [open[rng.below(open.size)]])
    look(tab)
  }
}

fn is_narrow(tab: BrowserTab) -> Bool { tab.bounding_box(css(".stage")).width <= 760.0 }

// The label that a mark is in, or else the first one beneath its middle.
fn seat_of(mark: BoundingBox, labels: [BoundingBox]) -> BoundingBox? {
  (x, y) = (mark.x + mark.width / 2.0, mark.y + mark.height / 2.0)
  beneath = labels.filter(it => it.x < x < it.x + it.width and y < it.y + it.height)
  beneath.min_by(it => it.y.to_int_clamped(0))
}

test "at any size, each mark is in its own label or sits on top of it" {
  set_time_limit(3m)
  wander(tab => {
    labels = tab.bounding_boxes(css(".tussock .tag"))
    owners = tab.bounding_boxes(
      css(if is_narrow(tab) { ".tussock:not(.underfoot) .tag:has(> b)" } else { ".tag:has(> b)" })
    )
    for at, mark in tab.bounding_boxes(css(".tussock .tag > b")) {
      expect seat_of(mark, labels) == owners[at] and mark.overlaps(owners[at])
    }
  })
}

// A box that's measured from the middle of a tussock, in the units of walkers.stet.
fn around(
  stage: BoundingBox,
  spot: Spot,
  left: F64,
  top: F64,
  right: F64,
  foot: F64,
) -> BoundingBox {
  at = places.tussock(spot)
  unit = min(stage.width * 1.15, stage.height * 1.1) / 1000.0 * places.scale(at)
  BoundingBox {
    x: stage.x + at.x * stage.width + left * unit,
    y: stage.y + at.y * stage.height + top * unit,
    width: (right - left) * unit,
    height: (foot - top) * unit,
  }
}

test "on a phone, no mark lies over the walkers or the rings" {
  set_time_limit(3m)
  wander(tab => {
    if not is_narrow(tab) { return }
    stage = tab.bounding_box(css(".picture"))
    names = tab.texts(css(".tussock .name"))
    here = names.find(tab.texts(css(".underfoot .name"))[0]) else panic("you're on a tussock")

    // Their bodies, and then his head.
    var kept_clear: List<BoundingBox> = [
      around(stage, here, -49.0, -78.0, 53.0, 5.0),
      around(stage, here, 2.0, -98.0, 47.0, -78.0),
    ]

    // A mound is 124 across, and its rings show in the water on each side.
    ringed = tab.texts(css(".tussock:has(.mark:not(.firm)) .name"))
    for spot in all_spots.filter(it => ringed.has(names[it])) {
      kept_clear.push(around(stage, spot, -100.0, -31.0, -62.0, 46.0))
      kept_clear.push(around(stage, spot, 62.0, -31.0, 100.0, 46.0))
    }

    for mark in tab.bounding_boxes(css(".tussock .tag > b")) {
      expect not kept_clear.any(box => box.overlaps(mark))
    }
  })
}

// The dance hall is two rows off, and Nan Tully, who is part of the event, is in front of it.
test "on a phone, touching a far label doesn't step onto the tussock in front of it" {
  tab = open_bog(size: (375, 667))
  raise(tab, ["Big Col", "the electric", "Aunt Peg"])
  label = tab.bounding_box(css(".tussock[aria-label='the dance hall'] .tag"))
  tab.point_at(css(".stage"), label.x + 0.4 * label.width, label.y + label.height - 4.0)
  tab.pointer_down()
  tab.pointer_up()
  expect tab.texts(css(".underfoot .name")) == ["Aunt Peg"]
  expect tab.has_text(css(".refusal"), "too far")
}

test "at any size, the foot of each label belongs to its own tussock" {
  set_time_limit(5m)
  wander(tab => {
    // A label hangs down toward the row in front, so a wrong step comes from an open one there.
    open = tab.bounding_boxes(css(".tussock.open"))
    names = tab.texts(css(".tussock .name"))
    for at, label in tab.bounding_boxes(css(".tussock .tag")) {
      if not open.any(button => button.overlaps(label)) { continue }
      tussock = ".tussock[aria-label='{names[at]}']"
      for share in [0.3, 0.7] {
        tab.point_at(css("{tussock} .tag"), share * label.width, label.height - 5.0)
        expect tab.count(css("{tussock}:hover")) == 1
      }
    }
  })
}
