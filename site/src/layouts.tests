// Which of the layouts in style.css a window gets, and that the page fits it.
import test_tabs { BoundingBox, css }
import ./measuring { is_inside }
import ./playing { kind_way, open_bog, raise }

with test_tabs

test "a window that's 640 wide has the panel beside the bog, and a narrower one has it under" {
  openness = "He'd tell you all of it, if you named it."
  tab = open_bog(size: (640, 600))
  raise(tab, kind_way)
  expect tab.bounding_boxes(css(".stage, .panel")) == [
    BoundingBox { x: 0.0, y: 0.0, width: 320.0, height: 600.0 },
    BoundingBox { x: 320.0, y: 0.0, width: 320.0, height: 600.0 },
  ]

  expect tab.is_visible(openness)
  tab.resize(639, 600)
  (stage, panel) = (tab.bounding_box(css(".stage")), tab.bounding_box(css(".panel")))
  expect panel.y == stage.y + stage.height and stage.width == 639.0 and panel.width == 639.0
  expect not tab.is_visible(openness)
}

test "on an upright phone up to 760 tall, the way to the gate is in the row of the tabs" {
  linger = "There's light to linger by."
  tab = open_bog(size: (375, 761))
  raise(tab, kind_way)
  (talk, words) = (tab.bounding_box(css(".conversation")), tab.bounding_box(css(".onward .hint")))
  button = tab.bounding_box("Go to the gate")
  expect tab.is_visible(linger) and button.y >= talk.y + talk.height
  expect is_inside(words, BoundingBox { ..button, x: 0.0, width: button.x })
  tab.resize(375, 760)
  expect is_inside(tab.bounding_box("Go to the gate"), tab.bounding_box(css("[role=tablist]")))
  expect not tab.is_visible(linger)
}
