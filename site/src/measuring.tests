// Helpers for the page tests that check where things are.
import test_tabs { BoundingBox, BrowserTab, css, wait }

pub fn is_inside(part: BoundingBox, whole: BoundingBox) -> Bool {
  whole.x <= part.x
    and part.x + part.width <= whole.x + whole.width
    and whole.y <= part.y
    and part.y + part.height <= whole.y + whole.height
}

// Whether all of this is within the talk's box, once that has come to rest.
pub fn is_in_sight(tab: BrowserTab, selector: Str) -> Bool {
  wait(1s)
  is_inside(tab.bounding_box(css(selector)), tab.bounding_box(css(".conversation")))
}
