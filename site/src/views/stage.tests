import test_tabs { css }
import ../playing { open_bog, raise }

with test_tabs

// Your father is two links from the event, and his tussock is just in front of the winter's.
test "on a phone, the mark for the firm ground underfoot doesn't sit on the label in front" {
  tab = open_bog()
  tab.resize(375, 667)
  raise(tab, ["curlews", "cutting turf", "your mother", "boats", "potatoes", "the winter he left"])
  mark = tab.bounding_box(css(".underfoot .mark"))
  label = tab.bounding_box(css(".tussock[aria-label='your father'] .tag"))
  expect mark.y + mark.height < label.y - 5.0
}
