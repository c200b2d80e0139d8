import test_tabs { css }
import ../playing { open_bog, raise }

with test_tabs

test "the gauge says how near he's ready to confide" {
  tab = open_bog()
  var lines = tab.texts(css(".openness"))
  for subject in ["the mill", "Big Col", "the electric", "Cousin Davy", "dogs"] {
    raise(tab, [subject])
    lines.append(tab.texts(css(".openness")))
  }

  expect lines == [
    "He isn't ready to confide anything.",
    "He'll confide as near as 3 links.",
    "He'll confide as near as 2 links.",
    "He'll confide as near as 1 link.",
    "He'll confide as near as 1 link.",
    "He'd tell you all of it, if you named it.",
  ]
}
