import test_tabs { BrowserTab, css, wait }
import ../measuring { is_in_sight }
import ../playing { finish, latest, offers, open_bog, raise, reload, the_truth }

with test_tabs

// Whether the latest exchange's first line is at the very top of the talk's box.
fn starts_at_the_top(tab: BrowserTab) -> Bool {
  wait(1s)
  line = tab.bounding_box(css(".exchange:last-child .you"))
  0.0 <= line.y - tab.bounding_box(css(".conversation")).y < 1.0
}

// The latest exchange is shown whole, or else as much of it as fits, from its first line.
fn has_followed(tab: BrowserTab) -> Bool {
  is_whole = [".you", ".clue"].all(part => is_in_sight(tab, ".exchange:last-child {part}"))
  is_whole or starts_at_the_top(tab)
}

test "on a phone, a new walk's talk starts at its first sentence, and then follows each move" {
  set_time_limit(3m)
  way_in = each("Reload", "New bog", "Walk it again")
  tab = open_bog(size: (375, 667))
  if way_in == "Reload" {
    reload(tab)
  } else if way_in == "New bog" {
    raise(tab, ["curlews"])
    for button in ["New bog", "Give it up"] { tab.click(button) }
  } else {
    finish(tab)
    tab.click("Walk it again")
  }

  expect is_in_sight(tab, ".opening p:first-child")
  raise(tab, [tab.texts(css(".open .name"))[0]])
  expect has_followed(tab)
  tab.click(offers(tab)[0])
  expect has_followed(tab)
}

test "on a phone, the last row's buttons leave room to read his answer" {
  set_time_limit(2m)
  tab = open_bog(size: (375, 667))
  raise(tab, ["the forge", "cutting turf", "the school", "boats", "the wireless", "the station"])
  expect offers(tab).size == 3 and tab.is_visible("Go to the gate")
  expect is_in_sight(tab, ".exchange:last-child .him")
  tab.click("Notebook")
  tab.click("Go to the gate")
  expect tab.is_visible("Walk him around it")
}

test "an exchange that's too tall for the talk is shown from its first line" {
  set_time_limit(3m)
  tab = open_bog(size: each((375, 667), (320, 568), (667, 375), (568, 320), (1360, 320)))
  raise(tab, ["curlews", "the forge"])
  expect latest(tab, ".you") == ["“What was the forge like?”"]
  expect starts_at_the_top(tab) and not is_in_sight(tab, ".exchange:last-child .clue")
}

test "an exchange that fits is shown whole" {
  tab = open_bog()
  raise(tab, ["curlews", "the forge"])
  expect is_in_sight(tab, ".exchange:last-child") and latest(tab, ".confidence").size == 1
}

test "on a phone, a tall exchange starts at its first line however you come to it" {
  set_time_limit(3m)
  way_in = each("a step", "the notebook", "a follow-up", "a reload", "another tab")
  tab = open_bog(size: (375, 667))
  mover = if way_in == "another tab" { open_bog(size: (375, 667)) } else { tab }
  raise(tab, ["curlews"])
  if way_in == "the notebook" { tab.click("Notebook") }
  if way_in == "a follow-up" {
    raise(tab, ["cutting turf"])
    tab.click("Ask after the big wind")
  } else {
    raise(mover, ["the forge"])
  }

  if way_in == "a reload" { reload(tab) }
  expect starts_at_the_top(tab) and is_in_sight(tab, ".exchange:last-child .him")
}

test "tall and short exchanges can take turns, whether or not you read on through a tall one" {
  set_time_limit(2m)
  tab = open_bog(size: (375, 667))
  raise(tab, ["curlews", "the forge"])
  if each(true, false) {
    tab.scroll_by(css(".conversation"), 0, 500)
    expect is_in_sight(tab, ".exchange:last-child .clue")
  }

  tab.click("Say nothing")
  expect is_in_sight(tab, ".exchange:last-child")
  raise(tab, ["curlews"])
  expect starts_at_the_top(tab)
}

test "back from the notebook, the ending is in sight again, and the focus stays on the tab" {
  set_time_limit(2m)
  tab = open_bog(size: (375, 667))
  finish(tab, guess: the_truth, choice: "Name it")
  if each(false, true) { reload(tab) }
  expect is_in_sight(tab, ".farewell .you") and tab.is_focused(css(".farewell"))
  for leaf in ["Notebook", "The talk"] { tab.click(leaf) }

  expect is_in_sight(tab, ".farewell .you") and tab.is_focused("The talk")
}
