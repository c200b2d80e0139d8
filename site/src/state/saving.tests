// What one tab saves, and what it does when it can't.
import test_tabs { css }
import ../playing {
  clumsy_way, ending, finish, gauges, marked, open_bog, raise, reload, suspect, visit,
}

with test_tabs

test "a walk and its notebook survive a reload, and a visit with no bog in the address" {
  tab = open_bog()
  raise(tab, ["curlews", "the forge"])
  said = tab.texts(css(".exchange"))
  tab.click("Notebook")
  suspect(tab, ["Aunt Peg"])
  reload(tab)
  expect gauges(tab) == ["4", "13"] and tab.texts(css(".exchange")) == said
  visit(tab, "/")
  expect tab.address() == "/?bog=7"
  expect marked(tab) == ["Aunt Peg"]
  suspect(tab, ["a bad fall"])
  reload(tab)
  expect marked(tab) == ["Aunt Peg", "a bad fall"]
}

test "looking at a friend's bog doesn't erase your own walk" {
  tab = open_bog()
  raise(tab, ["curlews"])
  visit(tab, "/?bog=8")
  expect gauges(tab) == ["2", "15"]
  visit(tab, "/?bog=7")
  expect gauges(tab) == ["4", "14"]
}

test "leaving a friend's bog for a new one doesn't erase your own walk" {
  tab = open_bog()
  raise(tab, ["curlews"])
  visit(tab, "/?bog=8")
  tab.click("New bog")
  visit(tab, "/?bog=7")
  expect gauges(tab) == ["4", "14"]
}

test "an ending can't be taken back by a reload, and is only counted once" {
  set_time_limit(2m)
  tab = open_bog()
  for _ in 0..2 {
    finish(tab)
    reload(tab)
    expect ending(tab) == "Good company"
    expect tab.texts(css(".found")) == ["Bog 7. You've found 1 of the 6 endings."]
    tab.click("Walk it again")
    reload(tab)
  }
}

test "an ending that you've found is still counted once its walk is erased" {
  set_time_limit(2m)
  tab = open_bog()
  finish(tab)
  for button in ["New bog", "Erase it"] { tab.click(button) }

  visit(tab, "/?bog=7")
  expect gauges(tab) == ["2", "15"]
  finish(tab, way: clumsy_way)
  expect ending(tab) == "Only a walk"
  expect tab.texts(css(".found")) == ["Bog 7. You've found 2 of the 6 endings."]
}

test "saved text that can't be read gives a fresh walk" {
  tab = open_bog()
  key = each("walk", "walks")
  diary = `{"bog": 7, "steps": [99]}`
  tab.store(:local, key, each("moss", diary, `{"diaries": [` + diary + "]}"))
  reload(tab)
  expect gauges(tab) == ["2", "15"]
}

test "the walk goes on when nothing can be saved" {
  tab = open_bog()
  tab.set_storage_full(true)
  raise(tab, ["curlews", "the mill"])
  expect gauges(tab) == ["5", "13"]
}

test "a walk isn't set back to its last save when there's no more room, and is saved once there is" {
  tab = open_bog()
  raise(tab, ["curlews"])
  tab.set_storage_full(true)
  raise(tab, ["the mill", "Big Col"])
  expect gauges(tab) == ["7", "12"]
  tab.set_storage_full(false)
  raise(tab, ["the electric"])
  reload(tab)
  expect gauges(tab) == ["9", "11"]
}
