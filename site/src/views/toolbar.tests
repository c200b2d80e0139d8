import test_tabs { css }
import ../playing { ending, finish, gauges, marked, open_bog, raise, reload, suspect, visit }

with test_tabs

test "the help gives the figures that the walk goes by" {
  tab = open_bog()
  tab.click("How to cross")
  expect tab.texts(css(".grounds .mark")) == ["firm", "4 links", "3 links", "2 links", "1 link"]
  expect tab.texts(css(".grounds li > span")) == [
    "Trust +2, once.",
    "Trust +1, once.",
    "Trust holds. With a trust of 3, he says what it wasn't.",
    "Trust −1, every time. With a trust of 5, he shows the mark that it left.",
    "Trust −3, every time. With a trust of 7, he admits to part of it.",
  ]

  expect tab.has_text(css(".following-up"), "You have 3 follow-ups, and they take no light.")
  expect tab.has_text(css(".saying-nothing"), "His trust rises by 2,")
  expect tab.has_text(css(".help"), "a careful player can sometimes rule out more.")
  tab.click("Close")
  expect tab.count(css("dialog")) == 0
}

test "a walk that's under way is only given up when you say so" {
  tab = open_bog()
  raise(tab, ["curlews"])
  tab.click("New bog")
  tab.click("Walk on")
  expect gauges(tab) == ["4", "14"] and tab.address() == "/?bog=7"
  tab.click("New bog")
  tab.click("Give it up")
  expect gauges(tab) == ["2", "15"] and tab.address() != "/?bog=7"
}

test "a finished walk is only erased when you say so" {
  set_time_limit(2m)
  tab = open_bog()
  finish(tab)
  said = tab.texts(css(".exchange"))
  tab.click("New bog")
  expect tab.is_visible("Erase this finished walk?")
  if each(true, false) { tab.click("Keep it") } else { tab.press("escape") }

  expect tab.texts(css(".exchange")) == said
  reload(tab)
  expect tab.texts(css(".exchange")) == said and ending(tab) == "Good company"
  tab.click("New bog")
  tab.click("Erase it")
  expect gauges(tab) == ["2", "15"] and tab.address() != "/?bog=7"
}

test "on the near bank, New bog asks nothing" {
  tab = open_bog()
  tab.click("New bog")
  expect tab.count(css("dialog")) == 0 and tab.address() != "/?bog=7"
}

test "a mark alone isn't a move, so New bog erases it without asking" {
  tab = open_bog()
  tab.click("Notebook")
  expect tab.texts(css(".leads p")) == ["None yet. Look for subjects at 2 links."]
  suspect(tab, ["Aunt Peg"])
  tab.click("New bog")
  expect tab.count(css("dialog")) == 0 and tab.address() != "/?bog=7"
  visit(tab, "/?bog=7")
  expect marked(tab).is_empty()
}

test "the sound begins off, and the walk goes on with it on" {
  tab = open_bog()
  tab.click("Turn the sound on")
  raise(tab, ["curlews", "the comet"])
  expect gauges(tab) == ["1", "13"]
  raise(tab, ["cutting turf"])
  tab.click("Ask after the big wind")
  expect tab.count(css(".him")) == 4
  tab.click("Turn the sound off")
  expect tab.is_visible("Turn the sound on")
}
