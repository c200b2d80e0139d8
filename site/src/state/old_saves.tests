// What earlier releases saved still opens as it was.
import test_tabs { css }
import ../playing { follow_ups_left, gauges, offers, open_bog, raise, reload, visit }

with test_tabs

// This text is as the first release saved it. In bog 4321 he hid Big Col's letter at the forge, in
// the flood.
test "a walk that an earlier release saved comes back as it was" {
  tab = open_bog()
  tab.store(
    :local,
    "walk",
    `{"bog":4321,"steps":[0,1,2,3,7,12,16,20,24],"decision":"named_it",`
      + `"guess":{"person":"col","place":"forge","time":"flood","trouble":"letter"}}`,
  )
  tab.store(:local, "endings", `["told","only_a_walk"]`)
  visit(tab, "/")
  expect tab.texts(css(".tally .mark"))
    == ["firm", "firm", "3 links", "firm", "firm", "1 link", "firm", "firm", "firm"]
  expect tab.has_text(css(".reply"), "I was handed a letter at the forge, to bring to Big Col.")
  expect tab.texts(css(".found")) == ["Bog 4321. You've found 2 of the 6 endings."]
}

test "a walk that was saved before there were follow-ups or silences opens with both on offer" {
  tab = open_bog()
  diary = `{"bog":7,"steps":[1,5],"guess":{},"decision":"undecided"}`
  (key, text) = each(("walk", Text(diary)), ("walks", `{"diaries":[` + diary + "]}"))
  tab.store(:local, key, text)
  reload(tab)
  expect gauges(tab) == ["3", "13"] and follow_ups_left(tab) == "3"
  expect offers(tab) == ["Ask after the chapel", "Ask after the big wind", "Say nothing"]
}

test "the first release's walk outlasts a move in another bog, and stays gone once it's given up" {
  tab = open_bog()
  tab.store(:local, "walk", `{"bog":4321,"steps":[0,1]}`)
  reload(tab)
  raise(tab, ["curlews"])
  visit(tab, "/?bog=4321")
  expect gauges(tab) == ["6", "13"]
  tab.click("New bog")
  tab.click("Give it up")
  visit(tab, "/?bog=4321")
  expect gauges(tab) == ["2", "15"]
}

test "the first release's walk is passed over once a later release has saved its own" {
  tab = open_bog()
  tab.store(:local, "walk", `{"bog":7,"steps":[1,5]}`)
  tab.store(:local, "walks", `{"diaries":[{"bog":7,"steps":[3]}]}`)
  reload(tab)
  expect tab.texts(css(".underfoot .name")) == ["Big Col"] and gauges(tab) == ["4", "14"]
}
