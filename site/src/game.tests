import test_tabs { css }
import ./playing {
  ending, follow_ups_left, gauges, kind_way, marked, offers, open_bog, raise, reload, visit,
}
import ./rules/bog { Bog }

with test_tabs

test "a walk and its notebook survive a reload, and a visit with no bog in the address" {
  tab = open_bog()
  raise(tab, ["curlews", "the forge"])
  said = tab.texts(css(".exchange"))
  tab.click("Notebook")
  playing.suspect(tab, ["Aunt Peg"])
  reload(tab)
  expect gauges(tab) == ["4", "13"] and tab.texts(css(".exchange")) == said
  visit(tab, "/")
  expect tab.address() == "/?bog=7"
  expect marked(tab) == ["Aunt Peg"]
  playing.suspect(tab, ["a bad fall"])
  reload(tab)
  expect marked(tab) == ["Aunt Peg", "a bad fall"]
}

test "looking at a friend's bog doesn't erase your own walk" {
  tab = open_bog()
  raise(tab, ["curlews"])
  visit(tab, "/?bog=8")
  expect gauges(tab) == ["2", "15"]
  visit(tab, "/?bog=7")
  expect gauges(tab) == ["4", "14"]
}

test "leaving a friend's bog for a new one doesn't erase your own walk" {
  tab = open_bog()
  raise(tab, ["curlews"])
  visit(tab, "/?bog=8")
  tab.click("New bog")
  visit(tab, "/?bog=7")
  expect gauges(tab) == ["4", "14"]
}

test "with no bog in the address, you go on with the last walk that you moved in" {
  tab = open_bog()
  raise(tab, ["curlews"])
  visit(tab, "/?bog=4321")
  tab.click("Notebook")
  playing.suspect(tab, ["Aunt Peg"])
  visit(tab, "/?bog=8")
  visit(tab, "/")
  expect tab.address() == "/?bog=4321"
  tab.click("New bog")
  visit(tab, "/")
  expect tab.address() == "/?bog=7" and gauges(tab) == ["4", "14"]
}

test "an ending can't be taken back by a reload, and is only counted once" {
  set_time_limit(2m)
  tab = open_bog()
  for _ in 0..2 {
    playing.finish(tab)
    reload(tab)
    expect ending(tab) == "Good company"
    expect tab.texts(css(".found")) == ["Bog 7. You've found 1 of the 6 endings."]
    tab.click("Walk it again")
    reload(tab)
  }
}

test "a tab that was left open can't undo the steps and the ending made in another" {
  set_time_limit(2m)
  earlier = open_bog()
  raise(earlier, kind_way[..1])
  later = open_bog()
  playing.finish(later, way: kind_way[1..])
  raise(earlier, ["the mill"])
  reload(later)
  expect gauges(later) == ["10", "9"] and ending(later) == "Good company"
}

test "saved text that can't be read gives a fresh walk" {
  tab = open_bog()
  key = each("walk", "walks")
  diary = `{"bog": 7, "steps": [99]}`
  tab.store(:local, key, each("moss", diary, `{"diaries": [` + diary + "]}"))
  reload(tab)
  expect gauges(tab) == ["2", "15"]
}

test "the walk goes on when nothing can be saved" {
  tab = open_bog()
  tab.set_storage_full(true)
  raise(tab, ["curlews", "the mill"])
  expect gauges(tab) == ["5", "13"]
}

test "a walk isn't set back to its last save when there's no more room, and is saved once there is" {
  tab = open_bog()
  raise(tab, ["curlews"])
  tab.set_storage_full(true)
  raise(tab, ["the mill", "Big Col"])
  expect gauges(tab) == ["7", "12"]
  tab.set_storage_full(false)
  raise(tab, ["the electric"])
  reload(tab)
  expect gauges(tab) == ["9", "11"]
}

// This text is as the first release saved it. In bog 4321 he hid Big Col's letter at the forge, in
// the flood.
test "a walk that an earlier release saved comes back as it was" {
  tab = open_bog()
  tab.store(
    :local,
    "walk",
    `{"bog":4321,"steps":[0,1,2,3,7,12,16,20,24],"decision":"named_it",`
      + `"guess":{"person":"col","place":"forge","time":"flood","trouble":"letter"}}`,
  )
  tab.store(:local, "endings", `["told","only_a_walk"]`)
  visit(tab, "/")
  expect tab.texts(css(".tally .mark"))
    == ["firm", "firm", "3 links", "firm", "firm", "1 link", "firm", "firm", "firm"]
  expect tab.has_text(css(".reply"), "I was handed a letter at the forge, to bring to Big Col.")
  expect tab.texts(css(".found")) == ["Bog 4321. You've found 2 of the 6 endings."]
}

test "a walk that was saved before there were follow-ups or silences opens with both on offer" {
  tab = open_bog()
  diary = `{"bog":7,"steps":[1,5],"guess":{},"decision":"undecided"}`
  (key, text) = each(("walk", Text(diary)), ("walks", `{"diaries":[` + diary + "]}"))
  tab.store(:local, key, text)
  reload(tab)
  expect gauges(tab) == ["3", "13"] and follow_ups_left(tab) == "3"
  expect offers(tab) == ["Ask after the chapel", "Ask after the big wind", "Say nothing"]
}

test "the first release's walk outlasts a move in another bog, and stays gone once it's given up" {
  tab = open_bog()
  tab.store(:local, "walk", `{"bog":4321,"steps":[0,1]}`)
  reload(tab)
  raise(tab, ["curlews"])
  visit(tab, "/?bog=4321")
  expect gauges(tab) == ["6", "13"]
  tab.click("New bog")
  tab.click("Give it up")
  visit(tab, "/?bog=4321")
  expect gauges(tab) == ["2", "15"]
}

// The page runs as JavaScript, and the test that holds every bog to its history doesn't.
test "an address gives the bog with that number" {
  number = each(1, 4321, 9999)
  tab = open_bog(bog: number)
  expect tab.texts(css(".tussock .name")) == Bog.numbered(number).layout.map(it => Text(it.label))
  expect tab.address() == "/?bog={number}"
}
