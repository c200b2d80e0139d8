import test_tabs { BrowserTab, css, wait }
import ../measuring { is_in_sight }
import ../playing {
  finish, follow_ups_left, gauges, kind_way, mark_on, offers, open_bog, raise, reload,
}

with test_tabs

fn latest(tab: BrowserTab, part: Str) -> List<Text> {
  tab.texts(css(".exchange:last-child {part}"))
}

fn sentences(tab: BrowserTab) -> Int { latest(tab, ".him")[0].bytes.count(it => it == '.') }

test "a follow-up is answered from where you stand, with the painful fact for its own closeness" {
  tab = open_bog()
  raise(tab, ["curlews", "cutting turf"])
  expect gauges(tab) == ["3", "13"] and follow_ups_left(tab) == "3"
  expect offers(tab) == ["Ask after the chapel", "Ask after the big wind", "Say nothing"]
  tab.click("Ask after the big wind")
  expect latest(tab, ".you") == ["“Were you here for the big wind?”"]
  expect latest(tab, ".gesture") == ["Over there, the ground quivers. He takes a moment."]
  expect sentences(tab) == 3
  expect latest(tab, ".clue") == ["So the school or cutting turf must be at 2 links."]
  expect latest(tab, ".confidence q")
    == ["I did a wrong thing once, but I never kept a letter from anyone."]
  expect gauges(tab) == ["3", "13"] and follow_ups_left(tab) == "2"
  expect offers(tab) == ["Say nothing"]
  expect tab.texts(css(".underfoot .name")) == ["cutting turf"]
  expect mark_on(tab, "the big wind") == "3 links"
}

test "a follow-up at one link costs 3, and gets one sentence" {
  tab = open_bog()
  raise(tab, ["curlews", "cutting turf"])
  tab.click("Ask after the chapel")
  expect sentences(tab) == 1 and tab.count(css(".confidence")) == 0
  expect mark_on(tab, "the chapel") == "1 link" and gauges(tab) == ["0", "13"]
}

test "a silence earns his trust and the fact that he held back, once on a tussock" {
  tab = open_bog()
  raise(tab, ["curlews"])
  expect offers(tab) == ["Ask after Big Col", "Ask after the electric"]
  raise(tab, ["cutting turf"])
  tab.click("Say nothing")
  expect gauges(tab) == ["5", "12"]
  expect latest(tab, "> p") == [
    "You say nothing.",
    "The two of you wait out the shudder. His grip loosens on the stick.",
    "Then, unasked: You can't put a thing back in your mouth.",
    "2 links Trust +2",
  ]

  expect offers(tab) == ["Ask after the chapel", "Ask after the big wind"]
  raise(tab, ["curlews", "cutting turf"])
  expect gauges(tab) == ["4", "10"] and not offers(tab).has("Say nothing")
}

test "a silence after a follow-up doesn't repeat what he has told you, or tell another's fact" {
  tab = open_bog()
  raise(tab, ["Big Col", "the dry summer"])
  expect latest(tab, ".confidence").size == 1 and gauges(tab) == ["4", "13"]
  tab.click("Ask after your father")
  expect sentences(tab) == 2 and gauges(tab) == ["3", "13"]
  tab.click("Say nothing")
  expect gauges(tab) == ["5", "12"] and tab.count(css(".confidence")) == 1
  expect offers(tab).is_empty()
}

test "there are three follow-ups, which earn nothing, and a reload or a second tab has them too" {
  tab = open_bog()
  other = open_bog()
  raise(tab, ["curlews"])
  tab.click("Ask after Big Col")
  expect sentences(tab) == 5 and gauges(tab) == ["4", "14"]
  raise(tab, ["the mill"])
  tab.click("Ask after boats")
  expect gauges(tab) == ["5", "13"]
  raise(tab, ["Big Col"])
  expect gauges(tab) == ["7", "12"]
  tab.click("Ask after dogs")
  raise(tab, ["the electric"])
  said = tab.texts(css(".exchange"))
  expect said.size == 7
  reload(tab)
  for it in [tab, other] {
    expect gauges(it) == ["9", "11"] and follow_ups_left(it) == "0" and offers(it).is_empty()
    expect it.texts(css(".exchange")) == said
  }
}

test "a silence is offered with just enough light to spare" {
  tab = open_bog()
  raise(tab, ["the forge"])
  for _ in 0..4 { raise(tab, ["curlews", "the forge"]) }

  expect gauges(tab)[1] == "6"
  tab.click("Say nothing")
  expect gauges(tab)[1] == "5" and tab.texts(css(".open .name")) == ["cutting turf"]
}

test "with no light to spare there's no silence, but there's still a follow-up" {
  tab = open_bog()
  for _ in 0..5 { raise(tab, ["curlews", "the forge"]) }

  expect gauges(tab)[1] == "5"
  expect offers(tab) == ["Ask after Cousin Davy", "Ask after the wireless"]
}

test "neither move is offered on the near bank or after the ending" {
  tab = open_bog()
  expect offers(tab).is_empty()
  raise(tab, kind_way[..5])
  raise(tab, ["his bicycle"])
  expect offers(tab).size > 1 and offers(tab).has("Say nothing")
  finish(tab, way: [])
  expect offers(tab).is_empty()
}

test "the keyboard reaches both moves, and the focus goes back to the talk" {
  tab = open_bog()
  raise(tab, ["curlews", "cutting turf"])
  tab.focus(css(".conversation"))
  for key in ["tab", "tab", "enter"] { tab.press(key) }

  expect mark_on(tab, "the big wind") == "3 links" and tab.is_focused(css(".conversation"))
  for key in ["tab", "space"] { tab.press(key) }

  expect gauges(tab) == ["5", "12"] and tab.is_focused(css(".conversation"))
}

test "either move turns back from the notebook to the talk" {
  tab = open_bog()
  raise(tab, ["curlews", "cutting turf"])
  tab.click("Notebook")
  tab.click(each("Ask after the chapel", "Say nothing"))
  expect tab.count(css(".exchange")) == 3 and tab.is_focused(css(".conversation"))
}

// Whether the latest exchange's first line is at the very top of the talk's box.
fn starts_at_the_top(tab: BrowserTab) -> Bool {
  wait(1s)
  line = tab.bounding_box(css(".exchange:last-child .you"))
  0.0 <= line.y - tab.bounding_box(css(".conversation")).y < 1.0
}

// The latest exchange is shown whole, or else as much of it as fits, from its first line.
fn has_followed(tab: BrowserTab) -> Bool {
  is_whole = [".you", ".clue"].all(part => is_in_sight(tab, ".exchange:last-child {part}"))
  is_whole or starts_at_the_top(tab)
}

test "on a phone, a new walk's talk starts at its first sentence, and then follows each move" {
  set_time_limit(3m)
  way_in = each("Reload", "New bog", "Walk it again")
  tab = open_bog(size: (375, 667))
  if way_in == "Reload" {
    reload(tab)
  } else if way_in == "New bog" {
    raise(tab, ["curlews"])
    for button in ["New bog", "Give it up"] { tab.click(button) }
  } else {
    finish(tab)
    tab.click("Walk it again")
  }

  expect is_in_sight(tab, ".opening p:first-child")
  raise(tab, [tab.texts(css(".open .name"))[0]])
  expect has_followed(tab)
  tab.click(offers(tab)[0])
  expect has_followed(tab)
}

test "on a phone, the last row's buttons leave room to read his answer" {
  set_time_limit(2m)
  tab = open_bog(size: (375, 667))
  raise(tab, ["the forge", "cutting turf", "the school", "boats", "the wireless", "the station"])
  expect offers(tab).size == 3 and tab.is_visible("Go to the gate")
  expect is_in_sight(tab, ".exchange:last-child .him")
  tab.click("Notebook")
  tab.click("Go to the gate")
  expect tab.is_visible("Walk him around it")
}

test "an exchange that's too tall for the talk is shown from its first line" {
  set_time_limit(3m)
  tab = open_bog(size: each((375, 667), (320, 568), (667, 375), (568, 320), (1360, 320)))
  raise(tab, ["curlews", "the forge"])
  expect latest(tab, ".you") == ["“What was the forge like?”"]
  expect starts_at_the_top(tab) and not is_in_sight(tab, ".exchange:last-child .clue")
}

test "an exchange that fits is shown whole" {
  tab = open_bog()
  raise(tab, ["curlews", "the forge"])
  expect is_in_sight(tab, ".exchange:last-child") and latest(tab, ".confidence").size == 1
}

test "on a phone, a tall exchange starts at its first line however you come to it" {
  set_time_limit(3m)
  way_in = each("a step", "the notebook", "a follow-up", "a reload", "another tab")
  tab = open_bog(size: (375, 667))
  mover = if way_in == "another tab" { open_bog(size: (375, 667)) } else { tab }
  raise(tab, ["curlews"])
  if way_in == "the notebook" { tab.click("Notebook") }
  if way_in == "a follow-up" {
    raise(tab, ["cutting turf"])
    tab.click("Ask after the big wind")
  } else {
    raise(mover, ["the forge"])
  }

  if way_in == "a reload" { reload(tab) }
  expect starts_at_the_top(tab) and is_in_sight(tab, ".exchange:last-child .him")
}

test "tall and short exchanges can take turns, whether or not you read on through a tall one" {
  set_time_limit(2m)
  tab = open_bog(size: (375, 667))
  raise(tab, ["curlews", "the forge"])
  if each(true, false) {
    tab.scroll_by(css(".conversation"), 0, 500)
    expect is_in_sight(tab, ".exchange:last-child .clue")
  }

  tab.click("Say nothing")
  expect is_in_sight(tab, ".exchange:last-child")
  raise(tab, ["curlews"])
  expect starts_at_the_top(tab)
}
