import test_tabs { BrowserTab, css }
import ../playing {
  finish, follow_ups_left, gauges, kind_way, latest, mark_on, offers, open_bog, raise, reload,
}

with test_tabs

fn sentences(tab: BrowserTab) -> Int { latest(tab, ".him")[0].bytes.count(it => it == '.') }

test "a follow-up is answered from where you stand, with the painful fact for its own closeness" {
  tab = open_bog()
  raise(tab, ["curlews", "cutting turf"])
  expect gauges(tab) == ["3", "13"] and follow_ups_left(tab) == "3"
  expect offers(tab) == ["Ask after the chapel", "Ask after the big wind", "Say nothing"]
  tab.click("Ask after the big wind")
  expect latest(tab, ".you") == ["“Were you here for the big wind?”"]
  expect latest(tab, ".gesture") == ["Over there, the ground quivers. He takes a moment."]
  expect sentences(tab) == 3
  expect latest(tab, ".clue") == ["So the school or cutting turf must be at 2 links."]
  expect latest(tab, ".confidence q")
    == ["I did a wrong thing once, but I never kept a letter from anyone."]
  expect gauges(tab) == ["3", "13"] and follow_ups_left(tab) == "2"
  expect offers(tab) == ["Say nothing"]
  expect tab.texts(css(".underfoot .name")) == ["cutting turf"]
  expect mark_on(tab, "the big wind") == "3 links"
}

test "a follow-up at one link costs 3, and gets one sentence" {
  tab = open_bog()
  raise(tab, ["curlews", "cutting turf"])
  tab.click("Ask after the chapel")
  expect sentences(tab) == 1 and tab.count(css(".confidence")) == 0
  expect mark_on(tab, "the chapel") == "1 link" and gauges(tab) == ["0", "13"]
}

test "a silence earns his trust and the fact that he held back, once on a tussock" {
  tab = open_bog()
  raise(tab, ["curlews"])
  expect offers(tab) == ["Ask after Big Col", "Ask after the electric"]
  raise(tab, ["cutting turf"])
  tab.click("Say nothing")
  expect gauges(tab) == ["5", "12"]
  expect latest(tab, "> p") == [
    "You say nothing.",
    "The two of you wait out the shudder. His grip loosens on the stick.",
    "Then, unasked: You can't put a thing back in your mouth.",
    "2 links Trust +2",
  ]

  expect offers(tab) == ["Ask after the chapel", "Ask after the big wind"]
  raise(tab, ["curlews", "cutting turf"])
  expect gauges(tab) == ["4", "10"] and not offers(tab).has("Say nothing")
}

test "a silence after a follow-up doesn't repeat what he has told you, or tell another's fact" {
  tab = open_bog()
  raise(tab, ["Big Col", "the dry summer"])
  expect latest(tab, ".confidence").size == 1 and gauges(tab) == ["4", "13"]
  tab.click("Ask after your father")
  expect sentences(tab) == 2 and gauges(tab) == ["3", "13"]
  tab.click("Say nothing")
  expect gauges(tab) == ["5", "12"] and tab.count(css(".confidence")) == 1
  expect offers(tab).is_empty()
}

test "there are three follow-ups, which earn nothing, and a reload or a second tab has them too" {
  tab = open_bog()
  other = open_bog()
  raise(tab, ["curlews"])
  tab.click("Ask after Big Col")
  expect sentences(tab) == 5 and gauges(tab) == ["4", "14"]
  raise(tab, ["the mill"])
  tab.click("Ask after boats")
  expect gauges(tab) == ["5", "13"]
  raise(tab, ["Big Col"])
  expect gauges(tab) == ["7", "12"]
  tab.click("Ask after dogs")
  raise(tab, ["the electric"])
  said = tab.texts(css(".exchange"))
  expect said.size == 7
  reload(tab)
  for it in [tab, other] {
    expect gauges(it) == ["9", "11"] and follow_ups_left(it) == "0" and offers(it).is_empty()
    expect it.texts(css(".exchange")) == said
  }
}

test "a silence is offered with just enough light to spare" {
  tab = open_bog()
  raise(tab, ["the forge"])
  for _ in 0..4 { raise(tab, ["curlews", "the forge"]) }

  expect gauges(tab)[1] == "6"
  tab.click("Say nothing")
  expect gauges(tab)[1] == "5" and tab.texts(css(".open .name")) == ["cutting turf"]
}

test "with no light to spare there's no silence, but there's still a follow-up" {
  tab = open_bog()
  for _ in 0..5 { raise(tab, ["curlews", "the forge"]) }

  expect gauges(tab)[1] == "5"
  expect offers(tab) == ["Ask after Cousin Davy", "Ask after the wireless"]
}

test "neither move is offered on the near bank or after the ending" {
  tab = open_bog()
  expect offers(tab).is_empty()
  raise(tab, kind_way[..5])
  raise(tab, ["his bicycle"])
  expect offers(tab).size > 1 and offers(tab).has("Say nothing")
  finish(tab, way: [])
  expect offers(tab).is_empty()
}

test "the keyboard reaches both moves, and the focus goes back to the talk" {
  tab = open_bog()
  raise(tab, ["curlews", "cutting turf"])
  tab.focus(css(".conversation"))
  for key in ["tab", "tab", "enter"] { tab.press(key) }

  expect mark_on(tab, "the big wind") == "3 links" and tab.is_focused(css(".conversation"))
  for key in ["tab", "space"] { tab.press(key) }

  expect gauges(tab) == ["5", "12"] and tab.is_focused(css(".conversation"))
}

test "either move turns back from the notebook to the talk" {
  tab = open_bog()
  raise(tab, ["curlews", "cutting turf"])
  tab.click("Notebook")
  tab.click(each("Ask after the chapel", "Say nothing"))
  expect tab.count(css(".exchange")) == 3 and tab.is_focused(css(".conversation"))
}
