import test_tabs { css }
import ../playing { mark_on, marked, open_bog, raise, struck, suspect }

with test_tabs

test "each answer's clue is spelled out, and pencilled on the bog" {
  tab = open_bog()
  raise(tab, ["curlews", "the forge", "cutting turf", "the comet"])
  expect tab.texts(css(".clue")) == [
    "So Big Col and the electric are firm too.",
    "So Cousin Davy or the wireless must be at 2 links.",
    "So the chapel or the big wind must be at 1 link.",
    "This is part of it.",
  ]

  // In the bog's order: Big Col, the chapel, the electric, Davy, the wireless and the big wind. The
  // comet is the time at 1 link, so the big wind isn't, and so the chapel is.
  expect tab.texts(css(".stage .pencil")) == ["firm", "1", "firm", "2–4", "2–4", "2–3"]
}

test "pointing at a tussock picks out the subjects that he has tied to it" {
  tab = open_bog()
  raise(tab, ["the forge", "cutting turf"])
  expect tab.texts(css(".tied .name")) == ["the chapel", "the big wind"]
  tab.hover("the wireless")
  expect tab.texts(css(".tied .name")) == ["the forge"]
  tab.hover("Nan Tully")
  expect tab.count(css(".tied")) == 0
}

test "the notebook keeps one suspect of each kind, and a second press takes it back" {
  tab = open_bog()
  tab.click("Notebook")
  expect tab.has_text(css(".confided"), "Nothing yet")
  suspect(tab, ["Aunt Peg", "Nan Tully", "the mill", "the flood", "the flood", "a fire"])
  expect marked(tab) == ["Nan Tully", "the mill", "a fire"]
  suspect(tab, ["a fire"])
  expect marked(tab) == ["Nan Tully", "the mill"]
}

test "the notebook lists what he confides once, and strikes out what he denies" {
  tab = open_bog()
  raise(tab, ["curlews", "the forge", "curlews", "the forge"])
  tab.click("Notebook")
  expect tab.texts(css(".confided q")) == ["There's a thing I did once, but nothing was burned."]
  expect struck(tab, "What happened?") == ["a fire"]
}

test "the notebook shows only what you've felt or can work out" {
  tab = open_bog()
  raise(tab, ["the forge", "cutting turf"])
  tab.click("Notebook")
  expect tab.texts(css(".guess button:has(b) > span"))
    == ["Cousin Davy", "the chapel", "the forge", "the big wind"]
  expect tab.texts(css(".guess b")) == ["2–4", "1–3", "3 links", "1–3"]
  expect tab.count(css(".confided q")) == 0
  expect tab.texts(css(".guess s")) == ["Cousin Davy", "the forge"]
}

test "a step turns back from the notebook to the talk" {
  tab = open_bog()
  tab.click("Notebook")
  raise(tab, ["curlews"])
  expect tab.count(css(".him")) == 1
}

test "the notebook lists each lead from two links once" {
  tab = open_bog()
  raise(tab, ["the forge", "cutting turf"])
  tab.click("Notebook")
  expect tab.texts(css(".leads p")) == ["From cutting turf: the chapel or the big wind."]
  raise(tab, ["the comet", "cutting turf"])
  tab.click("Notebook")
  expect tab.texts(css(".leads p")) == ["From cutting turf: the chapel."]
}

test "ruling out five people settles the sixth, though he has never mentioned her" {
  tab = open_bog()
  raise(tab, ["the dry summer", "the electric"])
  tab.click("Ask after bees")
  raise(tab, ["Big Col", "the mill"])
  expect mark_on(tab, "Nan Tully") is none
  tab.click("Ask after boats")
  expect mark_on(tab, "Nan Tully") == "1" and not tab.has_text(css(".conversation"), "Nan")
}

test "a follow-up that rules out one of a lead's two settles the other, and strikes out its rivals" {
  tab = open_bog()
  raise(tab, ["curlews", "cutting turf"])
  tab.click("Ask after the big wind")
  expect mark_on(tab, "the chapel") == "1" and mark_on(tab, "the mill") is none
  tab.click("Notebook")
  expect tab.texts(css(".guess button:has(.raw)")) == ["the chapel 1"]
  expect struck(tab, "Where?")
    == ["the mill", "the school", "the dance hall", "the station", "the forge"]
  expect struck(tab, "Who?") == ["Big Col"]
    and struck(tab, "When?") == ["the big wind", "the electric"]
  expect tab.texts(css(".leads p")) == ["From cutting turf: the chapel."]
}

test "steps alone can settle a lead, and the guess is still yours to mark" {
  tab = open_bog()
  raise(tab, ["curlews", "cutting turf", "the school"])
  expect mark_on(tab, "the big wind") == "3" and mark_on(tab, "the chapel") == "1"
  tab.click("Notebook")
  expect tab.texts(css(".leads p")) == ["From cutting turf: the chapel."]
  expect marked(tab).is_empty()
  suspect(tab, ["the mill"])
  expect tab.texts(css(".guess [aria-pressed=true] s")) == ["the mill"]
}

test "a follow-up at two links gives a lead, and a silence gives none" {
  tab = open_bog()
  raise(tab, ["the forge"])
  tab.click("Ask after the wireless")
  raise(tab, ["cutting turf"])
  tab.click("Say nothing")
  tab.click("Notebook")
  expect tab.texts(css(".leads p")).map(lead => Text(lead.cut(':').0))
    == ["From the wireless", "From cutting turf"]
}

test "a lead that names two times strikes out the other four" {
  set_time_limit(2m)
  tab = open_bog(bog: 30)
  raise(tab, ["the winter he left"])
  if each(true, false) { raise(tab, ["Cousin Davy"]) } else { tab.click("Ask after Cousin Davy") }

  expect struck(tab, "When?") == ["the winter he left", "the big wind", "the electric", "the comet"]
  expect mark_on(tab, "the flood") == "1–3" and mark_on(tab, "the dry summer") == "1–3"
  expect ["the big wind", "the electric", "the comet"].all(time => mark_on(tab, time) is none)
}

test "what a lead of two times strikes out can settle an earlier lead" {
  set_time_limit(2m)
  tab = open_bog(bog: 987)
  raise(tab, ["Aunt Peg", "curlews"])
  tab.click("Notebook")
  expect tab.texts(css(".leads p")) == ["From curlews: your father or the flood."]
  expect struck(tab, "When?").is_empty()
  raise(tab, ["Big Col"])
  expect struck(tab, "When?")
    == ["the winter he left", "the flood", "the dry summer", "the electric"]
  expect mark_on(tab, "the flood") == "2–3" and mark_on(tab, "your father") == "1"
  expect struck(tab, "Who?") == ["your mother", "Aunt Peg", "Cousin Davy", "Nan Tully", "Big Col"]
  expect tab.texts(css(".leads p"))
    == ["From curlews: your father.", "From Big Col: the big wind or the comet."]
}
