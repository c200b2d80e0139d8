import test_tabs { css }
import ../playing { mark_on, open_bog, raise, suspect }

with test_tabs

test "each answer's clue is spelled out, and pencilled on the bog" {
  tab = open_bog()
  raise(tab, ["curlews", "the forge", "cutting turf", "the comet"])
  expect tab.texts(css(".clue")) == [
    "So Big Col and the electric are firm too.",
    "So Cousin Davy or the wireless must be at 2 links.",
    "So the chapel or the big wind must be at 1 link.",
    "This is part of it.",
  ]

  // In the bog's order: Big Col, the chapel, the electric, Davy, the wireless and the big wind. The
  // comet is the time at 1 link, so the big wind isn't, and so the chapel is.
  expect tab.texts(css(".stage .pencil")) == ["firm", "1", "firm", "2–4", "2–4", "2–3"]
}

test "pointing at a tussock picks out the subjects that he has tied to it" {
  tab = open_bog()
  raise(tab, ["the forge", "cutting turf"])
  expect tab.texts(css(".tied .name")) == ["the chapel", "the big wind"]
  tab.hover("the wireless")
  expect tab.texts(css(".tied .name")) == ["the forge"]
  tab.hover("Nan Tully")
  expect tab.count(css(".tied")) == 0
}

test "the notebook keeps one suspect of each kind, and a second press takes it back" {
  tab = open_bog()
  tab.click("Notebook")
  expect tab.has_text(css(".confided"), "Nothing yet")
  suspect(tab, ["Aunt Peg", "Nan Tully", "the mill", "the flood", "the flood", "a fire"])
  expect tab.texts(css(".guess [aria-pressed=true]")) == ["Nan Tully", "the mill", "a fire"]
  suspect(tab, ["a fire"])
  expect tab.texts(css(".guess [aria-pressed=true]")) == ["Nan Tully", "the mill"]
}

test "the notebook lists what he confides once, and strikes out what he denies" {
  tab = open_bog()
  raise(tab, ["curlews", "the forge", "curlews", "the forge"])
  tab.click("Notebook")
  expect tab.texts(css(".confided q")) == ["There's a thing I did once, but nothing was burned."]
  expect tab.texts(css(".guess s")) == ["a fire"]
}

test "the notebook shows only what you've felt or can work out" {
  tab = open_bog()
  raise(tab, ["the forge", "cutting turf"])
  tab.click("Notebook")
  expect tab.texts(css(".guess button:has(b) span"))
    == ["Cousin Davy", "the chapel", "the forge", "the big wind"]
  expect tab.texts(css(".guess b")) == ["2–4", "1–3", "3 links", "1–3"]
  expect tab.count(css(".confided q")) == 0 and tab.count(css(".guess s")) == 0
}

test "a step turns back from the notebook to the talk" {
  tab = open_bog()
  tab.click("Notebook")
  raise(tab, ["curlews"])
  expect tab.count(css(".him")) == 1
}

test "the notebook lists each lead from two links once" {
  tab = open_bog()
  raise(tab, ["the forge", "cutting turf", "the comet", "cutting turf"])
  tab.click("Notebook")
  expect tab.texts(css(".leads p")) == ["From cutting turf: the chapel or the big wind."]
}

test "ruling out five people settles the sixth, though he has never mentioned her" {
  tab = open_bog()
  raise(tab, ["the dry summer", "the electric"])
  tab.click("Ask after bees")
  raise(tab, ["Big Col", "the mill"])
  expect mark_on(tab, "Nan Tully") is none
  tab.click("Ask after boats")
  expect mark_on(tab, "Nan Tully") == "1" and not tab.has_text(css(".conversation"), "Nan")
}
