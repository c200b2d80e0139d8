import test_tabs { css, wait }
import ./playing {
  ending, finish, gauges, kind_way, latest, mark_on, open_bog, raise, refusal, suspect, the_truth,
}

with test_tabs

test "the walk begins on the bank, with only the first row open" {
  tab = open_bog()
  expect gauges(tab) == ["2", "15"]
  expect tab.count(css(".tussock")) == 27 and tab.count(css(".stage .mark")) == 0
  expect tab.texts(css(".open .tag"))
    == ["the forge", "curlews", "the mill", "Big Col", "the dry summer"]
}

test "the first walk in README.md goes as it's shown there" {
  set_time_limit(2m)
  tab = open_bog()
  raise(tab, ["curlews"])
  expect mark_on(tab, "curlews") == "firm" and gauges(tab)[0] == "4"
  raise(tab, ["cutting turf"])
  expect latest(tab, ".gesture")[0].starts_with("The ground shudders.") and gauges(tab)[0] == "3"
  expect latest(tab, ".clue") == ["So the chapel or the big wind must be at 1 link."]
  tab.click("Ask after the big wind")
  expect mark_on(tab, "the big wind") == "3 links" and mark_on(tab, "the chapel") == "1"
  tab.click("Say nothing")
  expect latest(tab, ".confidence q") == ["You can't put a thing back in your mouth."]
  expect gauges(tab)[0] == "5"
  way = ["your mother", "the fiddle", "potatoes", "the winter he left"]
  finish(tab, way: way, guess: the_truth, choice: "Name it")
  expect way.all(subject => mark_on(tab, subject) == "firm") and gauges(tab)[0] == "10"
  expect ending(tab) == "Out of the ground"
}

test "each step shows its links, its answer and what it did to his trust" {
  tab = open_bog()
  raise(tab, ["curlews", "the forge", "cutting turf", "the comet", "the mill"])
  expect tab.texts(css(".tally .mark")) == ["firm", "3 links", "2 links", "1 link", "4 links"]
  expect tab.texts(css(".tally > span"))
    == ["Trust +2", "Trust holds", "Trust −1", "Trust −3", "Trust +1"]
  expect tab.texts(css(".him")).map(answer => answer.bytes.count(it => it == '.'))
    == [5, 3, 2, 1, 4]
  expect tab.texts(css(".him"))[2]
    == "“We drew ten loads of turf a year to the chapel. We never got the turf home, the autumn of the big wind.”"
  expect gauges(tab) == ["1", "10"]
  expect tab.count(css(".pips .lit")) == 1 + 10 + 3
  expect tab.texts(css(".stage .mark")) == ["3 links", "firm", "4 links", "2 links", "1 link"]
}

test "each step shows your question about its subject, and what the ground did" {
  tab = open_bog()
  raise(tab, ["Big Col", "the electric", "Aunt Peg", "Nan Tully"])
  expect tab.texts(css(".you")) == [
    "“Was Big Col really that big?”",
    "“Do you remember the electric coming?”",
    "“Do you ever hear from Aunt Peg?”",
    "“Who's Nan Tully, exactly?”",
  ]

  expect tab.texts(css(".gesture"))[1..] == [
    "Nothing stirs. He very nearly smiles.",
    "The ground shudders. He walks a bit faster.",
    "The whole bog heaves. His jaw sets.",
  ]
}

test "he keeps a painful fact back, and volunteers it once he trusts you" {
  tab = open_bog()
  raise(tab, ["curlews", "cutting turf"])
  expect tab.count(css(".confidence")) == 0
  raise(tab, ["the school", "your mother", "cutting turf"])
  expect tab.texts(css(".confidence q")) == ["You can't put a thing back in your mouth."]
}

test "a step that can't be taken costs nothing, and the page says why" {
  tab = open_bog()
  tab.click("bees")
  expect tab.has_text(css(".refusal"), "too far")
  tab.double_click("curlews")
  expect tab.has_text(css(".refusal"), "standing on that one")
  expect gauges(tab) == ["4", "14"]
  tab.click("the mill")
  expect refusal(tab) is none
}

test "the note about a refused step outlasts a mark, and goes with a follow-up or a silence" {
  too_far = "That's too far to step. Choose a pale label beside you."
  tab = open_bog()
  raise(tab, ["curlews", "cutting turf", "bees"])
  expect refusal(tab) == too_far
  tab.click("Notebook")
  suspect(tab, ["Aunt Peg", "stolen money"])
  expect refusal(tab) == too_far
  tab.click("Ask after the big wind")
  expect refusal(tab) is none
  raise(tab, ["bees"])
  expect refusal(tab) == too_far
  tab.click("Say nothing")
  expect refusal(tab) is none and gauges(tab) == ["5", "12"]
}

test "when the light runs short, the page turns you toward the gate" {
  tab = open_bog()
  for _ in 0..5 { raise(tab, ["the mill", "Big Col"]) }

  expect tab.texts(css(".open .tag")) == ["the chapel", "the electric"]
  tab.click("the dry summer")
  expect tab.has_text(css(".refusal"), "The light is going")
}

test "on a phone, a whole walk fits, and the story is shown from its beginning" {
  set_time_limit(2m)
  tab = open_bog(size: (375, 667))
  raise(tab, kind_way)
  expect not tab.overflows_horizontally(css("html"))
  tab.click("Go to the gate")
  expect not tab.overflows_horizontally(css("dialog"))
  suspect(tab, the_truth)
  tab.click("Name it")
  wait(1s)
  expect tab.bounding_box(css(".farewell .you")).y >= tab.bounding_box(css(".conversation")).y
  expect tab.is_focused(css(".farewell"))
}

test "the keyboard reaches only the tussocks that can be stepped on" {
  tab = open_bog()
  for key in ["tab", "tab", "enter", "tab", "tab", "enter"] { tab.press(key) }

  expect tab.texts(css(".underfoot .name")) == ["cutting turf"]
}

test "clicking about at random never breaks the page" {
  set_time_limit(2m)
  open_bog().run_random_steps(60)
}
