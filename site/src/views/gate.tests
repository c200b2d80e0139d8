import test_tabs { css }
import ../playing {
  clumsy_way, ending, finish, gauges, go_to_gate, go_under, kind_way, marked, offers, open_bog,
  raise, refusal, reload, the_truth,
}

with test_tabs

test "naming it rightly, with his trust, brings out the story" {
  tab = open_bog()
  finish(tab, guess: the_truth, choice: "Name it")
  expect ending(tab) == "Out of the ground" and tab.count(css(".openness")) == 0
  expect tab.texts(css(".farewell .you"))
    == ["“Nan Tully, the chapel and the comet. It was a secret told. Wasn't it?”"]
  expect tab.has_text(
    css(".reply"),
    "It was the year of the comet. There was a thing Nan Tully told me",
  )
  expect tab.count(css(".tussock.open")) == 0 and tab.count(css("dialog")) == 0
}

test "naming it rightly without his trust gets two words" {
  tab = open_bog()
  finish(tab, way: clumsy_way, guess: the_truth, choice: "Name it")
  expect ending(tab) == "Too soon" and tab.texts(css(".reply")) == ["“It was.”"]
  expect tab.has_text(css(".epilogue"), "You have it right")
}

test "naming the wrong thing is denied" {
  tab = open_bog()
  finish(tab, guess: ["Nan Tully", "the chapel", "the comet", "a fire"], choice: "Name it")
  expect ending(tab) == "The wrong grave" and tab.has_text(css(".reply"), "No.")
  expect tab.has_text(css(".epilogue"), "Whatever is down there will keep.")
}

test "you name it in your own voice, while he and the caption keep theirs" {
  set_time_limit(2m)
  tab = open_bog(bog: 9)
  finish(
    tab,
    way: ["the forge", "Cousin Davy", "the wireless", "his bicycle", "the dry summer", "Aunt Peg"],
    guess: ["your mother", "the chapel", "the winter he left", "a bad fall"],
    choice: "Name it",
  )
  if each(false, true) { reload(tab) }
  expect tab.texts(css(".farewell .you"))
    == ["“Mam, the chapel and the winter you moved away. It was a bad fall. Wasn't it?”"]
  expect ending(tab) == "Out of the ground"
  expect tab.has_text(css(".reply"), "with your mother at the top of it")
  tab.click("Look under the bog")
  expect tab.texts(css(".truth"))
    == ["Your mother, the chapel and the winter he left. It was a bad fall."]
}

test "a wrong guess is in your own voice too" {
  set_time_limit(2m)
  tab = open_bog()
  finish(tab, guess: ["your father", "the mill", "the flood", "a fire"], choice: "Name it")
  expect tab.texts(css(".farewell .you"))
    == ["“Dad, the mill and the flood. It was a fire. Wasn't it?”"]
  expect ending(tab) == "The wrong grave"
}

test "half a guess can't be named, but three subjects are enough to walk him around it" {
  tab = open_bog()
  go_to_gate(tab, guess: the_truth[..3])
  expect tab.is_disabled("Name it")
  tab.click("Walk him around it")
  expect ending(tab) == "The long way round" and tab.count(css(".reply")) == 0
  expect tab.has_text(css(".epilogue"), "You know where it lies")
}

test "keeping silent with no guess is warm or cold by his trust" {
  (way, title) = each((kind_way, "Good company"), (clumsy_way, "Only a walk"))
  tab = open_bog()
  finish(tab, way: way)
  expect ending(tab) == title
}

// A reload plays the choice again from the guess, so a later guess would change his reply.
test "once you've named it, your guess can't be changed, and a reload gives the same reply" {
  tab = open_bog()
  finish(tab, guess: ["Nan Tully", "the chapel", "the comet", "a fire"], choice: "Name it")
  tab.click("Notebook")
  expect tab.count(css(".guess button")) == 24 and tab.count(css(".guess button:enabled")) == 0
  reload(tab)
  expect tab.texts(css(".reply")) == ["“No. That's not how it was.”"]
}

test "you can turn back from the gate, and your guess is kept" {
  tab = open_bog()
  go_to_gate(tab, guess: ["Nan Tully"])
  tab.press("escape")
  raise(tab, ["the winter he left"])
  tab.click("the gate")
  expect tab.texts(css("dialog [aria-pressed=true]")) == ["Nan Tully"]
  tab.click("Not yet")
  expect ending(tab) is none and gauges(tab) == ["10", "8"]
}

test "you can linger in the last row until the light has gone, and still choose" {
  set_time_limit(2m)
  tab = open_bog()
  raise(tab, kind_way)
  expect tab.texts(css(".onward .hint")) == ["There's light to linger by."]
  tab.click("Go to the gate")
  expect tab.is_visible("Mark what you think is down there. His trust stands at 10.")
  tab.click("Not yet")
  for _ in 0..4 { raise(tab, ["the winter he left", "the flood"]) }

  expect gauges(tab)[1] == "1"
  expect tab.texts(css(".onward .hint")) == ["There's light to linger by."]
  raise(tab, ["the winter he left"])
  expect tab.texts(css(".onward .hint")) == ["The light has gone."]
  expect tab.count(css(".tussock.open")) == 0
  expect offers(tab) == ["Ask after your mother", "Ask after dogs"]
  finish(tab, way: [])
  expect ending(tab) == "Good company"
}

test "after the ending a step is refused, and looking under the bog lasts until a reload" {
  set_time_limit(2m)
  tab = open_bog()
  finish(tab)
  expect tab.texts(css(".farewell .you")) == ["“Will I put the kettle on?”"]
  raise(tab, ["bees"])
  expect refusal(tab) == "The walk is over." and gauges(tab) == ["10", "9"]
  go_under(tab)
  expect refusal(tab) is none
  reload(tab)
  expect tab.count(css(".stage.under")) == 0 and tab.is_visible("Look under the bog")
}

test "the gate can't be reached from the middle of the bog" {
  tab = open_bog()
  raise(tab, kind_way[..5])
  tab.click("the gate")
  expect tab.count(css("dialog")) == 0 and tab.has_text(css(".refusal"), "too far")
}

test "a new walk forgets the last one, in the same bog or in another" {
  set_time_limit(2m)
  (button, is_same) = each(("Walk it again", true), ("Another bog", false))
  tab = open_bog()
  layout = tab.texts(css(".tussock .name"))
  finish(tab, guess: the_truth, choice: "Name it")
  tab.click(button)
  expect gauges(tab) == ["2", "15"] and tab.count(css(".exchange")) == 0
  expect (tab.texts(css(".tussock .name")) == layout) == is_same
  expect marked(tab).is_empty()
}

test "under the bog are the event, and each subject's chain down to it" {
  tab = open_bog()
  finish(tab)
  expect tab.count(css(".truth")) == 0
  tab.click("Look under the bog")
  expect tab.texts(css(".truth")) == ["Nan Tully, the chapel and the comet. It was a secret told."]
  expect tab.count(css(".stage .mark.raw")) == 3 and tab.count(css(".stage .mark.firm")) == 10
  tab.focus("the mill")
  expect tab.texts(css(".tied .name")) == ["the mill", "the comet", "Aunt Peg", "boats"]
  tab.click("Another bog")
  expect tab.count(css(".truth")) == 0 and tab.count(css(".stage .mark")) == 0
}
