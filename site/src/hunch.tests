// The forge's own denial is of a fire, and the big wind's is of a hidden letter.
import test_tabs { BrowserTab, css, in_row }
import ./playing { gauges, marked, open_bog, raise, reload, struck, suspect }

with test_tabs

const no_fire = "There's a thing I did once, but nothing was burned."
const no_fall = "I did harm once, but nobody fell or broke a bone."
const no_money = "I have something to answer for, but I never stole a penny."
const no_promise = "Whatever else I did, I never promised to come and then stayed away."

const to_the_forge = ["curlews", "the forge"]

fn mark(tab: BrowserTab, trouble: Str) {
  tab.click("Notebook")
  suspect(tab, [trouble])
}

fn volunteered(tab: BrowserTab) -> List<Text> {
  tab.click("The talk")
  tab.texts(css(".confidence q"))
}

fn with_a_fall_denied() -> BrowserTab {
  tab = open_bog()
  mark(tab, "a bad fall")
  raise(tab, to_the_forge)
  tab
}

test "he denies the trouble that you've marked, which is struck out and stays marked" {
  tab = with_a_fall_denied()
  expect volunteered(tab) == [no_fall] and gauges(tab) == ["4", "13"]
  expect struck(tab, "What happened?") == ["a bad fall"] and marked(tab) == ["a bad fall"]
  expect tab.texts(css(".confided q")) == [no_fall]
}

test "with no mark, one that was taken back or the true trouble marked, he gives his own denial" {
  presses: List<List<Str>> = [[], ["a bad fall", "a bad fall"], ["a secret told"]]
  tab = open_bog()
  for trouble in presses[each(0..3)] { mark(tab, trouble) }

  raise(tab, to_the_forge)
  expect volunteered(tab) == [no_fire] and struck(tab, "What happened?") == ["a fire"]
}

test "back on a tussock, he passes over a mark that he has denied, and answers a new one" {
  tab = with_a_fall_denied()
  raise(tab, to_the_forge)
  mark(tab, "stolen money")
  raise(tab, to_the_forge)
  expect volunteered(tab) == [no_fall, no_fire, no_money] and gauges(tab) == ["4", "9"]
  expect struck(tab, "What happened?") == ["a fire", "stolen money", "a bad fall"]
}

test "a follow-up answers the mark, and a painful fact at two links doesn't" {
  tab = open_bog()
  raise(tab, ["curlews", "cutting turf"])
  mark(tab, "stolen money")
  tab.click("Ask after the big wind")
  expect volunteered(tab) == [no_money] and gauges(tab) == ["3", "13"]
  mark(tab, "a fire")
  tab.click("Say nothing")
  expect volunteered(tab) == [no_money, "You can't put a thing back in your mouth."]
  expect struck(tab, "What happened?") == ["stolen money"]
}

test "a silence answers the mark as it is then, and not as it was at the step" {
  tab = open_bog()
  mark(tab, "a bad fall")
  raise(tab, ["the forge"])
  expect volunteered(tab).is_empty() and gauges(tab) == ["2", "14"]
  mark(tab, "a broken promise")
  tab.click("Say nothing")
  expect volunteered(tab) == [no_promise] and gauges(tab) == ["4", "13"]
  expect struck(tab, "What happened?") == ["a broken promise"]
}

test "a new mark costs nothing and rewrites nothing, even after a reload or in another tab" {
  set_time_limit(2m)
  earlier = open_bog()
  tab = with_a_fall_denied()
  said = tab.texts(css(".exchange"))
  mark(tab, "stolen money")
  expect tab.count(css(".notebook")) == 1 and volunteered(tab) == [no_fall]
  reload(tab)
  for it in [tab, earlier, open_bog()] {
    expect it.texts(css(".exchange")) == said and gauges(it) == ["4", "13"]
    expect marked(it) == ["stolen money"] and struck(it, "What happened?") == ["a bad fall"]
  }
}

test "he answers a mark that was made in another tab" {
  (first, second) = (open_bog(), open_bog())
  raise(first, ["curlews"])
  mark(second, "a bad fall")
  raise(first, ["the forge"])
  expect volunteered(first) == [no_fall] and volunteered(second) == [no_fall]
}

test "a walk that was saved before he answered hunches keeps its talk, and then he answers" {
  tab = open_bog()
  diary = `{"bog":7,"steps":[1,0],"asides":[],"guess":{"trouble":"fall"},"decision":"undecided"}`
  (key, text) = each(("walk", Text(diary)), ("walks", `{"diaries":[` + diary + "]}"))
  tab.store(:local, key, text)
  reload(tab)
  expect volunteered(tab) == [no_fire]
  raise(tab, to_the_forge)
  expect volunteered(tab) == [no_fire, no_fall]
  reload(tab)
  expect volunteered(tab) == [no_fire, no_fall]
}

test "the notebook and the help say that he may speak to your mark" {
  tab = open_bog()
  tab.click("Notebook")
  expect tab.texts(in_row("What happened?", css(".hint")))
    == ["He may speak to the trouble that you've marked."]
  tab.click("How to cross")
  expect tab.has_text(css(".help .hunch"), "he may speak to the trouble that you've marked")
}
