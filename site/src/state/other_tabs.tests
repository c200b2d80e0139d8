// Two tabs in one bog share its walk. random_play.tests has them take turns at every kind of act.
import test_tabs { css }
import ../playing { ending, finish, gauges, kind_way, offers, open_bog, raise, reload }

with test_tabs

test "a tab that was left open can't undo the steps and the ending made in another" {
  set_time_limit(2m)
  earlier = open_bog()
  raise(earlier, kind_way[..1])
  later = open_bog()
  finish(later, way: kind_way[1..])
  raise(earlier, ["the mill"])
  reload(later)
  expect gauges(later) == ["10", "9"] and ending(later) == "Good company"
}

test "two tabs share a silence and a follow-up, and neither can make one twice" {
  (first, second) = (open_bog(), open_bog())
  raise(first, ["curlews", "cutting turf"])
  second.click("Say nothing")
  expect offers(first) == ["Ask after the chapel", "Ask after the big wind"]
  first.click("Ask after the chapel")
  expect offers(second).is_empty() and gauges(second) == ["2", "12"]
  expect second.texts(css(".exchange")) == first.texts(css(".exchange"))
}

// A page that's frozen, or waiting behind the Back button, doesn't hear of what's saved meanwhile.
test "a follow-up or a silence is dropped if the tab hasn't heard of one made meanwhile" {
  (missed, move, trust, light) = each(
    (`{"silence":2}`, "Ask after the chapel", "5", "12"),
    (`{"follow_up":[2,"chapel"]}`, "Say nothing", "0", "13"),
  )
  tab = open_bog()
  raise(tab, ["curlews", "cutting turf"])
  saved = `{"diaries":[{"bog":7,"steps":[1,5],"asides":[` + missed + "]}]}"
  tab.store(:local, "walks", saved, is_heard: false)
  tab.click(move)
  expect gauges(tab) == [trust, light]
  reload(tab)
  expect gauges(tab) == [trust, light]
}
