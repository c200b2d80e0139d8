// Plays at random in several bogs and tabs, and compares what the page keeps with a plain record of
// it.
import random
import test_tabs { BrowserTab, css }
import ../playing {
  cross, finish, gauges, go_to_gate, marked, open_bog, step_onward, suspect, visit,
}

with test_tabs

type Act = follow(bog: Int) | step | mark | finish | walk_again | new_bog

const kinds: List<Act> = [:follow(7), :follow(8), :step, :mark, :finish, :walk_again, :new_bog]

// Every kind of act twice, in any order. These come from a seed, and aren't a test's parameter,
// since 200 sessions in Chromium take five minutes.
fn shuffled_acts(seed: Int) -> List<Act> {
  var acts = kinds + kinds, rng = random.new(seed)
  rng.shuffle(edit acts)
  acts
}

data Progress { steps: Int = 0, has_mark: Bool = false, is_over: Bool = false }

fn shown(tab: BrowserTab) -> Progress {
  Progress {
    steps: 15 - (gauges(tab)[1].to_int() else panic("the gauge has a number")),
    has_mark: not marked(tab).is_empty(),
    is_over: tab.count(css(".stage.over")) > 0,
  }
}

// `progress` is for the bog that the tab is in as the act begins.
fn perform(tab: BrowserTab, act: Act, edit progress: Progress) {
  match act {
    :follow(bog) => visit(tab, "/?bog={bog}")
    :step => if step_onward(tab) { progress.steps += 1 }
    :mark => if not progress.is_over {
      tab.click("Notebook")
      suspect(tab, ["Aunt Peg"])
      progress.has_mark = not progress.has_mark
    }
    :finish => if not progress.is_over {
      progress.steps += cross(tab)
      finish(tab, way: [])
      progress.is_over = true
    }
    :walk_again => if progress.is_over {
      tab.click("Walk it again")
      progress = Progress {}
    }
    :new_bog => {
      tab.click("New bog")
      if progress.steps > 0 {
        tab.click(if progress.is_over { "Erase it" } else { "Give it up" })
      }

      progress = Progress {}
    }
  }
}

// The tabs take turns. After each act, all of them have to show their bog's walk as it now stands.
fn play(tabs: [BrowserTab], acts: [Act]) {
  var kept = Map<Text, Progress>()
  for turn, act in acts {
    player = tabs[turn % tabs.size]
    perform(player, act, edit kept.get_or_insert(player.address(), Progress {}))
    for tab in tabs {
      expect shown(tab) == (kept.get(tab.address()) else Progress {})
    }
  }

  for address, progress in kept {
    visit(tabs[0], address)
    expect shown(tabs[0]) == progress
  }
}

test "each bog's walk is kept until you leave it, whatever you do in other bogs" {
  set_time_limit(5m)
  play([open_bog()], [Act.step] + shuffled_acts(each(0..6)))
}

test "two tabs share each bog's walk, and neither undoes what the other has done" {
  set_time_limit(5m)
  play([open_bog(), open_bog()], [Act.step, :step] + shuffled_acts(each(6..9)))
}

// A page that's frozen, or waiting behind the Back button, doesn't hear of what's saved meanwhile.
test "no kind of act undoes a walk that the tab hasn't heard of" {
  set_time_limit(5m)
  act = each(Act.step, :mark, :finish, :walk_again, :new_bog)
  tab = open_bog()
  var progress = Progress {}
  if act == :walk_again { perform(tab, :finish, edit progress) }
  if act == :finish { go_to_gate(tab) }
  tab.store(:local, "walks", `{"diaries":[{"bog":7,"steps":[1,2,3]}]}`, is_heard: false)
  if act == :finish { tab.click("Walk him around it") } else { perform(tab, act, edit progress) }

  expect shown(tab) == Progress { steps: 3 }
  visit(tab, "/?bog=7")
  expect shown(tab) == Progress { steps: 3 }
}
