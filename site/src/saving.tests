// Plays at random in several bogs, and compares what the page keeps with a plain record of it.
import random
import test_tabs { BrowserTab, css }
import ./playing { gauges, open_bog, raise, suspect }

with test_tabs

type Act = follow(bog: Int) | step | mark | finish | walk_again | new_bog

const kinds: List<Act> = [:follow(7), :follow(8), :step, :mark, :finish, :walk_again, :new_bog]

// Every kind of act twice, in any order. These come from a seed, and aren't a test's parameter,
// since 200 sessions in Chromium take five minutes.
fn shuffled_acts(seed: Int) -> List<Act> {
  var acts = kinds + kinds, rng = random.new(seed)
  rng.shuffle(edit acts)
  acts
}

data Progress { steps: Int = 0, has_mark: Bool = false, is_over: Bool = false }

fn shown(tab: BrowserTab) -> Progress {
  tab.click("Notebook")
  Progress {
    steps: 15 - (gauges(tab)[1].to_int() else panic("the gauge has a number")),
    has_mark: tab.count(css(".guess [aria-pressed=true]")) > 0,
    is_over: tab.count(css(".stage.over")) > 0,
  }
}

// Takes the farthest step that's open, if there is one.
fn go_on(tab: BrowserTab, edit progress: Progress) {
  subject = tab.texts(css(".tussock.open .name")).last() else return
  raise(tab, [subject])
  progress.steps += 1
}

// `progress` is for the bog that the tab is in as the act begins.
fn perform(tab: BrowserTab, act: Act, edit progress: Progress) {
  match act {
    :follow(bog) => tab.visit("/?bog={bog}")
    :step => go_on(tab, edit progress)
    :mark => if not progress.is_over {
      tab.click("Notebook")
      suspect(tab, ["Aunt Peg"])
      progress.has_mark = not progress.has_mark
    }
    :finish => if not progress.is_over {
      while tab.count(css(".gate.open")) == 0 { go_on(tab, edit progress) }

      tab.click("Go to the gate")
      tab.click("Walk him around it")
      progress.is_over = true
    }
    :walk_again => if progress.is_over {
      tab.click("Walk it again")
      progress = Progress {}
    }
    :new_bog => {
      tab.click("New bog")
      if progress.steps > 0 and not progress.is_over { tab.click("Give it up") }
      progress = Progress {}
    }
  }
}

test "each bog's walk is kept until you leave it, whatever you do in other bogs" {
  set_time_limit(5m)
  tab = open_bog()
  var kept = Map<Text, Progress>()
  for act in [Act.step] + shuffled_acts(each(0..6)) {
    perform(tab, act, edit kept.get_or_insert(tab.address(), Progress {}))
    expect shown(tab) == (kept.get(tab.address()) else Progress {})
  }

  for address, progress in kept {
    tab.visit(address)
    expect shown(tab) == progress
  }
}
