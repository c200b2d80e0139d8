// Plays at random in several bogs, and compares what the page keeps with a plain record of it.
import test_tabs { BrowserTab, css }
import ./playing { gauges, open_bog, raise, suspect }

with test_tabs

type Link = Int where 7 <= it <= 9
type Act = follow(Link) | step | mark | finish | walk_again | new_bog
type Acts = List<Act> where it.size <= 8

data Progress { steps: Int = 0, has_mark: Bool = false, is_over: Bool = false }

fn shown(tab: BrowserTab) -> Progress {
  tab.click("Notebook")
  Progress {
    steps: 15 - (gauges(tab)[1].to_int() else panic("the gauge has a number")),
    has_mark: tab.count(css(".guess [aria-pressed=true]")) > 0,
    is_over: tab.count(css(".stage.over")) > 0,
  }
}

// Takes the farthest step that's open, if there is one.
fn go_on(tab: BrowserTab, edit progress: Progress) {
  subject = tab.texts(css(".tussock.open .name")).last() else return
  raise(tab, [subject])
  progress.steps += 1
}

// `progress` is for the bog that the tab is in as the act begins.
fn perform(tab: BrowserTab, act: Act, edit progress: Progress) {
  match act {
    :follow(bog) => tab.visit("/?bog={bog}")
    :step => go_on(tab, edit progress)
    :mark => if not progress.is_over {
      tab.click("Notebook")
      suspect(tab, ["Aunt Peg"])
      progress.has_mark = not progress.has_mark
    }
    :finish => if not progress.is_over {
      while tab.count(css(".gate.open")) == 0 { go_on(tab, edit progress) }

      tab.click("Go to the gate")
      tab.click("Walk him around it")
      progress.is_over = true
    }
    :walk_again => if progress.is_over {
      tab.click("Walk it again")
      progress = Progress {}
    }
    :new_bog => {
      tab.click("New bog")
      if progress.steps > 0 and not progress.is_over { tab.click("Give it up") }
      progress = Progress {}
    }
  }
}

test "each bog's walk is kept until you leave it, whatever you do in other bogs" (acts: Acts) {
  set_time_limit(5m)
  tab = open_bog()
  var kept = Map<Text, Progress>()
  for act in [Act.step] + acts {
    perform(tab, act, edit kept.get_or_insert(tab.address(), Progress {}))
    expect shown(tab) == (kept.get(tab.address()) else Progress {})
  }

  for address, progress in kept {
    tab.visit(address)
    expect shown(tab) == progress
  }
}
