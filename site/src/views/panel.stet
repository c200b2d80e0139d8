// The panel beside the bog, which holds the talk and the notebook.
import widgets/tabs
import ../state/game
import ./asides { Asides }
import ./conversation { Conversation }
import ./farewell { AfterEnding }
import ./gate { WayToGate }
import ./gauges { Gauges }
import ./notebook { Notebook }
import ./toolbar { Toolbar }

table Leaf | title: Str {
  talk     | "The talk"
  notebook | "Notebook"
}

pub view Panel() {
  var leaf = Leaf.talk

  // An answer shouldn't go unheard because the notebook was open.
  task turn_to_the_talk {
    restart on game.walk

    @leaf = :talk
  }

  <aside class="panel">
    <Toolbar/>
    <Gauges/>
    <tabs.Tabs
      id="leaves"
      aria-label="Panel"
      items={Leaf.all}
      selected={@leaf}
      on.select={@leaf = value}
    >
      view label(tab) { {tab.title} }
    </tabs.Tabs>
    <tabs.Panel id="leaves">
      match @leaf {
        :talk => <Conversation/>
        :notebook => <Notebook/>
      }
    </tabs.Panel>
    <Asides/>
    <WayToGate/>
    <AfterEnding/>
  </aside>
}
