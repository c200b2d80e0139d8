// What's saved of a walk. It holds only your own moves, and the walk is played again from them, so
// no saved text can make him say what the rules wouldn't.
import json { Json }
import ./bog { Bog, BogNumber, Spot }
import ./ending { Choice, Guess }
import ./walk { Walk }

pub type Decision = undecided | named_it | walked_around

Decision is Json

pub data Diary {
  bog: BogNumber,
  steps: List<Spot> = [],
  guess: Guess = Guess {},
  decision: Decision = :undecided,
}

Diary is Json

pub fn Diary.about(walk: Walk, guess: Guess) -> Diary {
  decision: Decision = match walk.parting?.choice {
    some(:name_it(_)) => :named_it
    some(:walk_around(_)) => :walked_around
    none => :undecided
  }

  Diary { bog: walk.bog.number, steps: walk.exchanges.map(it => it.spot), guess, decision }
}

// Goes as far as the rules allow.
pub fn Diary.replay(self) -> Walk {
  claim result.bog.number == @bog
  claim result.exchanges.size <= @steps.size
  claim every i, exchange in result.exchanges { exchange.spot == @steps[i] }

  var walk = Walk(Bog.numbered(@bog))
  for spot in @steps {
    if not walk.step(spot) { return walk }
  }

  if @choice() is some(choice) { _ = walk.finish(choice) }
  walk
}

fn Diary.choice(self) -> Choice? {
  match @decision {
    :undecided => none
    :named_it => :name_it(try @guess.whole())
    :walked_around => :walk_around(@guess)
  }
}
