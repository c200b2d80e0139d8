// What's saved of a walk. It holds only your own moves, and the walk is played again from them, so
// no saved text can make him say what the rules wouldn't.
import json { Json }
import ./bog { Bog, BogNumber, Spot }
import ./ending { Choice, Guess }
import ./subjects { Subject, Trouble }
import ./walk { Walk }

pub type Decision = undecided | named_it | walked_around

Decision is Json

// A move that leaves you on the same tussock, with the number of steps that came before it. These
// are kept apart from the steps, so that a release which knows only steps can still read those.
pub type Aside = follow_up(after: Int, subject: Subject) | silence(after: Int)

Aside is Json

// The trouble that was marked as you made a move, with the number of moves of any kind before it.
// The guess can't stand in for these, or changing it would rewrite the talk.
pub data Hunch { move: Int, trouble: Trouble }

Hunch is Json

pub data Diary {
  bog: BogNumber,
  steps: List<Spot> = [],
  asides: List<Aside> = [],
  hunches: List<Hunch> = [],
  guess: Guess = Guess {},
  decision: Decision = :undecided,
}

Diary is Json

pub fn Diary.about(walk: Walk, guess: Guess) -> Diary {
  claim has_hunches(walk, result.hunches)

  decision: Decision = match walk.parting?.choice {
    some(:name_it(_)) => :named_it
    some(:walk_around(_)) => :walked_around
    none => :undecided
  }

  var diary = Diary { bog: walk.bog.number, guess, decision }
  for move, exchange in walk.exchanges {
    if exchange.hunch is some(trouble) { diary.hunches.push(Hunch { move, trouble }) }
    match exchange.move {
      :step => diary.steps.push(exchange.spot)
      :follow_up => diary.asides.push(:follow_up(diary.steps.size, exchange.subject))
      :silence => diary.asides.push(:silence(diary.steps.size))
    }
  }

  diary
}

spec fn steps_of(walk: Walk) -> [Spot] {
  walk.exchanges.filter(it => it.move == :step).map(it => it.spot)
}

// Each of the walk's follow-ups and silences is among these.
spec fn are_recorded(walk: Walk, asides: [Aside]) -> Bool {
  every exchange in walk.exchanges {
    match exchange.move {
      :step => true
      :follow_up => any it in asides { it is :follow_up(_, asked) and asked == exchange.subject }
      :silence => any it in asides { it is :silence(_) }
    }
  }
}

// Each of the walk's moves has the hunch that's listed for it, and has none if none is listed.
spec fn has_hunches(walk: Walk, hunches: [Hunch]) -> Bool {
  every move, exchange in walk.exchanges {
    exchange.hunch == hunches.first_where(it => it.move == move)?.trouble
  }
}

// Goes as far as the rules allow.
pub fn Diary.replay(self) -> Walk {
  claim result.bog.number == @bog
  claim steps_of(result).size <= @steps.size
  claim every i, spot in steps_of(result) { spot == @steps[i] }
  claim are_recorded(result, @asides)
  claim has_hunches(result, @hunches)

  var walk = Walk(Bog.numbered(@bog))
  for earlier, spot in @steps {
    invariant steps_of(walk) == @steps[..earlier] and are_recorded(walk, @asides)
    invariant has_hunches(walk, @hunches)

    if not walk.step(spot, hunch: @hunch_at(walk.exchanges.size)) { return walk }
    for aside in @asides {
      invariant steps_of(walk) == @steps[..earlier + 1] and are_recorded(walk, @asides)
      invariant has_hunches(walk, @hunches)

      hunch = @hunch_at(walk.exchanges.size)
      is_allowed = match aside {
        :follow_up(after, subject) if after == earlier + 1 => walk.follow_up(subject, hunch: hunch)
        :silence(after) if after == earlier + 1 => walk.keep_silence(hunch: hunch)
        else => continue
      }

      if not is_allowed { return walk }
    }
  }

  if @choice() is some(choice) { _ = walk.finish(choice) }
  walk
}

fn Diary.hunch_at(self, move: Int) -> Trouble? {
  @hunches.first_where(hunch => hunch.move == move)?.trouble
}

fn Diary.choice(self) -> Choice? {
  match @decision {
    :undecided => none
    :named_it => :name_it(try @guess.whole())
    :walked_around => :walk_around(@guess)
  }
}
