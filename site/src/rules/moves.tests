// Mixes the three moves at random, and compares the walk with a plain model of the README's rules.
import ./bog { Bog, BogNumber, Spot, all_spots, are_neighbors, row }
import ./subjects { Subject, Trouble }
import ./talk { Statement }
import ./walk { Walk }

// Makes one of the moves that are on offer, if there are any. Steps outnumber the other two, so
// half of the turns try those first.
pub fn make_a_move(edit walk: Walk, turn: Size, hunch: Trouble? = none) {
  (kind, choice) = (turn % 4, turn / 4)
  asked = walk.follow_ups()
  open = all_spots.filter(spot => walk.reach(spot) == :open)
  if kind == 0 and not asked.is_empty() {
    expect walk.follow_up(asked[choice % asked.size], hunch: hunch)
  } else if kind == 1 and walk.can_keep_silence() {
    expect walk.keep_silence(hunch: hunch)
  } else if not open.is_empty() {
    expect walk.step(open[choice % open.size], hunch: hunch)
  }
}

data Model {
  here: Spot? = none,
  trust: Int = 2,
  light: Int = 15,
  follow_ups: Int = 3,
  in_answer: List<Subject> = [],
  stepped_on: List<Subject> = [],
  asked_after: List<Subject> = [],
  silent_on: List<Subject> = [],
  told: List<Subject> = [],
  denied: List<Trouble> = [],
}

fn links(bog: Bog, subject: Subject) -> Int { bog.history.ground(subject).links else 99 }

fn Model.is_trusted(self, distance: Int) -> Bool {
  [(3, 3), (2, 5), (1, 7)].any(((at, needed)) => at == distance and @trust >= needed)
}

// Returns whether he volunteers the subject's painful fact.
fn Model.raise(edit self, subject: Subject, distance: Int) -> Bool {
  confides = @is_trusted(distance)
  if confides { @told.push(subject) }
  if distance == 2 { @trust = max(0, @trust - 1) }
  if distance == 1 { @trust = max(0, @trust - 3) }
  confides
}

fn Model.step(edit self, bog: Bog, to: Spot, mentioned: [Subject]) -> Bool {
  subject = bog.layout[to]
  distance = links(bog, subject)
  confides = @raise(subject, distance)
  if distance >= 4 and not @stepped_on.has(subject) {
    @trust = min(10, @trust + (if distance == 4 { 1 } else { 2 }))
  }

  @stepped_on.push(subject)
  @here = to
  @light -= 1
  @in_answer = mentioned
  confides
}

fn Model.follow_up(edit self, bog: Bog, subject: Subject) -> Bool {
  @follow_ups -= 1
  @in_answer = []
  @asked_after.push(subject)
  @raise(subject, links(bog, subject))
}

fn Model.keep_silence(edit self, bog: Bog) -> Bool {
  subject = bog.layout[@here else panic("there's no silence on the bank")]
  @light -= 1
  @trust = min(10, @trust + 2)
  @silent_on.push(subject)
  confides = @is_trusted(links(bog, subject)) and not @told.has(subject)
  if confides { @told.push(subject) }
  confides
}

fn Model.volunteer(edit self, bog: Bog, subject: Subject, mark: Trouble?) -> Statement? {
  usual = talk.confidence(bog.history, subject, 10)
  some(:denial(his_own)) = usual else return usual
  left = Trouble.all.filter(it => it != bog.history.event.trouble and not @denied.has(it))
  trouble = left.first_where(it => mark == it) else his_own
  @denied.push(trouble)
  :denial(trouble)
}

fn expect_same_offers(walk: Walk, model: Model) {
  here = model.here else return
  fresh = model.in_answer.filter(it => not (model.stepped_on + model.asked_after).has(it))
  expect walk.follow_ups() == if model.follow_ups > 0 { fresh } else { [] }

  underfoot = walk.bog.layout[here]
  is_soft = links(walk.bog, underfoot) <= 3 and not model.silent_on.has(underfoot)
  expect walk.can_keep_silence() == (is_soft and model.light - 1 >= 5 - row(here))

  for to in all_spots {
    expect (walk.reach(to) == :open) == (are_neighbors(here, to) and model.light - 1 >= 5 - row(to))
  }
}

test "any mix of moves goes as the model says, and ends at the gate" (
  number: BogNumber,
  turns: [u8; 40],
  marks: [Trouble?; 40],
) {
  bog = Bog.numbered(number)
  var walk = Walk(bog), model = Model {}
  for at, turn in turns {
    (moves, heard) = (walk.exchanges.size, walk.heard_ties())
    make_a_move(edit walk, turn, hunch: marks[at])
    made = walk.exchanges.get(moves) else continue
    confides = match made.move {
      :step => model.step(bog, made.spot, made.mentions())
      :follow_up => model.follow_up(bog, made.subject)
      :silence => model.keep_silence(bog)
    }

    expect made.answer
      == if made.move == :silence { [] } else { talk.answer(bog.history, made.subject, heard) }
    expect made.confidence
      == if confides { model.volunteer(bog, made.subject, marks[at]) } else { none }
    expect (walk.spot(), walk.trust, walk.light(), walk.follow_ups_left())
      == (model.here, model.trust, model.light, model.follow_ups)
    expect_same_offers(walk, model)
  }

  expect walk.is_at_gate() and walk.light() == 0
}
