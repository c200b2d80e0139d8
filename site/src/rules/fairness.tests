// Whether the bogs make a fair game. These tests play them.
import ./bog { Bog, Spot, all_spots, bog_count, row }
import ./deduction { Chart }
import ./ending { Guess }
import ./history { Ground }
import ./reckoning { chart, felt, heard_with }
import ./subjects { Kind, Subject, of_kind }
import ./talk
import ./walk { Walk }

fn open_spots(walk: Walk) -> List<Spot> { all_spots.filter(spot => walk.reach(spot) == :open) }

// How many of the subjects at two links have pointed at this one, if it could be at one link.
fn suspicion(walk: Walk, known: Chart, subject: Subject) -> Int {
  if felt(walk, subject) == Ground.raw { return 100 }
  if not known.is_suspect(subject) { return -1 }
  pointers = heard_with(walk, subject).filter(other => felt(walk, other) == Ground.sore)
  pointers.sum(pointer => if is_only_lead(walk, known, pointer) { 10 } else { 1 })
}

fn is_only_lead(walk: Walk, known: Chart, from: Subject) -> Bool {
  heard_with(walk, from).count(other => known.is_suspect(other)) == 1
}

fn best_guess(walk: Walk) -> Guess {
  known = chart(walk)
  Guess {
    person: of_kind(:person).max_by(it => suspicion(walk, known, it)),
    place: of_kind(:place).max_by(it => suspicion(walk, known, it)),
    time: of_kind(:time).max_by(it => suspicion(walk, known, it)),
  }
}

// A careful walker looks for clues early, and for firm ground when trust or light is short.
fn appeal(walk: Walk, known: Chart, spot: Spot) -> Int {
  subject = walk.bog.layout[spot]
  grounds = known.grounds(subject)
  if walk.has_raised(subject) {
    return if grounds[0] is :raw | :sore { -9 } else { -1 }
  }

  if suspicion(walk, known, subject) >= 10 { return -5 }
  needs_trust = walk.trust < 5 or walk.light() < 5
  if grounds == [:firm] {
    return if needs_trust { 9 } else { 1 }
  }

  if grounds.has(:firm) { 4 } else if needs_trust { 2 } else { 6 }
}

fn walk_carefully(number: Int) -> Walk {
  var walk = Walk(Bog.numbered(number))
  loop {
    known = chart(walk)
    spot = open_spots(walk).max_by(it => appeal(walk, known, it)) else return walk
    _ = walk.step(spot)
  }
}

fn ends_understood(walk: Walk) -> Bool {
  ending.part(walk.bog.history, :walk_around(best_guess(walk)), walk.trust).ending == :understood
}

test "going only by the clues, a careful walker works it out in most bogs, but not in all" {
  wins = List.filled_by(200, it => it + 1).count(number => ends_understood(walk_carefully(number)))
  expect 110 <= wins <= 170
}

// Searches, knowing the whole bog, for a way straight across that never loses any trust, and that
// earns enough for the story.
fn has_kind_crossing(walk: Walk) -> Bool {
  if walk.is_at_gate() { return walk.trust >= 9 }
  for spot in open_spots(walk) {
    if row(spot) != walk.exchanges.size or ground_at(walk, spot) is :raw | :sore { continue }
    var next = walk
    if next.step(spot) and has_kind_crossing(next) { return true }
  }

  false
}

fn ground_at(walk: Walk, spot: Spot) -> Ground { walk.bog.history.ground(walk.bog.layout[spot]) }

test "every one of the bogs can be made, talked about and crossed kindly" {
  set_time_limit(3m)
  for number in 1..=bog_count {
    bog = Bog.numbered(number)
    expect Subject.all.all(subject => not talk.answer(bog.history, subject, []).is_empty())
    expect Set.of(bog.layout).size == Subject.all.size
    expect has_kind_crossing(Walk(bog))
  }
}
