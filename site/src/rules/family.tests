fn history_from(seed: Int) -> History {
  var rng = random.new(seed)
  invent(edit rng)
}

// A plain search outward from the event, which shares nothing with the history's own reckoning.
fn count_links(history: History) -> Map<Subject, Int> {
  event = history.event
  var links = Map.of([event.person, event.place, event.time], subject => (subject, 1))
  for distance in 1..Subject.all.size {
    for tie in history.ties {
      for (from, to) in [(tie.owner, tie.other), (tie.other, tie.owner)] {
        if links.get(from) == distance and not links.has(to) { links[to] = distance + 1 }
      }
    }
  }

  links
}

test "each subject's ground is what a search from the event finds" (seed: Int) {
  history = history_from(seed)
  links = count_links(history)
  for subject in Subject.all { expect history.ground(subject).links == links.get(subject) }
}

test "the event has one person, one place and one time, and the layers are full" (seed: Int) {
  history = history_from(seed)
  event = history.event
  expect (event.person.kind, event.place.kind, event.time.kind) == (:person, :place, :time)
  expect Ground.all.map(ground => history.subjects_on(ground).size) == [3, 5, 5, 4, 10]
}

test "every subject has two ties, and no fact is told two ways" (seed: Int) {
  ties = history_from(seed).ties
  expect Subject.all.all(subject => ties.count(tie => tie.has(subject)) >= 2)
  expect ties.all(tie => Int(tie.owner.kind) > Int(tie.other.kind))
  expect Set.of(ties.map(tie => (tie.owner, tie.other.kind))).size == ties.size
}

test "a seed always gives the same history, and seeds give every trouble" {
  expect history_from(7) == history_from(7)
  troubles = Set.of(List.filled_by(60, seed => history_from(seed).event.trouble))
  expect troubles.size == Trouble.all.size
}
