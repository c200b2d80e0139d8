import ./chains

const fire = Event { person: :davy, place: :mill, time: :flood, trouble: :fire }

const ties = [Tie { owner: :boats, other: :davy }, Tie { owner: :boats, other: :mother }]

// The event's three subjects are raw, and whatever isn't listed is firm.
fn grounds_with(listed: [(Subject, Ground)]) -> Grounds {
  var grounds = Subject.all.map(it => if fire.touches(it) { Ground.raw } else { Ground.firm })
  for (subject, ground) in listed { grounds[Int(subject)] = ground }

  grounds
}

test "a history whose grounds match its ties is accepted" {
  grounds = grounds_with([(:boats, :sore), (:mother, :tender)])
  history = History.checked(fire, ties, grounds) else panic("it was refused")
  expect chains.shortest_chain(history, :mother) == [:mother, :boats, :davy]
  expect chains.shortest_chain(history, :mill) == [:mill]
  expect chains.shortest_chain(history, :bees).is_empty()
}

test "any other ground for a subject is refused" {
  subject = each(Subject.all)
  ground = each(Ground.all)
  right = grounds_with([(:boats, :sore), (:mother, :tender)])
  changed = grounds_with([(:boats, :sore), (:mother, :tender), (subject, ground)])
  expect (History.checked(fire, ties, changed) is none) == (changed != right)
}
