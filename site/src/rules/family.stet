// Invents a family's history. Nothing here has to be trusted to count links, since
// `History.checked` refuses a draft that gets them wrong.
import random { Rng }
import ./history { Event, Ground, Grounds, History, Tie, can_be_tied }
import ./subjects { Kind, Subject, Trouble, of_kind }

// He mentions this many ties in an answer, so every subject needs at least as many.
pub const least_ties = 2

// How many subjects lie at each distance, apart from the event's own three. The rest are firm.
const layers = [(Ground.sore, 5), (Ground.tender, 5), (Ground.faint, 4)]

pub fn invent(edit rng: Rng) -> History {
  event = Event {
    person: pick(edit rng, of_kind(:person)),
    place: pick(edit rng, of_kind(:place)),
    time: pick(edit rng, of_kind(:time)),
    trouble: pick(edit rng, Trouble.all),
  }

  loop {
    grounds = deal_grounds(edit rng, event)
    ties = weave(edit rng, grounds) else continue
    if History.checked(event, ties, grounds) is some(history) { return history }
  }
}

// Stet promises the same numbers in every release for `below`, `sample` and `shuffle`, but not for
// `choice`, and a bog's number has to keep its history.
fn pick<T: Copy>(edit rng: Rng, choices: [T]) -> T { choices[rng.below(choices.size)] }

fn deal_grounds(edit rng: Rng, event: Event) -> Grounds {
  var grounds = Subject.all.map(it => if event.touches(it) { Ground.raw } else { Ground.firm })
  var deck = Subject.all.filter(subject => not event.touches(subject))
  rng.shuffle(edit deck)
  for (ground, count) in layers {
    for _ in 0..count {
      grounds[Int(deck.pop() else panic("too few subjects"))] = ground
    }
  }

  grounds
}

// Returns none if some subject is left with nothing that it can be tied to.
fn weave(edit rng: Rng, grounds: Grounds) -> List<Tie>? {
  var ties = List<Tie>(), order: List<Subject> = Subject.all
  rng.shuffle(edit order)

  for subject in order {
    ground = grounds[Int(subject)]
    if ground is :raw | :firm { continue }
    nearer = order.filter(other => grounds[Int(other)].tremor == ground.tremor + 1)
    ties.push(try new_tie(edit rng, ties, subject, nearer))
  }

  for subject in order {
    ground = grounds[Int(subject)]
    nearby = order.filter(other => is_good_match(ground, grounds[Int(other)]))
    while tie_count(ties, subject) < least_ties {
      ties.push(try new_tie(edit rng, ties, subject, nearby))
    }
  }

  ties
}

// He never speaks of the event's own subjects in one breath, so those aren't tied to each other.
fn is_good_match(a: Ground, b: Ground) -> Bool {
  can_be_tied(a, b) and not (a == :raw and b == :raw)
}

// Ties the subject to one of the least tied candidates, which spreads the clues evenly.
fn new_tie(edit rng: Rng, ties: [Tie], subject: Subject, candidates: [Subject]) -> Tie? {
  var options = candidates.filter_map(other => tie_between(subject, other))
  options.retain(tie => is_untold(ties, tie))
  rng.shuffle(edit options)
  options.min_by(tie => tie_count(ties, tie.far_end(subject)))
}

fn tie_count(ties: [Tie], subject: Subject) -> Int { ties.count(tie => tie.has(subject)) }

// A fact belongs to the subject whose kind comes later: a pastime has a time, a time has a place,
// and a place has a person. Two subjects of one kind are never tied.
fn tie_between(a: Subject, b: Subject) -> Tie? {
  if a.kind == b.kind { return none }
  if Int(a.kind) > Int(b.kind) { Tie { owner: a, other: b } } else { Tie { owner: b, other: a } }
}

// A subject has one fact for each kind. Only one person taught him to row, so he can't contradict
// himself by naming a second.
fn is_untold(ties: [Tie], new: Tie) -> Bool {
  not ties.any(tie => tie.owner == new.owner and tie.other.kind == new.other.kind)
}
