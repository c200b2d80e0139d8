// How far each subject might lie from the event. This is given only what has passed between you,
// and never the history, so it can't go by anything that you haven't felt or heard.
import ./exchange { Exchange }
import ./history { Ground, History, can_be_tied }
import ./subjects { Subject, subject_count }

// The grounds that each subject might have, nearest first, in the order of `Subject.all`.
type Rows = List<List<Ground>> where it.size == subject_count

pub type Chart { rows: Rows }

pub fn Chart.grounds(self, subject: Subject) -> read List<Ground> { @rows[Int(subject)] }

// Whether the subject might be at 1 link.
pub fn Chart.is_suspect(self, subject: Subject) -> Bool { @grounds(subject).has(:raw) }

// Rules out one ground after another, until nothing more follows.
pub fn chart(exchanges: [Exchange]) -> Chart {
  // It leaves room for every history that could have given this talk.
  claim every history: History {
    if exchanges.all(it => agrees_with(history, it)) { allows(result, history) }
  }

  // It has drawn every conclusion that these three rules give.
  claim every exchange in exchanges { has_used_clue(result, exchange) }
  claim every exchange in exchanges { has_used_lead(result, exchange) }
  claim every subject: Subject { has_counted_off(result, subject) }

  var known = Chart { rows: Subject.all.map(_ => Ground.all) }
  loop {
    // The first chart allows everything, and no round rules out a history that fits the talk.
    invariant every history: History {
      if exchanges.all(it => agrees_with(history, it)) { allows(known, history) }
    }

    narrower = known.narrowed(exchanges)
    if narrower == known {
      proof nothing_more_follows(known, exchanges)
      return known
    }

    prove every history: History {
      if exchanges.all(it => agrees_with(history, it)) { allows(narrower, history) }
    } by {
      narrowing_is_safe(known, exchanges, history)
    }

    known = narrower
  }
}

fn Chart.narrowed(self, exchanges: [Exchange]) -> Chart {
  claim every subject: Subject {
    every ground: Ground {
      result.grounds(subject).has(ground)
        == (@grounds(subject).has(ground) and fits_rules(self, subject, ground, exchanges))
    }
  }

  rows = Subject.all.map(subject => {
    @grounds(subject).filter(ground => fits_rules(self, subject, ground, exchanges))
  })

  Chart { rows }
}

// Whether the notebook's three rules all leave room for this subject to have this ground.
fn fits_rules(known: Chart, subject: Subject, ground: Ground, exchanges: [Exchange]) -> Bool {
  fits_kind(known, subject, ground)
    and exchanges.all(it => fits_clue(known, subject, ground, it))
    and exchanges.all(it => fits_lead(subject, ground, it))
}

// Exactly one person, one place and one time are at 1 link, and no pastime is.
fn fits_kind(known: Chart, subject: Subject, ground: Ground) -> Bool {
  if subject.kind == :pastime { return ground != :raw }
  rivals = Subject.all.filter(other => other.kind == subject.kind and other != subject)
  if ground == :raw {
    rivals.all(rival => known.grounds(rival).any(it => it != :raw))
  } else {
    rivals.any(rival => known.is_suspect(rival))
  }
}

// The subject that you raised has the ground that you felt. The two that he mentions are within a
// link of it, and on soft ground one of them is a link nearer.
fn fits_clue(known: Chart, subject: Subject, ground: Ground, exchange: Exchange) -> Bool {
  if subject == exchange.subject and ground != exchange.ground { return false }
  [first, second] = exchange.mentions() else return true
  if subject != first and subject != second { return true }
  if not can_be_tied(ground, exchange.ground) { return false }

  nearer = exchange.ground.tremor + 1
  other = if subject == first { second } else { first }
  ground == :firm or ground.tremor == nearer or known.grounds(other).any(it => it.tremor == nearer)
}

// A lead is an answer at 2 links, so one of its two is at 1 link. If they're of one kind, no other
// of that kind is.
fn fits_lead(subject: Subject, ground: Ground, exchange: Exchange) -> Bool {
  if ground != :raw or exchange.ground != :sore { return true }
  [first, second] = exchange.mentions() else return true
  subject == first or subject == second or subject.kind != first.kind or subject.kind != second.kind
}

// What you felt and heard in this exchange is so in this history.
pub spec fn agrees_with(history: History, exchange: Exchange) -> Bool {
  exchange.ground == history.ground(exchange.subject)
    and if exchange.mentions() is [first, second] {
      can_be_tied(history.ground(first), exchange.ground)
        and can_be_tied(history.ground(second), exchange.ground)
        and (exchange.ground == :firm
          or history.ground(first).tremor == exchange.ground.tremor + 1
          or history.ground(second).tremor == exchange.ground.tremor + 1)
    }
}

spec fn allows(chart: Chart, history: History) -> Bool {
  every subject: Subject { chart.grounds(subject).has(history.ground(subject)) }
}

spec fn may_be_at(chart: Chart, subject: Subject, links: Int) -> Bool {
  any ground in chart.grounds(subject) { ground.links == links }
}

spec fn must_be_at(chart: Chart, subject: Subject, links: Int) -> Bool {
  every ground in chart.grounds(subject) { ground.links == links }
}

// When one of the two in "X or Y must be at N" can't be at N, the other is.
spec fn has_used_clue(chart: Chart, exchange: Exchange) -> Bool {
  if exchange.ground.links is some(links) and exchange.mentions() is [x, y] {
    (may_be_at(chart, x, links - 1) or must_be_at(chart, y, links - 1))
      and (may_be_at(chart, y, links - 1) or must_be_at(chart, x, links - 1))
  }
}

// When a lead names two of one kind, the other four can't be at 1 link.
spec fn has_used_lead(chart: Chart, exchange: Exchange) -> Bool {
  if exchange.ground.links == 2 and exchange.mentions() is [x, y] and x.kind == y.kind {
    every other: Subject {
      other.kind != x.kind or other == x or other == y or not may_be_at(chart, other, 1)
    }
  }
}

// Settling one of a kind at 1 link rules out the rest, and ruling out the rest settles it.
spec fn has_counted_off(chart: Chart, subject: Subject) -> Bool {
  is_alone = every other: Subject {
    other == subject or other.kind != subject.kind or not may_be_at(chart, other, 1)
  }

  subject.kind == :pastime or must_be_at(chart, subject, 1) == is_alone
}

proof fn narrowing_is_safe(known: Chart, exchanges: [Exchange], history: History) {
  claim if exchanges.all(it => agrees_with(history, it)) and allows(known, history) {
    allows(known.narrowed(exchanges), history)
  }

  if not exchanges.all(it => agrees_with(history, it)) or not allows(known, history) { return }
  prove every subject: Subject { fits_kind(known, subject, history.ground(subject)) } by {
    truth_fits_kind(known, history, subject)
  }

  prove every subject: Subject {
    every it in exchanges { fits_clue(known, subject, history.ground(subject), it) }
  } by {
    truth_fits_clue(known, history, subject, it)
  }

  prove every subject: Subject {
    every it in exchanges { fits_lead(subject, history.ground(subject), it) }
  }
}

proof fn truth_fits_kind(known: Chart, history: History, subject: Subject) {
  require allows(known, history)
  claim fits_kind(known, subject, history.ground(subject))

  prove known.is_suspect(history.event.person)
  prove known.is_suspect(history.event.place)
  prove known.is_suspect(history.event.time)
}

proof fn truth_fits_clue(known: Chart, history: History, subject: Subject, exchange: Exchange) {
  require allows(known, history) and agrees_with(history, exchange)
  claim fits_clue(known, subject, history.ground(subject), exchange)
}

// A chart that a round leaves as it was has had all that the rules can give.
proof fn nothing_more_follows(known: Chart, exchanges: [Exchange]) {
  require known.narrowed(exchanges) == known
  claim every exchange in exchanges { has_used_clue(known, exchange) }
  claim every exchange in exchanges { has_used_lead(known, exchange) }
  claim every subject: Subject { has_counted_off(known, subject) }

  prove every it in exchanges { has_used_clue(known, it) } by { clue_is_used(known, it) }
  prove every it in exchanges { has_used_lead(known, it) } by { lead_is_used(known, it) }
  prove every it: Subject { has_counted_off(known, it) } by { kind_is_counted_off(known, it) }
}

proof fn clue_is_used(known: Chart, exchange: Exchange) {
  require every subject: Subject {
    every ground in known.grounds(subject) { fits_clue(known, subject, ground, exchange) }
  }

  claim has_used_clue(known, exchange)
}

proof fn lead_is_used(known: Chart, exchange: Exchange) {
  require every subject: Subject {
    every ground in known.grounds(subject) { fits_lead(subject, ground, exchange) }
  }

  claim has_used_lead(known, exchange)
}

proof fn kind_is_counted_off(known: Chart, subject: Subject) {
  require every other: Subject {
    every ground in known.grounds(other) { fits_kind(known, other, ground) }
  }

  claim has_counted_off(known, subject)
}
