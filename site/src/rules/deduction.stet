// How far each subject might lie from the event. This is given only what has passed between you,
// and never the history, so it can't go by anything that you haven't felt or heard.
import ./history { Ground, History, can_be_tied }
import ./subjects { Subject, subject_count }
import ./walk { Exchange }

// The grounds that each subject might have, nearest first, in the order of `Subject.all`.
type Rows = List<List<Ground>> where it.size == subject_count

pub type Chart { rows: Rows }

pub fn Chart.grounds(self, subject: Subject) -> read List<Ground> { @rows[Int(subject)] }

// Whether the subject might be at 1 link.
pub fn Chart.is_suspect(self, subject: Subject) -> Bool { @grounds(subject).has(:raw) }

// Rules out one ground after another, until nothing more follows.
pub fn chart(exchanges: [Exchange]) -> Chart {
  var known = Chart { rows: Subject.all.map(_ => Ground.all) }
  loop {
    narrower = known.narrowed(exchanges)
    if narrower == known { return known }
    known = narrower
  }
}

fn Chart.narrowed(self, exchanges: [Exchange]) -> Chart {
  rows = Subject.all.map(subject => {
    @grounds(subject).filter(ground => {
      @fits_kind(subject, ground) and exchanges.all(it => @fits_exchange(subject, ground, it))
    })
  })

  Chart { rows }
}

// Exactly one person, one place and one time are at 1 link, and no pastime is.
fn Chart.fits_kind(self, subject: Subject, ground: Ground) -> Bool {
  if subject.kind == :pastime { return ground != :raw }
  rivals = Subject.all.filter(other => other.kind == subject.kind and other != subject)
  if ground == :raw {
    rivals.all(rival => @grounds(rival).any(it => it != :raw))
  } else {
    rivals.any(rival => @is_suspect(rival))
  }
}

// The two subjects that he mentions are within a link of the one that you raised, and on soft
// ground one of them is a link nearer.
fn Chart.fits_exchange(self, subject: Subject, ground: Ground, exchange: Exchange) -> Bool {
  if subject == exchange.subject { return ground == exchange.ground }
  [first, second] = exchange.mentions() else return true
  if subject != first and subject != second { return true }
  if not can_be_tied(ground, exchange.ground) { return false }

  nearer = exchange.ground.tremor + 1
  other = if subject == first { second } else { first }
  ground == :firm or ground.tremor == nearer or @grounds(other).any(it => it.tremor == nearer)
}
