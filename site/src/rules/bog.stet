// The bog is six staggered rows of tussocks, with a subject on each. Row 0 is by the near bank.
import random { Rng }
import ./family
import ./history { Ground, History }
import ./subjects { Subject, subject_count }

pub const last_row = 5
pub const bog_count = 9999
const first_row_size = 5

// This many firm tussocks earn all of his trust.
const causeway_firmness = 4

// A tussock's place, counted from the left along each row in turn.
pub type Spot = Int where 0 <= it < subject_count
pub type BogNumber = Int where 1 <= it <= bog_count
type Layout = List<Subject> where it.size == subject_count

pub const all_spots = List.filled_by(subject_count, spot => Spot(spot))

// Rows of five and of four take turns, so the pattern repeats after nine spots.
pub fn row(spot: Spot) -> Int {
  spot / 9 * 2 + (if spot % 9 < 5 { 0 } else { 1 })
}

// Columns run from 0 to 8. A row of five has the even ones, and a row of four has the odd ones.
pub fn column(spot: Spot) -> Int {
  if spot % 9 < 5 { spot % 9 * 2 } else { (spot % 9 - 5) * 2 + 1 }
}

pub fn are_neighbors(a: Spot, b: Spot) -> Bool {
  ((row(a) - row(b)).abs(), (column(a) - column(b)).abs()) is (0, 2) | (1, 1)
}

pub data Bog { number: BogNumber, history: History, layout: Layout }

// The number settles the history and the layout, so two people can walk the same bog.
pub fn Bog.numbered(number: BogNumber) -> Bog {
  var rng = random.new(number)
  history = family.invent(edit rng)
  Bog { number, layout: lay_out(edit rng, history), history }
}

pub fn Bog.spot_of(self, subject: Subject) -> Spot {
  @layout.find(subject) else panic("every subject has a tussock")
}

// Shuffles the subjects until the bog is a fair one.
fn lay_out(edit rng: Rng, history: History) -> Layout {
  loop {
    layout = shuffled(edit rng, history)
    grounds = layout.map(subject => history.ground(subject))
    if all_spots[..first_row_size].any(spot => has_causeway(grounds, spot, causeway_firmness)) {
      return layout
    }
  }
}

// The first step is taken blind, so nothing in the first row is within two links of the event.
fn shuffled(edit rng: Rng, history: History) -> Layout {
  harmless = Subject.all.filter(subject => history.ground(subject) is not :raw | :sore)
  first_row = rng.sample(harmless, first_row_size)
  var rest = Subject.all.filter(subject => not first_row.has(subject))
  rng.shuffle(edit rest)
  first_row + rest
}

// A causeway goes straight to the last row, and never comes within two links of the event.
fn has_causeway(grounds: [Ground], from: Spot, firm_needed: Int) -> Bool {
  if grounds[from] is :raw | :sore { return false }
  still_needed = firm_needed - (if grounds[from] == :firm { 1 } else { 0 })
  if row(from) == last_row { return still_needed <= 0 }
  ahead = all_spots.filter(to => row(to) > row(from) and are_neighbors(from, to))
  ahead.any(to => has_causeway(grounds, to, still_needed))
}
