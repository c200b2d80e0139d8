// A small history, written out by hand, for the tests of the rules. Its longest chains run from the
// fire to Davy, to boats, to the winter, and then to your mother and to bees.
import ./bog { Bog }
import ./history { Event, Ground, History, Tie }
import ./subjects { Subject }

pub const fire = Event { person: :davy, place: :mill, time: :flood, trouble: :fire }

pub fn tie(owner: Subject, other: Subject) -> Tie { Tie { owner, other } }

pub fn small_history() -> History {
  var ties: List<Tie> = [
    tie(:boats, :davy),
    tie(:boats, :winter),
    tie(:winter, :mother),
    tie(:bees, :mother),
    tie(:bees, :winter),
  ]

  // As in an invented history, he needs two ties to mention on firm ground.
  for subject in Subject.all {
    if ground_of(subject) != :firm or subject is :dogs | :turf { continue }
    ties.extend([tie(:dogs, subject), tie(:turf, subject)])
  }

  History.checked(fire, ties, Subject.all.map(ground_of)) else panic("the sample is wrong")
}

table ground_of(subject: Subject) -> Ground {
  :davy or :mill or :flood => :raw
  :boats                   => :sore
  :winter                  => :tender
  :mother or :bees         => :faint
  else                     => :firm
}

// The first row is dogs, bees, the winter, boats and Davy, so each is a link nearer than the last.
pub fn small_bog() -> Bog {
  first_row: List<Subject> = [:dogs, :bees, :winter, :boats, :davy]
  rest = Subject.all.filter(subject => not first_row.has(subject))
  Bog { number: 1, history: small_history(), layout: first_row + rest }
}
