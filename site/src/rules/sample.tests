// A small history, written out by hand, for the tests of the rules. Its longest chains run from the
// fire to Davy, to boats, to the winter, and then to your mother and to bees.
import ./history { Event, Ground, History, Tie }
import ./subjects { Subject }

pub const fire = Event { person: :davy, place: :mill, time: :flood, trouble: :fire }

pub fn tie(owner: Subject, other: Subject) -> Tie { Tie { owner, other } }

pub fn small_history() -> History {
  ties = [
    tie(:boats, :davy),
    tie(:boats, :winter),
    tie(:winter, :mother),
    tie(:bees, :mother),
    tie(:bees, :winter),
    tie(:dogs, :nan),
    tie(:dogs, :forge),
    tie(:dogs, :comet),
  ]

  History.checked(fire, ties, Subject.all.map(ground_of)) else panic("the sample is wrong")
}

table ground_of(subject: Subject) -> Ground {
  :davy or :mill or :flood => :raw
  :boats                   => :sore
  :winter                  => :tender
  :mother or :bees         => :faint
  else                     => :firm
}
