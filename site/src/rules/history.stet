// A family's history: one buried event, the ties between subjects, and how near each subject lies
// to the event. Nothing can change a History once it's made.
import ./subjects { Subject, Trouble, subject_count }

pub data Event { person: Subject, place: Subject, time: Subject, trouble: Trouble }

// A subject that the event touches is one link from it.
pub fn Event.touches(self, subject: Subject) -> Bool {
  subject == @person or subject == @place or subject == @time
}

fn Event.is_well_formed(self) -> Bool {
  @person.kind == :person and @place.kind == :place and @time.kind == :time
}

// A small fact that links two subjects, such as who taught him to row. The fact is about `owner`,
// but the link runs both ways.
pub data Tie { owner: Subject, other: Subject }

pub fn Tie.has(self, subject: Subject) -> Bool { @owner == subject or @other == subject }

pub fn Tie.far_end(self, from: Subject) -> Subject {
  if @owner == from { @other } else { @owner }
}

// What's underfoot at a subject. No chain of ties leads from firm ground to the event.
pub table Ground | links: Int? | tremor: Int {
  raw            | 1           | 4
  sore           | 2           | 3
  tender         | 3           | 2
  faint          | 4           | 1
  firm           | none        | 0
}

// The tremor grows by one for each link nearer, and only firm ground is still.
claim every ground: Ground {
  if ground.links is some(links) { ground.tremor == 5 - links > 0 } else { ground.tremor == 0 }
}

// Each subject's ground, in the order of `Subject.all`.
pub type Grounds = List<Ground> where it.size == subject_count

pub fn can_be_tied(a: Ground, b: Ground) -> Bool {
  (a == :firm) == (b == :firm) and -1 <= a.tremor - b.tremor <= 1
}

fn leads_inward(grounds: Grounds, tie: Tie, from: Subject) -> Bool {
  tie.has(from) and grounds[Int(tie.far_end(from))].tremor == grounds[Int(from)].tremor + 1
}

// These three conditions only look one tie away, but chains.stet proves that they make each
// subject's ground give the length of its shortest chain to the event.
pub type History { pub readonly event: Event, pub readonly ties: List<Tie>, grounds: Grounds }
  claim every subject: Subject { (@grounds[Int(subject)] == :raw) == @event.touches(subject) }
  claim every tie in @ties {
    can_be_tied(@grounds[Int(tie.owner)], @grounds[Int(tie.other)])
  }
  claim every subject: Subject {
    @grounds[Int(subject)] is :raw | :firm or @ties.any(tie => leads_inward(@grounds, tie, subject))
  }
  claim @event.is_well_formed()

// Returns none unless the grounds are exactly right for these ties.
pub fn History.checked(event: Event, ties: [Tie], grounds: Grounds) -> History? {
  if not event.is_well_formed() { return none }
  if not Subject.all.all(subject => is_placed_right(event, ties, grounds, subject)) { return none }
  if not ties.all(tie => can_be_tied(grounds[Int(tie.owner)], grounds[Int(tie.other)])) {
    return none
  }

  History { event, ties, grounds }
}

fn is_placed_right(event: Event, ties: [Tie], grounds: Grounds, subject: Subject) -> Bool {
  match grounds[Int(subject)] {
    :raw => event.touches(subject)
    :firm => not event.touches(subject)
    else => not event.touches(subject) and ties.any(tie => leads_inward(grounds, tie, subject))
  }
}

pub fn History.ground(self, subject: Subject) -> Ground { @grounds[Int(subject)] }

pub fn History.subjects_on(self, ground: Ground) -> List<Subject> {
  Subject.all.filter(subject => @ground(subject) == ground)
}

// A tie from this subject to one that's a link nearer to the event.
pub fn History.inward_tie(self, subject: Subject) -> Tie? {
  claim (result is none) == (@ground(subject) is :raw | :firm)
  claim if result is some(tie) {
    @ties.has(tie)
      and tie.has(subject)
      and @ground(tie.far_end(subject)).tremor == @ground(subject).tremor + 1
  }

  @ties.first_where(tie => leads_inward(@grounds, tie, subject))
}
