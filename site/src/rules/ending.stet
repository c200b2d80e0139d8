// The choice at the far gate, and how the evening ends.
import json { Json }
import ./history { Event, History }
import ./subjects { Subject, Trouble }
import ./talk { Statement, Trust, is_true, price }

// With this much trust, a silence between you is a warm one.
pub const warm_trust = 7

// What you think happened, as far as you've made up your mind.
pub data Guess {
  person: Subject? = none,
  place: Subject? = none,
  time: Subject? = none,
  trouble: Trouble? = none,
}

Guess is Json

pub fn Guess.whole(self) -> Event? {
  claim (result is none) == (@person is none or @place is none or @time is none or @trouble is none)
  claim if result is some(event) {
    (@person, @place, @time) == (some(event.person), some(event.place), some(event.time))
      and @trouble == event.trouble
  }

  Event { person: try @person, place: try @place, time: try @time, trouble: try @trouble }
}

pub fn Guess.has(self, subject: Subject) -> Bool {
  @person == subject or @place == subject or @time == subject
}

// Suspects this subject in place of any other of its kind, or stops suspecting it.
pub fn Guess.toggle(edit self, subject: Subject) {
  choice = if @has(subject) { none } else { some(subject) }
  match subject.kind {
    :person => @person = choice
    :place => @place = choice
    :time => @time = choice
    :pastime => {}
  }
}

// To walk him around it, you only need to know which three subjects to leave alone.
fn Guess.has_the_shape_of(self, event: Event) -> Bool {
  @person == event.person and @place == event.place and @time == event.time
}

pub type Choice = name_it(Event) | walk_around(Guess)

pub type Ending = told | too_soon | mistaken | understood | good_company | only_a_walk

Ending is Json

// `reply` is none if you kept silent, since then so does he.
pub data Parting { choice: Choice, ending: Ending, reply: Statement? }

// All six endings, and the reply that goes with each. He answers just what you asked.
pub spec fn follows_from(parting: Parting, truth: Event, choice: Choice, trust: Trust) -> Bool {
  parting.choice == choice and match choice {
    :name_it(named) => if named != truth {
      parting.ending == :mistaken and parting.reply == Statement.no(named)
    } else if trust >= 9 {
      parting.ending == :told and parting.reply == Statement.story(named)
    } else {
      parting.ending == :too_soon and parting.reply == Statement.yes(named)
    }
    :walk_around(guess) => {
      knows =
        guess.person == truth.person and guess.place == truth.place and guess.time == truth.time
      parting.reply is none
        and parting.ending
          == if trust < 7 { :only_a_walk } else if knows { :understood } else { :good_company }
    }
  }
}

pub fn part(history: History, choice: Choice, trust: Trust) -> Parting {
  claim if result.reply is some(reply) {
    is_true(history, reply) and (price(reply) else 0) <= trust
  }

  claim (result.ending == :told) == (choice == :name_it(history.event) and trust >= 9)
  claim follows_from(result, history.event, choice, trust)

  match choice {
    :name_it(event) => {
      reply = talk.reply_to_naming(history, event, trust)
      Parting { choice, ending: ending_after(reply), reply }
    }
    :walk_around(guess) => {
      ending = quiet_ending(trust >= warm_trust, guess.has_the_shape_of(history.event))
      Parting { choice, ending, reply: none }
    }
  }
}

table ending_after(reply: Statement) -> Ending {
  :story(_) => :told
  :yes(_)   => :too_soon
  else      => :mistaken
}

table quiet_ending(is_warm: Bool, knows: Bool) -> Ending {
  true  | true  => :understood
  true  | false => :good_company
  false | _     => :only_a_walk
}
