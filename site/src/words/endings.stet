// The words for the choice at the gate, and for what comes of it.
import ../rules/ending { Choice, Ending }
import ../rules/history { Event }
import ../rules/subjects { Subject }
import ./speech { capitalized }

// The page's own caption for what happened.
pub fn summary(event: Event) -> Text { describe(event, subject => subject.label) }

pub fn last_words(choice: Choice) -> Text {
  match choice {
    :name_it(event) => "{describe(event, in_your_voice)} Wasn't it?"
    :walk_around(_) => "Will I put the kettle on?"
  }
}

fn describe(event: Event, name: fn(Subject) -> Text) -> Text {
  three = "{capitalized(name(event.person))}, {name(event.place)} and {name(event.time)}"
  "{three}. It was {event.trouble.label}."
}

// What you call a person, a place or a time when you speak to him.
table in_your_voice(subject: Subject) -> Text {
  :mother => "Mam"
  :father => "Dad"
  :winter => "the winter you moved away"
  else    => subject.label
}

pub table title(ending: Ending) -> Str {
  :told         => "Out of the ground"
  :too_soon     => "Too soon"
  :mistaken     => "The wrong grave"
  :understood   => "The long way round"
  :good_company => "Good company"
  :only_a_walk  => "Only a walk"
}

pub table epilogue(ending: Ending) -> Str {
  :told         => "He stays at the gate a long time, and you stay with him. When he lifts the latch he looks older, and lighter. Behind you, for once, the bog is perfectly still, and white with cotton."
  :too_soon     => "You have it right, and it does neither of you any good. He goes in ahead of you. He might have told you the rest, if you had walked more firm ground together first."
  :mistaken     => "He looks at you with something like relief, and something like disappointment. Whatever is down there will keep. Things do, in a bog."
  :understood   => "You know where it lies, and he knows that you know. All evening you steer the talk around three things, and never once look at them. Going up to bed, he rests his hand on your head."
  :good_company => "You couldn't say just where it lies. But he takes down the good cups, and cuts the bread thick, and asks if you'd be free to walk it again on Sunday."
  :only_a_walk  => "He holds the gate for you, as he would for anyone. You drink your tea at two ends of the table, and the clock does the talking."
}
