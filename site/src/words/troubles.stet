// The painful facts. Each is true wherever its trouble is the buried one, whoever it happened to.
import ../rules/history { Event }
import ../rules/subjects { Kind, Trouble }
import ./facts { spoken }

pub table denial(trouble: Trouble) -> Str {
  :fire    => "There's a thing I did once, but nothing was burned."
  :money   => "I have something to answer for, but I never stole a penny."
  :letter  => "I did a wrong thing once, but I never kept a letter from anyone."
  :promise => "Whatever else I did, I never promised to come and then stayed away."
  :fall    => "I did harm once, but nobody fell or broke a bone."
  :secret  => "I've a thing on my conscience, but I never gave away a secret."
}

// The marks that it has left on him, one for each subject at two links.
pub fn scars(trouble: Trouble) -> List<Str> {
  match trouble {
    :fire => [
      "I get up twice in the night to see that the range is out.",
      "I can't abide the smell of paraffin.",
      "I'd sooner sit in the dark than leave a lamp in an empty room.",
      "I keep a full bucket inside every door.",
      "A red sky at night is no delight to me.",
    ]
    :money => [
      "I count my change twice, in case they've given me too much.",
      "I won't have a pack of cards in the house.",
      "They asked me to be treasurer once, and I was sick in the yard.",
      "I can't look at a tea tin.",
      "I know to the shilling what I owe, and it was never asked for.",
    ]
    :letter => [
      "I go out the back when I see the postman.",
      "There's a drawer at home I don't open.",
      "I never liked the look of a foreign stamp.",
      "It's a heavy thing, for the weight of two pages.",
      "Someone waited a long time for an answer, and I watched them wait.",
    ]
    :promise => [
      "I never say I'll be anywhere, in case I'm not.",
      "I have a ticket at home that was never punched.",
      "I know a lot about Canada, for a man who never went.",
      "I don't like to see anyone standing with a bag, waiting.",
      "Six o'clock is a bad hour with me.",
    ]
    :fall => [
      "I won't hold a ladder for any man.",
      "It only takes the one second, looking the other way.",
      "I can't listen to a stick coming along a hard floor.",
      "My hands close by themselves, in my sleep.",
      "I don't like to see anyone up on a height.",
    ]
    :secret => [
      "I used to be a great talker, you know.",
      "I haven't taken a drink in company for forty years.",
      "Don't ever tell me anything you'd want kept.",
      "I made a whole crowd laugh, once, and I hear it yet.",
      "You can't put a thing back in your mouth.",
    ]
  }
}

// One side of the event. The gap is for the subject that you raised.
pub table confession(trouble: Trouble, kind: Kind) -> Str {
  :fire    | :person => "% was blamed for a fire that I started."
  :fire    | :place  => "It was my lamp that set fire to %."
  :fire    | _       => "There was a fire %, and it was mine."
  :money   | :person => "I stole from %, who'd have given it to me."
  :money   | :place  => "There was money hidden at %, and I took it."
  :money   | _       => "I was a thief, %."
  :letter  | :person => "A letter came for %, and I kept it."
  :letter  | :place  => "I was handed a letter at %, and it went no further."
  :letter  | _       => "I hid a letter, %."
  :promise | :person => "I gave % my word, and I broke it."
  :promise | :place  => "I swore I'd be at %, and I wasn't."
  :promise | _       => "I broke a promise, %."
  :fall    | :person => "% fell because I let go."
  :fall    | :place  => "I let go of a ladder at %."
  :fall    | _       => "I let someone fall, %."
  :secret  | :person => "% trusted me with a secret, and I told it."
  :secret  | :place  => "I told a secret at %, to get a laugh."
  :secret  | _       => "I gave away a secret, %."
}

pub fn story(event: Event) -> Text {
  (who, place, time) = (spoken(event.person), spoken(event.place), spoken(event.time))
  middle = match event.trouble {
    :fire => "I left a lamp lit in the back of {place}, and by morning the half of it was gone. They said it was {who} did it. I stood in the crowd with the soot still on my cuffs, and I let them say it."
    :money => "There was a tea tin hidden at {place}, with every penny {who} had saved to get away on. I only meant to borrow it. I lost it at cards in the one night, and the next day I helped to look for it."
    :letter => "I was handed a letter at {place}, to bring to {who}. It was the offer of a place in Boston. I couldn't face being left behind, so I put it in my coat, and I have it yet."
    :promise => "It was to be Canada, for {who} and me. We swore we'd meet at {place} at six, with our bags. I got as far as the wall. I watched from behind it for three hours, and then I went home, and neither of us ever went."
    :fall => "I was footing a ladder at {place}, with {who} at the top of it. Someone called me, and I let go and turned round. That leg was never right after. I said that a rung broke, and that night I went back and broke one."
    :secret => "There was a thing {who} told me and nobody else living. There was a crowd outside {place}, and I had drink taken and had them laughing, so I gave it to them, with the voice and all. Then I saw who was standing at the back."
  }

  "It was {time}. {middle} I never said that out loud before."
}
