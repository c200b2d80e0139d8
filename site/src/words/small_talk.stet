// What you ask about each subject, and what he has to say when it does him no harm. These are true
// in every family, so none of them may mention a second subject.
import ../rules/subjects { Subject }

pub table question(subject: Subject) -> Str {
  :mother   => "What was Mam like, when she was young?"
  :father   => "Did you know Dad before they married?"
  :peg      => "Do you ever hear from Aunt Peg?"
  :davy     => "Weren't you and Davy reared together?"
  :nan      => "Who's Nan Tully, exactly?"
  :col      => "Was Big Col really that big?"
  :mill     => "Do you remember the mill working?"
  :chapel   => "Is that the chapel, away over there?"
  :school   => "Did you like the school?"
  :hall     => "Did you ever go to the dance hall?"
  :station  => "Was there really a station here?"
  :forge    => "What was the forge like?"
  :winter   => "What about the winter you moved away?"
  :flood    => "How high did the flood come?"
  :drought  => "They still talk about the dry summer."
  :gale     => "Were you here for the big wind?"
  :electric => "Do you remember the electric coming?"
  :comet    => "Did you see the comet?"
  :boats    => "Do you know much about boats?"
  :bees     => "How are the bees?"
  :fiddle   => "Do you still play the fiddle?"
  :dogs     => "Would you get another dog?"
  :potatoes => "How are the potatoes this year?"
  :wireless => "What do you listen to on the wireless?"
  :curlews  => "Was that a curlew?"
  :bicycle  => "How old is that bicycle of yours?"
  :turf     => "Is it hard, cutting turf?"
}

pub fn remarks(subject: Subject) -> List<Str> {
  match subject {
    :mother => [
      "She could outrun any boy in the townland, and told them so.",
      "She read at the table with the book under the cloth.",
      "You have her way of standing, do you know that?",
    ]
    :father => [
      "He came courting in shoes that were never meant for here.",
      "He'd take a clock apart just to keep it company.",
      "I made up my mind not to like him, and it didn't hold.",
    ]
    :peg => [
      "She sends a card at Christmas with the price still on it.",
      "She once sold the same goat twice in the one day.",
      "There's no harm in her that a good listener wouldn't cure.",
    ]
    :davy => [
      "We slept in the one bed, and he had the most of it.",
      "He could walk on his hands the length of the yard.",
      "He never finished a job or a sentence in his life.",
    ]
    :nan => [
      "She lived two fields over and knew what we had for dinner.",
      "She wore a man's coat and was the better of it.",
      "You'd hear her laugh before you saw the house.",
    ]
    :col => [
      "He had to go through most doors in two instalments.",
      "I saw him lift a heifer out of a drain and apologise to her.",
      "He was mortally afraid of geese, for all that.",
    ]
    :mill => [
      "You felt the wheel in your feet before you heard it.",
      "Everyone who went in came out white as a ghost.",
      "There was a cat there as wide as a bolster.",
    ]
    :chapel => [
      "It's colder inside than out, in any month you like.",
      "There's a saint in the window with two left hands.",
      "I learned to sleep there with my eyes open.",
    ]
    :school => [
      "There were forty of us and the one map.",
      "I can still give you the rivers of Spain, if you're stuck.",
      "I liked the walk home from it very well.",
    ]
    :hall => [
      "They put soap flakes on the floor to make it fast.",
      "The men stood along one wall like cattle in the rain.",
      "I had a waltz in me then that would surprise you.",
    ]
    :station => [
      "Two trains a day, and both of them a surprise.",
      "The porter grew sweet peas up the signal post.",
      "We'd put pennies on the line and get back saucers.",
    ]
    :forge => [
      "It was the one warm place a boy was let stand.",
      "The smith could tell a horse by its step on the road.",
      "I can smell the burnt hoof yet, and I like it.",
    ]
    :winter => [
      "There was ice on the inside of the bus window.",
      "I had a room in Glasgow the size of a dresser.",
      "I saw an escalator, and went up it four times.",
    ]
    :flood => [
      "It came to the third stair and sat there like a visitor.",
      "A whole haycock went by with a hare on top.",
      "We were finding spoons in the hedge for years.",
    ]
    :drought => [
      "You could have crossed this bog in your slippers.",
      "The tar ran off the road like treacle.",
      "Nobody knew what to say, with no rain to remark on.",
    ]
    :gale => [
      "We roped the thatch to the cart and sat on the cart.",
      "There was salt on the windows, twelve miles from the sea.",
      "We lost a shed and gained a better one.",
    ]
    :electric => [
      "We turned on the bulb and saw the state of the ceiling.",
      "The poles came over the hill like a procession.",
      "Some only put it on to find the matches.",
    ]
    :comet => [
      "It hung over that hill a month, like a smear of chalk.",
      "Half the parish went to confession, to be on the safe side.",
      "It's due back in two thousand years, so keep an eye out.",
    ]
    :boats => [
      "Larch on oak is the only way to build one.",
      "A good one talks to you the whole way across.",
      "You never own one, you only bail it for the next man.",
    ]
    :bees => [
      "They're on the heather now, and too busy to be civil.",
      "You have to tell them the news, or they take offence.",
      "I'll give you a jar, if you bring back the jar.",
    ]
    :fiddle => [
      "It's on top of the wardrobe, keeping in tune with itself.",
      "I have eleven reels, and nine of them are the same one.",
      "The slow airs are the hard ones, with nowhere to hide.",
    ]
    :dogs => [
      "I've had six, and every one of them called Fly.",
      "They'll walk all day with you and not ask a thing.",
      "There's a pup at the crossroads I'm pretending not to notice.",
    ]
    :potatoes => [
      "Balls of flour, since you ask, and not a spot of blight.",
      "Seaweed is the trick, and you're not to spread that.",
      "The first of the year wants nothing but butter and quiet.",
    ]
    :wireless => [
      "The shipping forecast, mainly, for the poetry.",
      "It takes a minute to warm up, the same as myself.",
      "On a clear night I get a man talking Norwegian.",
    ]
    :curlews => [
      "It was, and there's his wife answering him.",
      "They can open just the tip of the bill, like a sugar tongs.",
      "It's a lonesome noise, but I think they're happy enough.",
    ]
    :bicycle => [
      "Fifty years, barring the wheels, the saddle and the frame.",
      "It has three gears, and I'm saving two of them.",
      "It knows the way home, which has been useful.",
    ]
    :turf => [
      "It warms you three times, and burning it is the least.",
      "Every spade down is another hundred years.",
      "Tea out of a bottle never tasted so well anywhere else.",
    ]
  }
}
