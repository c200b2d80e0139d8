// The sentence for each tie. A fact has a gap, written %, for the subject at its other end.
import ../rules/subjects { Kind, Subject }

// How he refers to a subject. A time is worded so that it can end a sentence.
pub table spoken(subject: Subject) -> Str {
  :peg      => "Peg"
  :davy     => "Davy"
  :winter   => "the winter I moved away"
  :flood    => "the spring of the flood"
  :gale     => "the autumn of the big wind"
  :electric => "the year the electric came"
  :comet    => "the year of the comet"
  else      => subject.label
}

pub table fact(owner: Subject, other: Kind) -> Str? {
  :mill     | :person => "% did the weighing at the mill for a while."
  :chapel   | :person => "% had the ringing of the chapel bell."
  :school   | :person => "% lit the stove at the school every morning."
  :hall     | :person => "% took the tickets at the dance hall."
  :station  | :person => "% minded the parcels at the station."
  :forge    | :person => "% used to work the bellows at the forge."

  :winter   | :person => "% lent me a suitcase, the winter I moved away."
  :winter   | :place  => "They put new slates on %, the winter I moved away."
  :flood    | :person => "% lost eleven hens in the flood."
  :flood    | :place  => "The flood left a salmon on the step of %."
  :drought  | :person => "% found water with a hazel stick, the dry summer."
  :drought  | :place  => "The only well that held, the dry summer, was behind %."
  :gale     | :person => "% slept right through the big wind."
  :gale     | :place  => "The big wind took the door clean off %."
  :electric | :person => "% wouldn't touch a switch, the year the electric came."
  :electric | :place  => "When the electric came, they wired % first."
  :comet    | :person => "% got me out of bed to see the comet."
  :comet    | :place  => "You got the best look at the comet from behind %."

  :boats    | :person => "It was % who taught me to row a boat."
  :boats    | :place  => "We laid the boats up in the lee of %."
  :boats    | :time   => "I built a boat of my own, %."
  :bees     | :person => "% could handle bees without a veil."
  :bees     | :place  => "My bees swarmed into the eaves of % once."
  :bees     | :time   => "I got my first hive of bees %."
  :fiddle   | :person => "The fiddle belonged to % before me."
  :fiddle   | :place  => "The first tune I got on the fiddle, I got at %."
  :fiddle   | :time   => "I cracked the belly of the fiddle %."
  :dogs     | :person => "% gave me my first dog."
  :dogs     | :place  => "I had a dog would wait all day outside %."
  :dogs     | :time   => "The best dog I had was born %."
  :potatoes | :person => "% beat me for potatoes at the show."
  :potatoes | :place  => "We had a drill of potatoes beside %."
  :potatoes | :time   => "There wasn't a decent potato to be had, %."
  :wireless | :person => "% used to argue with the wireless."
  :wireless | :place  => "The first wireless I ever heard was at %."
  :wireless | :time   => "We sat up all night by the wireless, %."
  :curlews  | :person => "% could whistle a curlew down out of the sky."
  :curlews  | :place  => "Curlews nested in the field below %."
  :curlews  | :time   => "The curlews came early, %."
  :bicycle  | :person => "I carried % nine miles on the bar of that bicycle."
  :bicycle  | :place  => "I went off the bicycle into the wall of %."
  :bicycle  | :time   => "I made the last payment on the bicycle %."
  :turf     | :person => "% cut the straightest bank of turf in the parish."
  :turf     | :place  => "We drew ten loads of turf a year to %."
  :turf     | :time   => "We never got the turf home, %."

  _         | _       => none
}

// There's a fact for just the ties that a history can have.
claim every owner: Subject {
  every other: Kind {
    (fact(owner, other) is not none) == (Int(owner.kind) > Int(other))
  }
}
