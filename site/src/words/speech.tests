import ../rules/bog { Bog, BogNumber }
import ../rules/history { Event, Ground, Tie }
import ../rules/subjects { Trouble }
import ../rules/talk

// A word by which a listener would know that a subject had come up.
table keyword(subject: Subject) -> Str {
  :drought  => "dry summer"
  :gale     => "big wind"
  :winter   => "moved away"
  :hall     => "dance hall"
  :nan      => "nan tully"
  :col      => "big col"
  :boats    => "boat"
  :dogs     => "dog"
  :potatoes => "potato"
  :curlews  => "curlew"
  else      => subject.name
}

fn mentioned(sentence: Str) -> List<Subject> {
  lower = sentence.lower_ascii()
  Subject.all.filter(subject => lower.contains(keyword(subject)))
}

fn sentence_count(text: Str) -> Int { text.bytes.count(byte => byte is '.' | '?' | '!') }

test "a tie's sentence names its two subjects and no others" {
  owner = each(Subject.all)
  for other in Subject.all.filter(it => Int(it.kind) < Int(owner.kind)) {
    sentence = words(:tie(Tie { owner, other }))
    expect mentioned(sentence) == [other, owner]
    expect not sentence.has('%')
  }
}

test "small talk never suggests a tie" {
  subject = each(Subject.all)
  for remark in small_talk.remarks(subject) { expect mentioned(remark).all(it => it == subject) }
}

test "a painful fact names only the subjects that it's about" {
  trouble = each(Trouble.all)
  expect mentioned(words(:denial(trouble))).is_empty()
  for number in 0..5 { expect mentioned(words(:scar(trouble, number))).is_empty() }
  for subject in Subject.all.filter(it => it.kind != :pastime) {
    expect mentioned(words(:confession(trouble, subject))) == [subject]
  }

  event = Event { person: :peg, place: :forge, time: :comet, trouble }
  expect mentioned(words(:story(event))) == [:peg, :forge, :comet]
}

// Words by which a listener would know which trouble he meant.
fn telltales(trouble: Trouble) -> List<Str> {
  match trouble {
    :fire => ["fire", "burned", "lamp", "paraffin"]
    :money => ["stole", "money", "thief", "tea tin"]
    :letter => ["letter", "postman"]
    :promise => ["promise", "swore", "my word", "Canada"]
    :fall => ["fell", "fall", "ladder"]
    :secret => ["secret", "laugh"]
  }
}

fn troubles_in(text: Str) -> List<Trouble> {
  Trouble.all.filter(trouble => telltales(trouble).any(word => text.contains(word)))
}

test "a painful fact's words are about its own trouble, and no other" {
  trouble = each(Trouble.all)
  event = Event { person: :peg, place: :forge, time: :comet, trouble }
  expect troubles_in(words(:denial(trouble))) == [trouble]
  expect troubles_in(words(:story(event))) == [trouble]
  expect troubles_in(List.filled_by(5, it => words(:scar(trouble, it))).join(" ")) == [trouble]
  for subject in [event.person, event.place, event.time] {
    expect troubles_in(words(:confession(trouble, subject))) == [trouble]
  }
}

test "an answer, once in words, has a sentence for each link" (number: BogNumber) {
  history = Bog.numbered(number).history
  for subject in Subject.all {
    text = talk.answer(history, subject, []).map(words).join(" ")
    expect sentence_count(text) == (history.ground(subject).links else 5)
  }
}

test "no two subjects draw the same painful fact from him" (number: BogNumber) {
  history = Bog.numbered(number).history
  facts = Subject.all.filter_map(subject => talk.confidence(history, subject, 10)).map(words)
  expect facts.size == 13 and Set.of(facts).size == 13
}

expect words(:tie(Tie { owner: :mill, other: :mother })).starts_with("Your mother did the weighing")
