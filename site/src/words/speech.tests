import ../rules/bog { Bog, BogNumber, bog_count }
import ../rules/history { Event, Ground, Tie }
import ../rules/subjects { Trouble, of_kind }
import ../rules/talk
import ./endings

// The words by which a listener would know that a subject had come up.
fn keywords(subject: Subject) -> List<Str> {
  match subject {
    :mother => ["mother", "mam"]
    :father => ["father", "dad"]
    :drought => ["dry summer"]
    :gale => ["big wind"]
    :winter => ["moved away", "winter he left"]
    :hall => ["dance hall"]
    :nan => ["nan tully"]
    :col => ["big col"]
    :boats => ["boat"]
    :dogs => ["dog"]
    :potatoes => ["potato"]
    :curlews => ["curlew"]
    else => [subject.name]
  }
}

fn mentioned(sentence: Str) -> List<Subject> {
  lower = sentence.lower_ascii()
  Subject.all.filter(subject => keywords(subject).any(word => lower.contains(word)))
}

fn sentence_count(text: Str) -> Int { text.bytes.count(byte => byte is '.' | '?' | '!') }

test "a tussock's label and your question name its own subject, and no other" {
  subject = each(Subject.all)
  expect mentioned(subject.label) == [subject]
  expect mentioned(small_talk.question(subject)) == [subject]
}

test "a tie's sentence names its two subjects and no others" {
  owner = each(Subject.all)
  for other in Subject.all.filter(it => Int(it.kind) < Int(owner.kind)) {
    sentence = words(:tie(Tie { owner, other }))
    expect mentioned(sentence) == [other, owner]
    expect not sentence.has('%') and sentence_count(sentence) == 1
  }
}

test "small talk never suggests a tie" {
  subject = each(Subject.all)
  for remark in small_talk.remarks(subject) { expect mentioned(remark).all(it => it == subject) }
}

test "a painful fact names only the subjects that it's about" {
  trouble = each(Trouble.all)
  expect mentioned(words(:denial(trouble))).is_empty()
  for number in 0..5 { expect mentioned(words(:scar(trouble, number))).is_empty() }
  for subject in Subject.all.filter(it => it.kind != :pastime) {
    expect mentioned(words(:confession(trouble, subject))) == [subject]
  }

  event = Event { person: :peg, place: :forge, time: :comet, trouble }
  expect mentioned(words(:story(event))) == [:peg, :forge, :comet]
}

// Words by which a listener would know which trouble he meant.
fn telltales(trouble: Trouble) -> List<Str> {
  match trouble {
    :fire => ["fire", "burned", "lamp", "paraffin", "the range", "bucket", "red sky"]
    :money => ["stole", "money", "thief", "tea tin", "my change", "cards", "treasurer", "shilling"]
    :letter => ["letter", "postman", "drawer", "stamp", "two pages", "an answer"]
    :promise => [
      "promise", "swore", "my word", "Canada", "I'll be anywhere", "punched", "a bag", "o'clock",
    ]
    :fall => ["fell", "fall", "ladder", "the other way", "stick coming", "hands close", "a height"]
    :secret => [
      "secret", "laughing", "a laugh", "crowd laugh", "talker", "a drink", "want kept",
      "your mouth",
    ]
  }
}

fn troubles_in(text: Str) -> List<Trouble> {
  Trouble.all.filter(trouble => telltales(trouble).any(word => text.contains(word)))
}

test "a painful fact's words are about its own trouble, and no other" {
  trouble = each(Trouble.all)
  event = Event { person: :peg, place: :forge, time: :comet, trouble }
  expect troubles_in(trouble.label) == [trouble]
  expect troubles_in(words(:denial(trouble))) == [trouble]
  expect troubles_in(words(:story(event))) == [trouble]
  for number in 0..5 {
    expect troubles_in(words(:scar(trouble, number))) == [trouble]
  }

  for subject in [event.person, event.place, event.time] {
    expect troubles_in(words(:confession(trouble, subject))) == [trouble]
  }
}

// The labels are the page's words to you. Said to him, "your mother" would be his own, and "he"
// would be someone else.
fn is_said_to_him(line: Str) -> Bool {
  lower = " {line.lower_ascii()}"
  not ["your mother", "your father", " he ", " him", " his "].any(it => lower.contains(it))
}

test "all that you say is in your own voice, and a naming has just what you marked" {
  expect Subject.all.all(subject => is_said_to_him(small_talk.question(subject)))
  for person in of_kind(:person) {
    for place in of_kind(:place) {
      for time in of_kind(:time) {
        for trouble in Trouble.all {
          line = endings.last_words(:name_it(Event { person, place, time, trouble }))
          expect mentioned(line) == [person, place, time] and troubles_in(line) == [trouble]
          expect is_said_to_him(line)
        }
      }
    }
  }
}

// He says these whatever his trust, and whatever the trouble is.
test "nothing in an answer hints at a trouble" {
  subject = each(Subject.all)
  expect troubles_in(words(:brush_off(subject))).is_empty()
  expect mentioned(words(:brush_off(subject))).is_empty()
  for number in 0..3 {
    expect troubles_in(words(:remark(subject, number))).is_empty()
  }

  for other in Subject.all.filter(it => Int(it.kind) < Int(subject.kind)) {
    expect troubles_in(words(:tie(Tie { owner: subject, other }))).is_empty()
  }
}

fn is_negative(word: Str) -> Bool {
  word is "no" | "not" | "never" | "nothing" | "nobody" or word.ends_with("n't")
}

// How many negatives there are in each clause that names a trouble.
fn negatives(sentence: Str) -> List<Int> {
  clauses = sentence.split(',').list().filter(clause => not troubles_in(clause).is_empty())
  clauses.map(clause => clause.lower_ascii().words().list().count(is_negative))
}

test "a denial says that it didn't happen, and a confession says that it did" {
  trouble = each(Trouble.all)
  expect negatives(words(:denial(trouble))) == [1]
  for subject in [Subject.peg, :forge, :comet] {
    expect negatives(words(:confession(trouble, subject))).max() == 0
  }
}

test "an answer, once in words, has a sentence for each link" (number: BogNumber) {
  history = Bog.numbered(number).history
  for subject in Subject.all {
    text = talk.answer(history, subject, []).map(words).join(" ")
    expect sentence_count(text) == (history.ground(subject).links else 5)
  }
}

// Two sentences from one fact would contradict each other, as if two people had taught him to row.
test "in every bog, all that he might say has words, and no fact is told two ways" {
  set_time_limit(3m)
  for number in 1..=bog_count {
    history = Bog.numbered(number).history
    facts = history.ties.map(tie => fact(tie.owner, tie.other.kind) else panic("it has no words"))
    expect Set.of(facts).size == history.ties.size
    for subject in Subject.all {
      for said in talk.answer(history, subject, []) { expect sentence_count(words(said)) == 1 }
      if talk.confidence(history, subject, 10) is some(said) { expect words(said).ends_with(".") }
    }
  }
}

test "no two subjects draw the same painful fact from him" (number: BogNumber) {
  history = Bog.numbered(number).history
  facts = Subject.all.filter_map(subject => talk.confidence(history, subject, 10)).map(words)
  expect facts.size == 13 and Set.of(facts).size == 13
}

expect words(:tie(Tie { owner: :mill, other: :mother })).starts_with("Your mother did the weighing")

// All that he can say, under headings that give what must be so for him to say it.
fn script() -> List<Text> {
  var lines = List<Text>()
  for trouble in Trouble.all {
    lines.extend(["# Only if it wasn't {trouble.label}", words(:denial(trouble))])
    lines.push("# Only if it was {trouble.label}")
    for number in 0..5 { lines.push(words(:scar(trouble, number))) }

    lines.push("# Only if it was {trouble.label}, and touched Peg, the forge or the comet")
    for subject in [Subject.peg, :forge, :comet] {
      lines.push(words(:confession(trouble, subject)))
    }

    lines.push(words(:story(Event { person: :peg, place: :forge, time: :comet, trouble })))
  }

  event = Event { person: :peg, place: :forge, time: :comet, trouble: :fire }
  lines.extend(["# Only if you named it rightly", words(:yes(event))])
  lines.extend(["# Only if you named it wrongly", words(:no(event))])
  lines.push("# Of any subject that the event touches")
  for brush_off in Set.of(Subject.all.map(it => words(:brush_off(it)))) { lines.push(brush_off) }

  for subject in Subject.all {
    lines.push("# In any family whose event doesn't touch {subject.label}")
    for number in 0..3 { lines.push(words(:remark(subject, number))) }

    others = [Subject.peg, :forge, :comet].filter(it => Int(it.kind) < Int(subject.kind))
    if not others.is_empty() {
      lines.push("# Only if that's tied to the other subject named")
    }

    for other in others { lines.push(words(:tie(Tie { owner: subject, other }))) }
  }

  lines
}

const read_through: Str = embed "read_through.txt"

// No rule can tell whether any English is true, so read_through.txt keeps a copy that has been read
// for that. If you reword a line, check it against its heading there, and then change the copy.
test "he says only lines that have been read against what they must mean" {
  said = script()
  for at, line in read_through.lines() { expect said.get(at) == line }

  expect said.size == read_through.lines().size
}
