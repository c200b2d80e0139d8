// What the uncle says. He speaks in Statements, which are true or false of a history, and only
// words/ turns them into sentences.
import ./history { Event, Ground, History, Tie }
import ./subjects { Subject, Trouble }

pub const most_trust = 10

pub type Trust = Int where 0 <= it <= most_trust

pub type Statement =
  | brush_off(Subject)
  | remark(subject: Subject, number: Int)
  | tie(Tie)
  | denial(Trouble)
  | scar(trouble: Trouble, number: Int)
  | confession(trouble: Trouble, subject: Subject)
  | story(Event)
  | yes(Event)
  | no(Event)

pub spec fn is_true(history: History, statement: Statement) -> Bool {
  match statement {
    :brush_off(subject) => history.event.touches(subject)
    // A remark holds in every family, so long as its subject has no part in the event.
    :remark(subject, _) => not history.event.touches(subject)
    :tie(tie) => history.ties.has(tie)
    :denial(trouble) => trouble != history.event.trouble
    :scar(trouble, _) => trouble == history.event.trouble
    :confession(trouble, subject) =>
      trouble == history.event.trouble and history.event.touches(subject)
    :story(event) | :yes(event) => event == history.event
    :no(event) => event != history.event
  }
}

// What he says on a tussock is about its subject. A denial and a scar name no subject at all.
pub spec fn is_about(subject: Subject, statement: Statement) -> Bool {
  match statement {
    :brush_off(named) | :remark(named, _) | :confession(_, named) => named == subject
    :tie(tie) => tie.owner == subject or tie.other == subject
    :denial(_) | :scar(_, _) => true
    :story(_) | :yes(_) | :no(_) => false
  }
}

// The trust that a statement takes. It's none for anything that isn't a painful fact.
pub spec fn price(statement: Statement) -> Int? {
  match statement {
    :story(_) => 9
    :confession(_, _) => 7
    :scar(_, _) => 5
    :denial(_) => 3
    else => none
  }
}

// The trust that he needs to volunteer a fact that lies this many links from the event.
pub fn trust_needed(links: Int) -> Int { 9 - 2 * links }

// His answer has a sentence for each link, and five on firm ground. `heard` has the ties that he
// has mentioned already, which he tries not to repeat.
pub fn answer(history: History, subject: Subject, heard: [Tie]) -> List<Statement> {
  claim result.size == (history.ground(subject).links else 5)
  claim every statement in result { is_true(history, statement) and price(statement) is none }
  claim every statement in result { is_about(subject, statement) }
  claim has_clue(history, subject, result)
  claim result.count(is_tie) == if history.ground(subject) == :raw { 0 } else { 2 }

  ground = history.ground(subject)
  if ground == :raw { return [:brush_off(subject)] }

  (first, second) = ties_to_mention(history, subject, heard)
  var said = List.filled_by(3 - ground.tremor, number => Statement.remark(subject, number))
  said.push(:tie(first))
  said.push(:tie(second))
  said
}

pub spec fn is_tie(statement: Statement) -> Bool { statement is :tie(_) }

// From two to four links, an answer holds a tie that leads inward.
pub spec fn has_clue(history: History, subject: Subject, said: [Statement]) -> Bool {
  history.ground(subject) is :raw | :firm or said.any(it => is_clue(history, subject, it))
}

spec fn is_clue(history: History, subject: Subject, statement: Statement) -> Bool {
  statement is :tie(tie)
    and tie.has(subject)
    and history.ground(tie.far_end(subject)).tremor == history.ground(subject).tremor + 1
}

// One of them leads inward, if any does.
fn ties_to_mention(history: History, subject: Subject, heard: [Tie]) -> (Tie, Tie) {
  ties = history.ties.filter(tie => tie.has(subject))
  chosen = history.inward_tie(subject) else freshest(ties, heard)
  other = freshest(ties.filter(tie => tie != chosen), heard)

  // They come in a fixed order, so that the order doesn't tell which one leads inward.
  if Int(chosen.far_end(subject)) < Int(other.far_end(subject)) {
    (chosen, other)
  } else {
    (other, chosen)
  }
}

fn freshest(ties: [Tie], heard: [Tie]) -> Tie {
  ties.first_where(tie => not heard.has(tie))
    else ties.first()
    else panic("a subject has too few ties")
}

// The painful fact that he adds to his answer, if he trusts you enough for a subject this close.
pub fn confidence(history: History, subject: Subject, trust: Trust) -> Statement? {
  spec links = history.ground(subject).links
  claim (result is not none) == (links is some(n) and n <= 3 and trust >= trust_needed(n))
  claim if result is some(fact) {
    is_true(history, fact) and price(fact) is some(needed) and needed <= trust
  }

  claim if result is some(fact) { is_about(subject, fact) }

  ground = history.ground(subject)
  if trust < trust_needed(try ground.links) { return none }

  // Each subject at one distance holds a different fact.
  trouble = history.event.trouble
  number = history.subjects_on(ground).count(other => Int(other) < Int(subject))
  match ground {
    :raw => :confession(trouble, subject)
    :sore => :scar(trouble, number)
    :tender => :denial(other_trouble(trouble, number))
    :faint | :firm => none
  }
}

fn other_trouble(trouble: Trouble, number: Size) -> Trouble {
  claim result != trouble

  others = Trouble.all.filter(other => other != trouble)
  others[number % others.size]
}

// What he says when you tell him what you think happened.
pub fn reply_to_naming(history: History, guess: Event, trust: Trust) -> Statement {
  claim is_true(history, result) and (price(result) else 0) <= trust
  claim (result is :story(_)) == (guess == history.event and trust >= 9)
  claim result is :story(named) | :yes(named) | :no(named) and named == guess

  if guess != history.event { return :no(guess) }
  if trust >= trust_needed(0) { :story(guess) } else { :yes(guess) }
}
