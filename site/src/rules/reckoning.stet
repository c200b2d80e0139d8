// What the notebook works out for you. It goes only by what you've felt and heard.
import ./clues { each_clue_is_true }
import ./deduction { Chart, agrees_with }
import ./exchange { Exchange }
import ./history { Ground, Tie }
import ./subjects { Subject, Trouble }
import ./talk { Statement }
import ./walk { Walk }

// The ground at a subject that you've raised.
pub fn felt(walk: Walk, subject: Subject) -> Ground? {
  claim (result is not none) == walk.has_raised(subject)
  claim if result is some(ground) { ground == walk.bog.history.ground(subject) }

  walk.exchanges.first_where(it => it.move != :silence and it.subject == subject)?.ground
}

pub fn chart(walk: Walk) -> Chart {
  // The notebook never rules out the truth, so what it calls firm is safe to step on.
  claim every subject: Subject {
    result.grounds(subject).has(walk.bog.history.ground(subject))
  }

  prove every it in walk.exchanges { agrees_with(walk.bog.history, it) } by {
    if it.move != :silence { each_clue_is_true(walk, it) }
  }

  deduction.chart(walk.exchanges)
}

// The subjects that he has tied to this one.
pub fn heard_with(walk: Walk, subject: Subject) -> List<Subject> {
  claim every other: Subject {
    result.has(other) == (any exchange in walk.exchanges {
      exchange.answer.has(:tie(Tie { owner: subject, other }))
        or exchange.answer.has(:tie(Tie { owner: other, other: subject }))
    })
  }

  far_ends(walk.heard_ties(), subject)
}

fn far_ends(ties: [Tie], subject: Subject) -> List<Subject> {
  claim every other: Subject {
    result.has(other)
      == (ties.has(Tie { owner: subject, other }) or ties.has(Tie { owner: other, other: subject }))
  }

  ties.filter(tie => tie.has(subject)).map(tie => tie.far_end(subject))
}

// His first answer on each subject at two links. Each of these names one of the event's subjects.
pub fn leads(walk: Walk) -> List<Exchange> {
  claim every lead in result {
    walk.exchanges.has(lead) and lead.move != :silence and lead.ground == :sore
  }

  var found = List<Exchange>()
  for exchange in walk.exchanges {
    is_new = not found.any(earlier => earlier.subject == exchange.subject)
    if exchange.move != :silence and exchange.ground == :sore and is_new { found.push(exchange) }
  }

  found
}

// The painful facts that he has volunteered, each of them once.
pub fn confided(walk: Walk) -> List<Statement> {
  // The notebook is no way round his trust.
  claim every fact: Statement {
    result.has(fact) == walk.exchanges.any(it => it.confidence == fact)
  }

  var facts = List<Statement>()
  for exchange in walk.exchanges {
    if exchange.confidence is some(fact) and not facts.has(fact) { facts.push(fact) }
  }

  facts
}

// The troubles that he has said it wasn't.
pub fn denied(walk: Walk) -> List<Trouble> {
  claim not result.has(walk.bog.history.event.trouble)
  claim every trouble: Trouble { result.has(trouble) == confided(walk).has(:denial(trouble)) }

  Trouble.all.filter(trouble => walk.has_denied(trouble))
}
