part of walk

// What you've raised so far, and what he has told you.

// The latest exchange in which you raised a subject, by a step or a follow-up.
pub fn Walk.last_raised(self) -> Exchange? { @exchanges.last_where(it => it.move != :silence) }

pub fn Walk.has_raised(self, subject: Subject) -> Bool {
  @exchanges.any(exchange => exchange.move != :silence and exchange.subject == subject)
}

fn Walk.has_stepped_on(self, subject: Subject) -> Bool {
  @exchanges.any(exchange => exchange.move == :step and exchange.subject == subject)
}

fn Walk.has_confided_on(self, subject: Subject) -> Bool {
  @exchanges.any(exchange => exchange.subject == subject and exchange.confidence is not none)
}

pub fn Walk.has_denied(self, trouble: Trouble) -> Bool {
  @exchanges.any(exchange => exchange.confidence == Statement.denial(trouble))
}

// The ties that he has mentioned, each of them once.
pub fn Walk.heard_ties(self) -> List<Tie> {
  claim every tie in result { @bog.history.ties.has(tie) }
  claim every tie: Tie {
    result.has(tie) == @exchanges.any(it => it.answer.has(:tie(tie)))
  }

  var ties = List<Tie>()
  for at, exchange in @exchanges {
    invariant every tie: Tie {
      ties.has(tie) == @exchanges[..at].any(it => it.answer.has(:tie(tie)))
    }

    spec earlier = ties
    for done, statement in exchange.answer {
      invariant every tie: Tie {
        ties.has(tie) == (earlier.has(tie) or exchange.answer[..done].has(:tie(tie)))
      }

      if statement is :tie(tie) and not ties.has(tie) { ties.push(tie) }
    }
  }

  ties
}
