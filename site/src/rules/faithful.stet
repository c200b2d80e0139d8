// What makes an exchange faithful to the history and to the rules. The walk's claims are written in
// these terms, which spell out their own figures, so that one slip can't change both.
import ./exchange { Exchange }
import ./history { Ground, History }
import ./talk { Statement, Trust, has_clue, is_about, is_tie, is_true, price }

// He says nothing false, and nothing painful without the trust that it takes.
pub spec fn may_say(history: History, statement: Statement, trust: Trust) -> Bool {
  is_true(history, statement) and (price(statement) else 0) <= trust
}

// This goes by the subject that you raised, whatever kind of fact he came out with.
pub spec fn is_trusted_at(ground: Ground, trust: Trust) -> Bool {
  (ground == :tender and trust >= 3)
    or (ground == :sore and trust >= 5)
    or (ground == :raw and trust >= 7)
}

pub spec fn is_faithful(history: History, exchange: Exchange) -> Bool {
  exchange.ground == history.ground(exchange.subject)
    and (if exchange.confidence is some(fact) { is_about(exchange.subject, fact) })
    and if exchange.move == :silence {
      is_faithful_silence(history, exchange)
    } else {
      is_faithful_answer(history, exchange)
    }
}

// In a silence he goes by the trust that it leaves him with.
spec fn is_faithful_silence(history: History, exchange: Exchange) -> Bool {
  exchange.answer.is_empty()
    and exchange.ground is :raw | :sore | :tender
    and if exchange.confidence is some(fact) {
      may_say(history, fact, exchange.trust_after)
        and is_trusted_at(exchange.ground, exchange.trust_after)
    }
}

spec fn is_faithful_answer(history: History, exchange: Exchange) -> Bool {
  exchange.answer.size == (exchange.ground.links else 5)
    and (every statement in exchange.answer { may_say(history, statement, 0) })
    and (if exchange.confidence is some(fact) { may_say(history, fact, exchange.trust_before) })
    and (every statement in exchange.answer { is_about(exchange.subject, statement) })
    and has_clue(history, exchange.subject, exchange.answer)
    and exchange.answer.count(is_tie) == (if exchange.ground == :raw { 0 } else { 2 })
    and (exchange.confidence is not none) == is_trusted_at(exchange.ground, exchange.trust_before)
}

// At three links he denies a wrong hunch that he hasn't denied before. Any other painful fact is
// the subject's own, whatever is marked.
pub spec fn heeds_hunch(history: History, earlier: [Exchange], exchange: Exchange) -> Bool {
  if exchange.confidence is some(fact) {
    if exchange.ground.links == 3
        and exchange.hunch is some(marked)
        and marked != history.event.trouble
        and (every it in earlier { it.confidence != Statement.denial(marked) }) {
      fact == :denial(marked)
    } else {
      talk.confidence(history, exchange.subject, 10) == fact
    }
  }
}

// These are the figures that the help gives.
pub spec fn trust_after_raising(ground: Ground, is_first_step: Bool, trust: Trust) -> Int {
  match ground {
    :firm => if is_first_step { min(trust + 2, 10) } else { trust }
    :faint => if is_first_step { min(trust + 1, 10) } else { trust }
    :tender => trust
    :sore => max(trust - 1, 0)
    :raw => max(trust - 3, 0)
  }
}
