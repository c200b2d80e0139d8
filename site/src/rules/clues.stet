// The proof that the clue under each of his answers is true.
import ./exchange { Exchange }
import ./faithful { is_faithful }
import ./history { can_be_tied }
import ./walk { Walk }

// The page spells out a clue under each answer, and this is what it says: two subjects came up,
// and both are firm, or one of them is a link nearer. If none came up, you're on part of the event.
pub proof fn each_clue_is_true(walk: Walk, exchange: Exchange) {
  require walk.exchanges.has(exchange) and exchange.move != :silence

  spec history = walk.bog.history
  spec others = exchange.mentions()
  claim others.size == if history.event.touches(exchange.subject) { 0 } else { 2 }
  claim if exchange.ground == :firm {
    every other in others { history.ground(other) == :firm }
  }

  claim if exchange.ground.links is some(links) and links > 1 {
    any other in others { history.ground(other).links == links - 1 }
  }

  claim every other in others { can_be_tied(history.ground(other), exchange.ground) }

  prove is_faithful(history, exchange)
  prove every said in exchange.answer {
    if said is :tie(tie) {
      can_be_tied(history.ground(tie.far_end(exchange.subject)), exchange.ground)
    }
  }
}
