// The proof that a subject's ground gives its exact number of links from the buried event: there is
// a chain of that many links, and there is none with fewer.
import ./history { History }
import ./subjects { Subject }

spec fn are_tied(history: History, a: Subject, b: Subject) -> Bool {
  any tie in history.ties {
    (tie.owner == a and tie.other == b) or (tie.owner == b and tie.other == a)
  }
}

// A chain begins at any subject, follows ties, and ends at one that the event touches. So it has as
// many links as subjects, counting the last link to the event itself.
spec fn is_chain(history: History, chain: [Subject]) -> Bool {
  chain.size > 0
    and history.event.touches(chain[chain.size - 1])
    and (every i in 1..chain.size { are_tied(history, chain[i - 1], chain[i]) })
}

// The subjects that lead from this one down to the event, or none of them if it's on firm ground.
pub fn shortest_chain(history: History, from: Subject) -> List<Subject> {
  claim result.size == (history.ground(from).links else 0)
  claim result.is_empty() or (result[0] == from and is_chain(history, result))

  if history.ground(from) == :firm { return [] }
  var chain: List<Subject> = [from]
  if history.inward_tie(from) is some(tie) {
    chain.append(shortest_chain(history, tie.far_end(from)))
  }

  chain
}

// This also shows that no chain at all begins on firm ground.
pub proof fn no_chain_is_shorter(history: History, chain: [Subject]) {
  require is_chain(history, chain)
  claim history.ground(chain[0]).links is some(links) and links <= chain.size

  if chain.size > 1 { no_chain_is_shorter(history, chain[1..]) }
}
