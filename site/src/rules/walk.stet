// One crossing of a bog: the moves made, what was said at each, and the trust between you.
import ./bog { Bog, Spot, are_neighbors, last_row, row }
import ./ending { Choice, Parting, follows_from }
import ./exchange { Exchange, Move }
import ./faithful { heeds_hunch, is_faithful, is_trusted_at, may_say, trust_after_raising }
import ./history { Ground, Tie }
import ./subjects { Subject, Trouble }
import ./talk { Statement, Trust, most_trust }

part walk/heard, walk/moves

// The light lasts for this many steps.
pub const daylight = 15
pub const first_trust = 2
pub const most_follow_ups = 3
pub const silence_trust = 2

pub type Walk {
  pub readonly bog: Bog,
  pub readonly exchanges: List<Exchange>,
  pub readonly trust: Trust,
  pub readonly parting: Parting?,
}
  claim every exchange in @exchanges { is_faithful(@bog.history, exchange) }
  claim every exchange in @exchanges {
    exchange.move == :follow_up or exchange.subject == @bog.layout[exchange.spot]
  }
  claim if @parting?.reply is some(reply) { may_say(@bog.history, reply, @trust) }

  // A follow-up or a silence only comes on a tussock that you've stepped onto.
  claim every at, it in @exchanges {
    @exchanges[..at + 1].any(made => made.move == :step and made.spot == it.spot)
  }

  // No hunch gets him to deny what really happened.
  claim every it in @exchanges {
    it.confidence != Statement.denial(@bog.history.event.trouble)
  }

  // His trust starts at 2, and changes only with a move.
  claim (@exchanges.first()?.trust_before else @trust) == 2
  claim every i in 1..@exchanges.size {
    @exchanges[i].trust_before == @exchanges[i - 1].trust_after
  }
  claim if @exchanges.last() is some(last) { @trust == last.trust_after }

  // There's always light enough left to reach the far side.
  claim if @exchanges.last() is some(last) {
    last_row - row(last.spot) <= daylight - @exchanges.count(it => it.move != :follow_up)
  }

  claim @exchanges.count(it => it.move == :follow_up) <= 3

pub fn Walk.new(take bog: Bog) -> Walk {
  claim identical(result.bog, bog) and result.exchanges.is_empty() and result.parting is none

  Walk { bog, exchanges: [], trust: first_trust, parting: none }
}

// The tussock that you're on, which is none on the near bank.
pub fn Walk.spot(self) -> Spot? { @exchanges.last()?.spot }

pub fn Walk.light(self) -> Int { daylight - @exchanges.count(it => it.move != :follow_up) }

pub fn Walk.follow_ups_left(self) -> Int {
  most_follow_ups - @exchanges.count(it => it.move == :follow_up)
}

pub fn Walk.is_at_gate(self) -> Bool { @spot() is some(spot) and row(spot) == last_row }

pub type Reach = open | underfoot | too_far | too_late | walk_over

pub fn Walk.reach(self, to: Spot) -> Reach {
  if @parting is not none { return :walk_over }
  if @spot() == to { return :underfoot }
  is_near = if @spot() is some(from) { are_neighbors(from, to) } else { row(to) == 0 }
  if not is_near { return :too_far }
  if last_row - row(to) < @light() { :open } else { :too_late }
}

// Until you're at the gate, some tussock is open to you.
pub proof fn is_never_stranded(walk: Walk) {
  require walk.parting is none and not walk.is_at_gate()
  claim any to: Spot { walk.reach(to) == :open }
}

// Ends the walk. Returns false unless you're at the gate and haven't chosen yet.
pub fn Walk.finish(edit self, choice: Choice) -> Bool {
  claim result == ((old self).is_at_gate() and old @parting is none)
  claim identical(self, Walk { ..old self, parting: @parting })
  claim result or identical(self, old self)
  claim if result {
    (@parting?.reply is some(:story(_))) == (choice == :name_it(@bog.history.event) and @trust >= 9)
  }

  claim if result {
    @parting is some(parting) and follows_from(parting, @bog.history.event, choice, @trust)
  }

  if not @is_at_gate() or @parting is not none { return false }
  @parting = ending.part(@bog.history, choice, @trust)
  true
}
