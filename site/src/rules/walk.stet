// One crossing of a bog: the moves made, what was said at each, and the trust between you.
import ./bog { Bog, Spot, are_neighbors, last_row, row }
import ./ending { Choice, Parting, follows_from }
import ./history { Ground, History, Tie, can_be_tied }
import ./subjects { Subject, Trouble }
import ./talk { Statement, Trust, has_clue, is_about, is_tie, is_true, most_trust, price }

// The light lasts for this many steps.
pub const daylight = 15
pub const first_trust = 2
pub const most_follow_ups = 3
pub const silence_trust = 2

pub type Move = step | follow_up | silence

// What passed between you in one move. `spot` is where you stood, and `ground` is the subject's, so
// in a follow-up they belong to different tussocks. A silence has the subject underfoot, and no
// answer. `hunch` is the trouble that you had marked as you made the move.
pub data Exchange {
  move: Move,
  spot: Spot,
  subject: Subject,
  ground: Ground,
  hunch: Trouble?,
  answer: List<Statement>,
  confidence: Statement?,
  trust_before: Trust,
  trust_after: Trust,
}

// The other subjects that came into his answer.
pub fn Exchange.mentions(self) -> List<Subject> {
  claim result.size == @answer.count(is_tie)
  claim every other in result {
    any said in @answer { said is :tie(tie) and tie.far_end(@subject) == other }
  }

  claim every said in @answer {
    if said is :tie(tie) { result.has(tie.far_end(@subject)) }
  }

  @answer.filter_map(said => if said is :tie(tie) { some(tie.far_end(@subject)) } else { none })
}

// He says nothing false, and nothing painful without the trust that it takes.
spec fn may_say(history: History, statement: Statement, trust: Trust) -> Bool {
  is_true(history, statement) and (price(statement) else 0) <= trust
}

// This goes by the subject that you raised, whatever kind of fact he came out with.
spec fn is_trusted_at(ground: Ground, trust: Trust) -> Bool {
  (ground == :tender and trust >= 3)
    or (ground == :sore and trust >= 5)
    or (ground == :raw and trust >= 7)
}

spec fn is_faithful(history: History, exchange: Exchange) -> Bool {
  exchange.ground == history.ground(exchange.subject)
    and (if exchange.confidence is some(fact) { is_about(exchange.subject, fact) })
    and if exchange.move == :silence {
      is_faithful_silence(history, exchange)
    } else {
      is_faithful_answer(history, exchange)
    }
}

// In a silence he goes by the trust that it leaves him with.
spec fn is_faithful_silence(history: History, exchange: Exchange) -> Bool {
  exchange.answer.is_empty()
    and exchange.ground is :raw | :sore | :tender
    and if exchange.confidence is some(fact) {
      may_say(history, fact, exchange.trust_after)
        and is_trusted_at(exchange.ground, exchange.trust_after)
    }
}

spec fn is_faithful_answer(history: History, exchange: Exchange) -> Bool {
  exchange.answer.size == (exchange.ground.links else 5)
    and (every statement in exchange.answer { may_say(history, statement, 0) })
    and (if exchange.confidence is some(fact) { may_say(history, fact, exchange.trust_before) })
    and (every statement in exchange.answer { is_about(exchange.subject, statement) })
    and has_clue(history, exchange.subject, exchange.answer)
    and exchange.answer.count(is_tie) == (if exchange.ground == :raw { 0 } else { 2 })
    and (exchange.confidence is not none) == is_trusted_at(exchange.ground, exchange.trust_before)
}

// At three links he denies a wrong hunch that he hasn't denied before. Any other painful fact is
// the subject's own, whatever is marked.
spec fn heeds_hunch(history: History, earlier: [Exchange], exchange: Exchange) -> Bool {
  if exchange.confidence is some(fact) {
    if exchange.ground.links == 3
        and exchange.hunch is some(marked)
        and marked != history.event.trouble
        and (every it in earlier { it.confidence != Statement.denial(marked) }) {
      fact == :denial(marked)
    } else {
      talk.confidence(history, exchange.subject, 10) == fact
    }
  }
}

// These are the figures that the help gives.
spec fn trust_after_raising(ground: Ground, is_first_step: Bool, trust: Trust) -> Int {
  match ground {
    :firm => if is_first_step { min(trust + 2, 10) } else { trust }
    :faint => if is_first_step { min(trust + 1, 10) } else { trust }
    :tender => trust
    :sore => max(trust - 1, 0)
    :raw => max(trust - 3, 0)
  }
}

pub type Walk {
  pub readonly bog: Bog,
  pub readonly exchanges: List<Exchange>,
  pub readonly trust: Trust,
  pub readonly parting: Parting?,
}
  claim every exchange in @exchanges { is_faithful(@bog.history, exchange) }
  claim every exchange in @exchanges {
    exchange.move == :follow_up or exchange.subject == @bog.layout[exchange.spot]
  }
  claim if @parting?.reply is some(reply) { may_say(@bog.history, reply, @trust) }

  // A follow-up or a silence only comes on a tussock that you've stepped onto.
  claim every at, it in @exchanges {
    @exchanges[..at + 1].any(made => made.move == :step and made.spot == it.spot)
  }

  // No hunch gets him to deny what really happened.
  claim every it in @exchanges {
    it.confidence != Statement.denial(@bog.history.event.trouble)
  }

  // His trust starts at 2, and changes only with a move.
  claim (@exchanges.first()?.trust_before else @trust) == 2
  claim every i in 1..@exchanges.size {
    @exchanges[i].trust_before == @exchanges[i - 1].trust_after
  }
  claim if @exchanges.last() is some(last) { @trust == last.trust_after }

  // There's always light enough left to reach the far side.
  claim if @exchanges.last() is some(last) {
    last_row - row(last.spot) <= daylight - @exchanges.count(it => it.move != :follow_up)
  }

  claim @exchanges.count(it => it.move == :follow_up) <= 3

pub fn Walk.new(take bog: Bog) -> Walk {
  claim identical(result.bog, bog) and result.exchanges.is_empty() and result.parting is none

  Walk { bog, exchanges: [], trust: first_trust, parting: none }
}

// The tussock that you're on, which is none on the near bank.
pub fn Walk.spot(self) -> Spot? { @exchanges.last()?.spot }

pub fn Walk.light(self) -> Int { daylight - @exchanges.count(it => it.move != :follow_up) }

pub fn Walk.follow_ups_left(self) -> Int {
  most_follow_ups - @exchanges.count(it => it.move == :follow_up)
}

// The latest exchange in which you raised a subject, by a step or a follow-up.
pub fn Walk.last_raised(self) -> Exchange? { @exchanges.last_where(it => it.move != :silence) }

pub fn Walk.is_at_gate(self) -> Bool { @spot() is some(spot) and row(spot) == last_row }

pub fn Walk.has_raised(self, subject: Subject) -> Bool {
  @exchanges.any(exchange => exchange.move != :silence and exchange.subject == subject)
}

fn Walk.has_stepped_on(self, subject: Subject) -> Bool {
  @exchanges.any(exchange => exchange.move == :step and exchange.subject == subject)
}

fn Walk.has_confided_on(self, subject: Subject) -> Bool {
  @exchanges.any(exchange => exchange.subject == subject and exchange.confidence is not none)
}

pub fn Walk.has_denied(self, trouble: Trouble) -> Bool {
  @exchanges.any(exchange => exchange.confidence == Statement.denial(trouble))
}

// The ties that he has mentioned, each of them once.
pub fn Walk.heard_ties(self) -> List<Tie> {
  claim every tie in result { @bog.history.ties.has(tie) }
  claim every tie: Tie {
    result.has(tie) == @exchanges.any(it => it.answer.has(:tie(tie)))
  }

  var ties = List<Tie>()
  for at, exchange in @exchanges {
    invariant every tie: Tie {
      ties.has(tie) == @exchanges[..at].any(it => it.answer.has(:tie(tie)))
    }

    spec earlier = ties
    for done, statement in exchange.answer {
      invariant every tie: Tie {
        ties.has(tie) == (earlier.has(tie) or exchange.answer[..done].has(:tie(tie)))
      }

      if statement is :tie(tie) and not ties.has(tie) { ties.push(tie) }
    }
  }

  ties
}

// The page spells out a clue under each answer, and this is what it says: two subjects came up,
// and both are firm, or one of them is a link nearer. If none came up, you're on part of the event.
pub proof fn each_clue_is_true(walk: Walk, exchange: Exchange) {
  require walk.exchanges.has(exchange) and exchange.move != :silence

  spec history = walk.bog.history
  spec others = exchange.mentions()
  claim others.size == if history.event.touches(exchange.subject) { 0 } else { 2 }
  claim if exchange.ground == :firm {
    every other in others { history.ground(other) == :firm }
  }

  claim if exchange.ground.links is some(links) and links > 1 {
    any other in others { history.ground(other).links == links - 1 }
  }

  claim every other in others { can_be_tied(history.ground(other), exchange.ground) }

  prove is_faithful(history, exchange)
  prove every said in exchange.answer {
    if said is :tie(tie) {
      can_be_tied(history.ground(tie.far_end(exchange.subject)), exchange.ground)
    }
  }
}

pub type Reach = open | underfoot | too_far | too_late | walk_over

pub fn Walk.reach(self, to: Spot) -> Reach {
  if @parting is not none { return :walk_over }
  if @spot() == to { return :underfoot }
  is_near = if @spot() is some(from) { are_neighbors(from, to) } else { row(to) == 0 }
  if not is_near { return :too_far }
  if last_row - row(to) < @light() { :open } else { :too_late }
}

// Until you're at the gate, some tussock is open to you.
pub proof fn is_never_stranded(walk: Walk) {
  require walk.parting is none and not walk.is_at_gate()
  claim any to: Spot { walk.reach(to) == :open }
}

// Only your first step onto a tussock earns anything, but a sore subject hurts every time.
pub table trust_change(ground: Ground, is_first_step: Bool) -> Int {
  :firm  | true => 2
  :faint | true => 1
  :sore  | _    => -1
  :raw   | _    => -3
  _      | _    => 0
}

// Steps onto a tussock and raises its subject. Returns false if it can't be reached.
pub fn Walk.step(edit self, to: Spot, hunch: Trouble? = none) -> Bool {
  claim result == ((old self).reach(to) == :open)
  claim identical(@bog, old @bog)
  claim if not result { identical(self, old self) }
  claim if result {
    @exchanges.last() is some(last)
      and @exchanges == old @exchanges + [last]
      and last.move == :step
      and last.spot == to
      and last.subject == @bog.layout[to]
      and last.answer == talk.answer(@bog.history, last.subject, (old self).heard_ties())
      and last.hunch == hunch
      and heeds_hunch(@bog.history, old @exchanges, last)
      and last.trust_before == old @trust
      and last.trust_after == @trust
      and (last.confidence is not none) == is_trusted_at(last.ground, old @trust)
  }

  claim if result {
    spec subject = @bog.layout[to]
    spec is_first = not (any it in old @exchanges { it.move == :step and it.subject == subject })
    @trust == trust_after_raising(@bog.history.ground(subject), is_first, old @trust)
  }

  // Once you've chosen, he says no more.
  claim identical(@parting, old @parting) and (@parting is none or not result)

  // Only a subject within two links of the event can cost you any trust.
  claim @trust >= old @trust or @bog.history.ground(@bog.layout[to]) is :raw | :sore

  if @reach(to) != :open { return false }
  @record(:step, to, @bog.layout[to], hunch)
  true
}

// The subjects that you may ask after now.
pub fn Walk.follow_ups(self) -> List<Subject> {
  claim every subject: Subject {
    result.has(subject)
      == (@parting is none
        and @exchanges.count(it => it.move == :follow_up) < 3
        and (every it in @exchanges { it.subject != subject })
        and (any at, it in @exchanges {
          it.move == :step
            and it.mentions().has(subject)
            and (every later in @exchanges[at + 1..] { later.move == :silence })
        }))
  }

  if @parting is not none or @follow_ups_left() == 0 { return [] }
  latest = @last_raised() else return []
  if latest.move != :step { return [] }
  latest.mentions().filter(subject => not @has_raised(subject))
}

// Asks after a subject from where you stand. Returns false if it isn't on offer.
pub fn Walk.follow_up(edit self, subject: Subject, hunch: Trouble? = none) -> Bool {
  claim result == (old self).follow_ups().has(subject)
  claim identical(@bog, old @bog) and identical(@parting, old @parting)
  claim if not result { identical(self, old self) }
  claim if result {
    @exchanges.last() is some(last)
      and @exchanges == old @exchanges + [last]
      and last.move == :follow_up
      and last.subject == subject
      and last.answer == talk.answer(@bog.history, subject, (old self).heard_ties())
      and last.hunch == hunch
      and heeds_hunch(@bog.history, old @exchanges, last)
      and last.trust_before == old @trust
      and @trust == trust_after_raising(@bog.history.ground(subject), false, old @trust)
  }

  // It leaves you where you were, takes no light, and never earns any trust.
  claim @spot() == (old self).spot() and @light() == (old self).light() and @trust <= old @trust

  spot = @spot() else return false
  if not @follow_ups().has(subject) { return false }
  @record(:follow_up, spot, subject, hunch)
  true
}

pub fn Walk.can_keep_silence(self) -> Bool {
  claim result
    == (@parting is none
      and @spot() is some(here)
      and @bog.history.ground(@bog.layout[here]).links is some(1..=3)
      and (every it in @exchanges { it.move != :silence or it.spot != here })
      and row(here) + @light() - 1 >= last_row)

  spot = @spot() else return false
  @parting is none
    and @bog.history.ground(@bog.layout[spot]) is :raw | :sore | :tender
    and not @exchanges.any(it => it.move == :silence and it.spot == spot)
    and last_row - row(spot) < @light()
}

// Stands by him, and says nothing. Returns false if that isn't on offer.
pub fn Walk.keep_silence(edit self, hunch: Trouble? = none) -> Bool {
  claim result == (old self).can_keep_silence()
  claim identical(@bog, old @bog) and identical(@parting, old @parting)
  claim if not result { identical(self, old self) }
  claim @spot() == (old self).spot() and @follow_ups_left() == (old self).follow_ups_left()
  claim if result {
    @trust == min(old @trust + 2, 10) and @light() == (old self).light() - 1
  }

  claim if result {
    @exchanges.last() is some(last)
      and @exchanges == old @exchanges + [last]
      and last.move == :silence
      and last.hunch == hunch
      and heeds_hunch(@bog.history, old @exchanges, last)
      and (last.confidence is not none)
        == (is_trusted_at(last.ground, @trust)
          and (every it in old @exchanges { it.subject != last.subject or it.confidence is none }))
  }

  spot = @spot() else return false
  if not @can_keep_silence() { return false }
  @record(:silence, spot, @bog.layout[spot], hunch)
  true
}

// Adds a move that's allowed to the walk, with all that passes between you in it.
fn Walk.record(edit self, move: Move, spot: Spot, subject: Subject, hunch: Trouble?) {
  proved require match move {
    :step => @reach(spot) == :open and subject == @bog.layout[spot]
    :follow_up => @spot() == spot and @follow_ups().has(subject)
    :silence => @spot() == spot and subject == @bog.layout[spot] and @can_keep_silence()
  }

  ground = @bog.history.ground(subject)
  change = match move {
    :step => trust_change(ground, not @has_stepped_on(subject))
    :follow_up => trust_change(ground, false)
    :silence => silence_trust
  }

  trust_after = (@trust + change).clamp(0, most_trust)
  usual = match move {
    :step | :follow_up => talk.confidence(@bog.history, subject, @trust)
    :silence if @has_confided_on(subject) => none
    :silence => talk.confidence(@bog.history, subject, trust_after)
  }

  exchange = Exchange {
    move,
    spot,
    subject,
    ground,
    hunch,
    answer: if move == :silence { [] } else { talk.answer(@bog.history, subject, @heard_ties()) },
    confidence: @turned_to_hunch(usual, hunch),
    trust_before: @trust,
    trust_after,
  }

  @exchanges.push(exchange)
  @trust = trust_after
}

// A denial goes to your hunch, unless he has denied that already, or it's the truth. Any other
// painful fact stays as it is.
fn Walk.turned_to_hunch(self, usual: Statement?, hunch: Trouble?) -> Statement? {
  marked = hunch else return usual
  can_deny = marked != @bog.history.event.trouble and not @has_denied(marked)
  if usual is some(:denial(_)) and can_deny { :denial(marked) } else { usual }
}

// Ends the walk. Returns false unless you're at the gate and haven't chosen yet.
pub fn Walk.finish(edit self, choice: Choice) -> Bool {
  claim result == ((old self).is_at_gate() and old @parting is none)
  claim identical(self, Walk { ..old self, parting: @parting })
  claim result or identical(self, old self)
  claim if result {
    (@parting?.reply is some(:story(_))) == (choice == :name_it(@bog.history.event) and @trust >= 9)
  }

  claim if result {
    @parting is some(parting) and follows_from(parting, @bog.history.event, choice, @trust)
  }

  if not @is_at_gate() or @parting is not none { return false }
  @parting = ending.part(@bog.history, choice, @trust)
  true
}
