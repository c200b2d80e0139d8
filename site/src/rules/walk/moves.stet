part of walk

// The three moves: a step, a follow-up and a silence.

// Only your first step onto a tussock earns anything, but a sore subject hurts every time.
pub table trust_change(ground: Ground, is_first_step: Bool) -> Int {
  :firm  | true => 2
  :faint | true => 1
  :sore  | _    => -1
  :raw   | _    => -3
  _      | _    => 0
}

// Steps onto a tussock and raises its subject. Returns false if it can't be reached.
pub fn Walk.step(edit self, to: Spot, hunch: Trouble? = none) -> Bool {
  claim result == ((old self).reach(to) == :open)
  claim identical(@bog, old @bog)
  claim if not result { identical(self, old self) }
  claim if result {
    @exchanges.last() is some(last)
      and @exchanges == old @exchanges + [last]
      and last.move == :step
      and last.spot == to
      and last.subject == @bog.layout[to]
      and last.answer == talk.answer(@bog.history, last.subject, (old self).heard_ties())
      and last.hunch == hunch
      and heeds_hunch(@bog.history, old @exchanges, last)
      and last.trust_before == old @trust
      and last.trust_after == @trust
      and (last.confidence is not none) == is_trusted_at(last.ground, old @trust)
  }

  claim if result {
    spec subject = @bog.layout[to]
    spec is_first = not (any it in old @exchanges { it.move == :step and it.subject == subject })
    @trust == trust_after_raising(@bog.history.ground(subject), is_first, old @trust)
  }

  // Once you've chosen, he says no more.
  claim identical(@parting, old @parting) and (@parting is none or not result)

  // Only a subject within two links of the event can cost you any trust.
  claim @trust >= old @trust or @bog.history.ground(@bog.layout[to]) is :raw | :sore

  if @reach(to) != :open { return false }
  @record(:step, to, @bog.layout[to], hunch)
  true
}

// The subjects that you may ask after now.
pub fn Walk.follow_ups(self) -> List<Subject> {
  claim every subject: Subject {
    result.has(subject)
      == (@parting is none
        and @exchanges.count(it => it.move == :follow_up) < 3
        and (every it in @exchanges { it.subject != subject })
        and (any at, it in @exchanges {
          it.move == :step
            and it.mentions().has(subject)
            and (every later in @exchanges[at + 1..] { later.move == :silence })
        }))
  }

  if @parting is not none or @follow_ups_left() == 0 { return [] }
  latest = @last_raised() else return []
  if latest.move != :step { return [] }
  latest.mentions().filter(subject => not @has_raised(subject))
}

// Asks after a subject from where you stand. Returns false if it isn't on offer.
pub fn Walk.follow_up(edit self, subject: Subject, hunch: Trouble? = none) -> Bool {
  claim result == (old self).follow_ups().has(subject)
  claim identical(@bog, old @bog) and identical(@parting, old @parting)
  claim if not result { identical(self, old self) }
  claim if result {
    @exchanges.last() is some(last)
      and @exchanges == old @exchanges + [last]
      and last.move == :follow_up
      and last.subject == subject
      and last.answer == talk.answer(@bog.history, subject, (old self).heard_ties())
      and last.hunch == hunch
      and heeds_hunch(@bog.history, old @exchanges, last)
      and last.trust_before == old @trust
      and @trust == trust_after_raising(@bog.history.ground(subject), false, old @trust)
  }

  // It leaves you where you were, takes no light, and never earns any trust.
  claim @spot() == (old self).spot() and @light() == (old self).light() and @trust <= old @trust

  spot = @spot() else return false
  if not @follow_ups().has(subject) { return false }
  @record(:follow_up, spot, subject, hunch)
  true
}

pub fn Walk.can_keep_silence(self) -> Bool {
  claim result
    == (@parting is none
      and @spot() is some(here)
      and @bog.history.ground(@bog.layout[here]).links is some(1..=3)
      and (every it in @exchanges { it.move != :silence or it.spot != here })
      and row(here) + @light() - 1 >= last_row)

  spot = @spot() else return false
  @parting is none
    and @bog.history.ground(@bog.layout[spot]) is :raw | :sore | :tender
    and not @exchanges.any(it => it.move == :silence and it.spot == spot)
    and last_row - row(spot) < @light()
}

// Stands by him, and says nothing. Returns false if that isn't on offer.
pub fn Walk.keep_silence(edit self, hunch: Trouble? = none) -> Bool {
  claim result == (old self).can_keep_silence()
  claim identical(@bog, old @bog) and identical(@parting, old @parting)
  claim if not result { identical(self, old self) }
  claim @spot() == (old self).spot() and @follow_ups_left() == (old self).follow_ups_left()
  claim if result {
    @trust == min(old @trust + 2, 10) and @light() == (old self).light() - 1
  }

  claim if result {
    @exchanges.last() is some(last)
      and @exchanges == old @exchanges + [last]
      and last.move == :silence
      and last.hunch == hunch
      and heeds_hunch(@bog.history, old @exchanges, last)
      and (last.confidence is not none)
        == (is_trusted_at(last.ground, @trust)
          and (every it in old @exchanges { it.subject != last.subject or it.confidence is none }))
  }

  spot = @spot() else return false
  if not @can_keep_silence() { return false }
  @record(:silence, spot, @bog.layout[spot], hunch)
  true
}

// Adds a move that's allowed to the walk, with all that passes between you in it.
fn Walk.record(edit self, move: Move, spot: Spot, subject: Subject, hunch: Trouble?) {
  proved require match move {
    :step => @reach(spot) == :open and subject == @bog.layout[spot]
    :follow_up => @spot() == spot and @follow_ups().has(subject)
    :silence => @spot() == spot and subject == @bog.layout[spot] and @can_keep_silence()
  }

  ground = @bog.history.ground(subject)
  change = match move {
    :step => trust_change(ground, not @has_stepped_on(subject))
    :follow_up => trust_change(ground, false)
    :silence => silence_trust
  }

  trust_after = (@trust + change).clamp(0, most_trust)
  usual = match move {
    :step | :follow_up => talk.confidence(@bog.history, subject, @trust)
    :silence if @has_confided_on(subject) => none
    :silence => talk.confidence(@bog.history, subject, trust_after)
  }

  exchange = Exchange {
    move,
    spot,
    subject,
    ground,
    hunch,
    answer: if move == :silence { [] } else { talk.answer(@bog.history, subject, @heard_ties()) },
    confidence: @turned_to_hunch(usual, hunch),
    trust_before: @trust,
    trust_after,
  }

  @exchanges.push(exchange)
  @trust = trust_after
}

// A denial goes to your hunch, unless he has denied that already, or it's the truth. Any other
// painful fact stays as it is.
fn Walk.turned_to_hunch(self, usual: Statement?, hunch: Trouble?) -> Statement? {
  marked = hunch else return usual
  can_deny = marked != @bog.history.event.trouble and not @has_denied(marked)
  if usual is some(:denial(_)) and can_deny { :denial(marked) } else { usual }
}
