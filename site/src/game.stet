// The state of the page: the walk that's under way, and what you're pointing at.
import router
import ./rules/bog { Bog, BogNumber, Spot, bog_count }
import ./rules/chains { shortest_chain }
import ./rules/ending { Choice, Guess }
import ./rules/reckoning
import ./rules/subjects { Subject, Trouble }
import ./rules/walk { Reach, Walk }

pub var walk = Walk(Bog.numbered(bog_in_address() else random_bog()))

pub var guess = Guess {}

pub var is_choosing = false

// Whether you're looking at the history under the bog.
pub var is_under = false

pub live is_over = @walk.parting is not none
pub live confided = reckoning.confided(@walk)
pub live leads = reckoning.leads(@walk)
pub live denied = reckoning.denied(@walk)

var pointed_at: Subject? = none

// The subject whose ties are drawn, and the subjects at their other ends.
pub live in_view = if @pointed_at is none and not @is_over {
  @walk.exchanges.last()?.subject
} else {
  @pointed_at
}

pub live tied_to_view = @in_view.map(subject => ties_shown(@walk, subject, @is_under)) else []

fn ties_shown(walk: Walk, subject: Subject, is_under: Bool) -> List<Subject> {
  if is_under {
    shortest_chain(walk.bog.history, subject)
  } else {
    reckoning.heard_with(walk, subject)
  }
}

// Why the last step that you tried couldn't be taken.
pub var refusal: Reach? = none

fn bog_in_address() -> BogNumber? { BogNumber.of(try (try router.query("bog")).to_int()) }

fn random_bog() -> BogNumber { 1 + Random.below(bog_count) }

pub fn step(to: Spot) {
  @refusal = if @walk.step(to) { none } else { @walk.reach(to) }
}

pub fn point_at(subject: Subject?) { @pointed_at = subject }

pub fn suspect(subject: Subject) { @guess.toggle(subject) }

pub fn suspect_trouble(trouble: Trouble) {
  @guess.trouble = if @guess.trouble == trouble { none } else { trouble }
}

pub fn go_to_gate() {
  @is_choosing = @walk.is_at_gate() and not @is_over
  @refusal = if @walk.is_at_gate() { none } else { :too_far }
}

pub fn leave_gate() { @is_choosing = false }

pub fn name_it() { finish(:name_it(@guess.whole() else return)) }

pub fn walk_around() { finish(:walk_around(@guess)) }

fn finish(choice: Choice) {
  _ = @walk.finish(choice)
  @is_choosing = false
}

pub fn look_under(is_under: Bool) {
  @is_under = is_under and @is_over
  @refusal = none
}

pub fn begin(number: BogNumber) {
  @walk = Walk(Bog.numbered(number))
  @guess = Guess {}
  @refusal = none
  @is_under = false
  router.replace("?bog={number}")
}

// Counts on by less than a full turn of the bogs, so that it's never the same one.
pub fn begin_another() {
  begin((@walk.bog.number + Random.below(bog_count - 1)) % bog_count + 1)
}
