// The state of the page: the walk that's under way, and what you're pointing at.
import router
import ./rules/bog { Bog, BogNumber, Spot, bog_count }
import ./rules/walk { Reach, Walk }

pub var walk = Walk(Bog.numbered(bog_in_address() else random_bog()))

// Why the last step that you tried couldn't be taken.
pub var refusal: Reach? = none

fn bog_in_address() -> BogNumber? { BogNumber.of(try (try router.query("bog")).to_int()) }

fn random_bog() -> BogNumber { 1 + Random.below(bog_count) }

pub fn step(to: Spot) {
  @refusal = if @walk.step(to) { none } else { @walk.reach(to) }
}
