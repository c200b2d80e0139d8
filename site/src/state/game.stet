// The walk that's under way and your guess, with everything that changes them.
import ../rules/bog { BogNumber, Spot, bog_count }
import ../rules/diary { Diary }
import ../rules/ending { Choice }
import ../rules/reckoning
import ../rules/subjects { Subject, Trouble }
import ../sound
import ./address
import ./looking
import ./other_tabs { had_to_catch_up }
import ./saving

var first_diary = saving.diary(first_bog())
pub var walk = @first_diary.replay()
pub var guess = @first_diary.guess

pub live is_over = @walk.parting is not none
pub live chart = reckoning.chart(@walk)
pub live leads = reckoning.leads(@walk)
pub live confided = reckoning.confided(@walk)
pub live denied = reckoning.denied(@walk)

// Unless the address asks for a bog, you go on with the last walk that you moved in.
fn first_bog() -> BogNumber {
  address.bog_asked_for() else saving.latest_bog() else (1 + Random.below(bog_count))
}

internal fn diary() -> Diary { Diary.about(@walk, @guess) }

fn save() { saving.keep(diary()) }

// Puts another walk in the place of this one.
internal fn open(next: Diary) {
  @walk = next.replay()
  @guess = next.guess
  looking.reset()
}

pub fn has_moved() -> Bool { not @walk.exchanges.is_empty() }

// A move that you try to make, which the rules may not allow.
pub type Attempt = step(to: Spot) | follow_up(subject: Subject) | silence

pub fn make_move(attempt: Attempt) {
  if had_to_catch_up() { return }
  hunch = @guess.trouble
  is_made = match attempt {
    :step(to) => @walk.step(to, hunch: hunch)
    :follow_up(subject) => @walk.follow_up(subject, hunch: hunch)
    :silence => @walk.keep_silence(hunch: hunch)
  }

  if is_made {
    looking.show_refusal(none)
    save()
    if @walk.exchanges.last() is some(last) and last.move != :silence {
      sound.play_ground(last.ground, @walk.bog.spot_of(last.subject))
    }
  } else if attempt is :step(to) {
    looking.show_refusal(@walk.reach(to))
  }
}

pub fn suspect(subject: Subject) {
  if had_to_catch_up() { return }
  @guess.toggle(subject)
  save()
}

pub fn suspect_trouble(trouble: Trouble) {
  if had_to_catch_up() { return }
  @guess.trouble = if @guess.trouble == trouble { none } else { trouble }
  save()
}

pub fn name_it() { finish(:name_it(@guess.whole() else return)) }

pub fn walk_around() { finish(:walk_around(@guess)) }

fn finish(choice: Choice) {
  if had_to_catch_up() { return }
  looking.leave_gate()
  if not @walk.finish(choice) { return }
  save()
  if @walk.parting is some(parting) { saving.keep_ending(parting.ending) }
}

// Erases the walk, however far it has got, and goes to another bog.
pub fn begin_another() {
  if not had_to_catch_up() { leave_bog() }
}

pub type NextWalk = same_bog | another_bog

// Erases a walk that has ended, and begins the next.
pub fn begin_next(next: NextWalk) {
  if had_to_catch_up() { return }
  match next {
    :same_bog => {
      open(Diary { bog: @walk.bog.number })
      save()
    }
    :another_bog => leave_bog()
  }
}

fn leave_bog() {
  left = @walk.bog.number
  saving.forget(left)

  // This counts on by less than a full turn of the bogs, so that it's never the same one.
  open(saving.diary((left + Random.below(bog_count - 1)) % bog_count + 1))
}
