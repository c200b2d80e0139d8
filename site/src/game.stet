// The state of the page: the walk that's under way, your guess, and what you're looking at.
import router
import storage
import ./rules/bog { BogNumber, Spot, bog_count }
import ./rules/chains { shortest_chain }
import ./rules/diary { Diary }
import ./rules/ending { Choice, Ending, Guess }
import ./rules/reckoning
import ./rules/shelf { Shelf }
import ./rules/subjects { Subject, Trouble }
import ./rules/walk { Reach, Walk }
import ./sound

// The first release kept just one walk, under this key.
live lone_walk = storage.slot<Diary?>("walk", none)
live shelf = storage.slot("walks", Shelf(@lone_walk.value), on.outside_change: catch_up())
live endings = storage.slot("endings", List<Ending>())

var first_diary = opening_diary(@shelf.value)
pub var walk = @first_diary.replay()
pub var guess = @first_diary.guess

// Why the last step that you tried couldn't be taken.
pub var refusal: Reach? = none
pub var is_choosing = false

// Whether you're looking at the history under the bog.
pub var is_under = false
var pointed_at: Subject? = none

pub live is_over = @walk.parting is not none
pub live endings_found = @endings.value.size
pub live chart = reckoning.chart(@walk)
pub live leads = reckoning.leads(@walk)
pub live confided = reckoning.confided(@walk)
pub live denied = reckoning.denied(@walk)

// The history stays out of sight until you've chosen.
tested claim if @is_under { @is_over }

// The subject whose ties are drawn, and the subjects that they lead to.
pub live in_view = if @pointed_at is none and not @is_over {
  @walk.exchanges.last()?.subject
} else {
  @pointed_at
}

pub live tied_to_view = @in_view.map(subject => ties_shown(@walk, subject, @is_under)) else []

fn ties_shown(walk: Walk, subject: Subject, is_under: Bool) -> List<Subject> {
  if is_under { return shortest_chain(walk.bog.history, subject) }
  reckoning.heard_with(walk, subject)
}

// Unless the address asks for a bog, you go on with the last walk that you moved in.
fn opening_diary(shelf: Shelf) -> Diary {
  shelf.diary(bog_in_address() else shelf.latest() else (1 + Random.below(bog_count)))
}

fn bog_in_address() -> BogNumber? { BogNumber.of(try (try router.query("bog")).to_int()) }

// The address always names the bog, so that it can be sent to a friend.
task show_bog_in_address {
  restart on @walk.bog.number

  router.replace("?bog={@walk.bog.number}")
}

fn shown_diary() -> Diary { Diary.about(@walk, @guess) }

fn save() {
  diary = shown_diary()
  @shelf.change(it => it.keep(diary))
}

// Another tab may have gone on with this walk.
fn catch_up() {
  diary = @shelf.value.diary(@walk.bog.number)
  if diary != shown_diary() { open(diary) }
}

// A page that was frozen has missed what was saved meanwhile. So every move begins with this, and
// is dropped if it was meant for a walk that has since changed.
fn had_to_catch_up() -> Bool {
  seen = shown_diary()
  @shelf.read_again()
  catch_up()
  shown_diary() != seen
}

// A move that you try to make, which the rules may not allow.
pub type Attempt = step(to: Spot) | follow_up(subject: Subject) | silence

pub fn make_move(attempt: Attempt) {
  if had_to_catch_up() { return }
  hunch = @guess.trouble
  is_made = match attempt {
    :step(to) => @walk.step(to, hunch: hunch)
    :follow_up(subject) => @walk.follow_up(subject, hunch: hunch)
    :silence => @walk.keep_silence(hunch: hunch)
  }

  if is_made {
    @refusal = none
    save()
    if @walk.exchanges.last() is some(last) and last.move != :silence {
      sound.play_ground(last.ground, @walk.bog.spot_of(last.subject))
    }
  } else if attempt is :step(to) {
    @refusal = @walk.reach(to)
  }
}

pub fn point_at(subject: Subject?) { @pointed_at = subject }

pub fn suspect(subject: Subject) {
  if had_to_catch_up() { return }
  @guess.toggle(subject)
  save()
}

pub fn suspect_trouble(trouble: Trouble) {
  if had_to_catch_up() { return }
  @guess.trouble = if @guess.trouble == trouble { none } else { trouble }
  save()
}

pub fn go_to_gate() {
  @is_choosing = @walk.is_at_gate() and not @is_over
  @refusal = if @walk.is_at_gate() { none } else { :too_far }
}

pub fn leave_gate() { @is_choosing = false }

pub fn name_it() { finish(:name_it(@guess.whole() else return)) }

pub fn walk_around() { finish(:walk_around(@guess)) }

fn finish(choice: Choice) {
  if had_to_catch_up() { return }
  @is_choosing = false
  if not @walk.finish(choice) { return }
  save()
  ending = @walk.parting?.ending else return
  @endings.change(found => if not found.has(ending) { found.push(ending) })
}

pub fn look_under(is_under: Bool) {
  @is_under = is_under and @is_over
  @refusal = none
}

fn open(diary: Diary) {
  @walk = diary.replay()
  @guess = diary.guess
  @refusal = none
  @is_choosing = false
  @is_under = false
  @pointed_at = none
}

pub fn has_moved() -> Bool { not @walk.exchanges.is_empty() }

// Erases the walk, however far it has got, and goes to another bog.
pub fn begin_another() {
  if not had_to_catch_up() { leave_bog() }
}

pub type NextWalk = same_bog | another_bog

// Erases a walk that has ended, and begins the next.
pub fn begin_next(next: NextWalk) {
  if had_to_catch_up() { return }
  match next {
    :same_bog => {
      open(Diary { bog: @walk.bog.number })
      save()
    }
    :another_bog => leave_bog()
  }
}

fn leave_bog() {
  left = @walk.bog.number
  @shelf.change(it => it.forget(left))

  // This counts on by less than a full turn of the bogs, so that it's never the same one.
  open(@shelf.value.diary((left + Random.below(bog_count - 1)) % bog_count + 1))
}
