// Two tabs in one bog share its walk, so each has to catch up with what the other has saved.
import ./game
import ./saving

internal fn catch_up() {
  saved = saving.diary(game.walk.bog.number)
  if saved != game.diary() { game.open(saved) }
}

// A page that was frozen has missed what was saved meanwhile. So every change to the walk begins
// with this, and is dropped if it was meant for a walk that has since changed.
internal fn had_to_catch_up() -> Bool {
  seen = game.diary()
  saving.read_again()
  catch_up()
  game.diary() != seen
}
