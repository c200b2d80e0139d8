// The address always names the bog, as in ?bog=7, so that it can be sent to a friend.
import router
import ../rules/bog { BogNumber }
import ./game

internal fn bog_asked_for() -> BogNumber? { BogNumber.of(try (try router.query("bog")).to_int()) }

task show_the_bog {
  restart on game.walk.bog.number

  router.replace("?bog={game.walk.bog.number}")
}
