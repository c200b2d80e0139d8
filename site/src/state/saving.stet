// What the browser keeps: a walk for each bog, and the endings that you've found.
import storage
import ../rules/bog { BogNumber }
import ../rules/diary { Diary }
import ../rules/ending { Ending }
import ../rules/shelf { Shelf }
import ./other_tabs

// The first release kept just one walk, under this key.
live lone_walk = storage.slot<Diary?>("walk", none)

live shelf =
  storage.slot("walks", Shelf(@lone_walk.value), on.outside_change: other_tabs.catch_up())

live endings = storage.slot("endings", List<Ending>())

pub live endings_found = @endings.value.size

internal fn diary(bog: BogNumber) -> Diary { @shelf.value.diary(bog) }

internal fn latest_bog() -> BogNumber? { @shelf.value.latest() }

internal fn keep(walk: Diary) { @shelf.change(it => it.keep(walk)) }

internal fn forget(bog: BogNumber) { @shelf.change(it => it.forget(bog)) }

internal fn read_again() { @shelf.read_again() }

internal fn keep_ending(reached: Ending) {
  @endings.change(found => if not found.has(reached) { found.push(reached) })
}
