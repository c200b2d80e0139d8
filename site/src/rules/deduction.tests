import random
import ./bog { Bog, BogNumber, Spot }
import ./moves { make_a_move }
import ./subjects { Kind, of_kind }
import ./walk { Walk }

fn walked(number: BogNumber, spots: [Spot]) -> Walk {
  var walk = Walk(Bog.numbered(number))
  for spot in spots { expect walk.step(spot) }

  walk
}

// These steps are onto curlews, cutting turf and the school.
test "when one of two can't be a link nearer, the other is, and that rules out the rest of its kind" {
  before = chart(walked(7, [1, 5]).exchanges)
  expect before.grounds(:chapel) == [:raw, :sore, :tender]
  expect of_kind(:place).all(place => before.is_suspect(place))

  after = chart(walked(7, [1, 5, 9]).exchanges)
  expect after.grounds(:gale) == [:tender] and after.grounds(:chapel) == [:raw]
  expect of_kind(:place).filter(place => after.is_suspect(place)) == [:chapel]
}

// A walker's own way with a pencil, which works in links, and takes 9 for firm ground.
data Pencil { links: Map<Subject, List<Int>> }

fn Pencil.could_be(self, subject: Subject, links: Int) -> Bool {
  (@links.get(subject) else []).has(links)
}

fn Pencil.keep(edit self, subject: Subject, kept: [Int]) {
  @links.get_or_insert(subject, []).retain(it => kept.has(it))
}

fn Pencil.note(edit self, exchange: Exchange) {
  links = exchange.ground.links else 9
  @keep(exchange.subject, [links])
  [x, y] = exchange.mentions() else return
  for mentioned in [x, y] { @keep(mentioned, [links - 1, links, links + 1]) }

  if links == 9 { return }
  if not @could_be(x, links - 1) { @keep(y, [links - 1]) }
  if not @could_be(y, links - 1) { @keep(x, [links - 1]) }
  if links == 2 and x.kind == y.kind {
    for other in of_kind(x.kind).filter(it => it != x and it != y) { @keep(other, [2, 3, 4, 9]) }
  }
}

fn Pencil.count_off(edit self, kind: Kind) {
  six = of_kind(kind)
  if six.first_where(it => @links.get(it) == [1]) is some(settled) {
    for other in six.filter(it => it != settled) { @keep(other, [2, 3, 4, 9]) }
  }

  if six.filter(it => @could_be(it, 1)) is [sixth] { @keep(sixth, [1]) }
}

fn pencilled(exchanges: [Exchange]) -> Pencil {
  var pencil = Pencil { links: Map.of(Subject.all, it => (it, List<Int>() + [1, 2, 3, 4, 9])) }
  for pastime in of_kind(:pastime) { pencil.keep(pastime, [2, 3, 4, 9]) }

  for _ in 0..12 {
    for exchange in exchanges { pencil.note(exchange) }
    for kind in [Kind.person, :place, :time] { pencil.count_off(kind) }
  }

  pencil
}

fn expect_same_as_pencil(walk: Walk) {
  (known, pencil) = (chart(walk.exchanges), pencilled(walk.exchanges))
  for subject in Subject.all {
    expect pencil.links.get(subject) == known.grounds(subject).map(it => it.links else 9)
    expect known.grounds(subject).has(walk.bog.history.ground(subject))
  }
}

test "the chart has all that the pencil finds, no more, and always the truth" (
  number: BogNumber,
  turns: [u8; 18],
  moves: u8,
) {
  var walk = Walk(Bog.numbered(number))
  for turn in turns[Int(moves) % turns.size..] { make_a_move(edit walk, turn) }

  expect_same_as_pencil(walk)
}

// Few walks have a lead of one kind that nothing else settles, so this goes looking for them.
test "the chart matches the pencil after each lead that names two of one kind" {
  set_time_limit(2m)
  var tried = 0
  for number in 1..=1000 {
    var walk = Walk(Bog.numbered(number)), rng = random.new(number)
    for _ in 0..20 {
      make_a_move(edit walk, rng.below(256))
      last = walk.exchanges.last() else continue
      if last.ground == :sore and last.mentions() is [x, y] and x.kind == y.kind {
        expect_same_as_pencil(walk)
        tried += 1
      }
    }
  }

  expect tried >= 50
}
