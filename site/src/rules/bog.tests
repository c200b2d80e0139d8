import codec
import sha256

fn neighbors(spot: Spot) -> List<Spot> { all_spots.filter(other => are_neighbors(spot, other)) }

test "a tussock's neighbors are the ones beside it and the nearest in the next rows" {
  expect neighbors(0) == [1, 5]
  expect neighbors(6) == [1, 2, 5, 7, 10, 11]
  expect neighbors(13) == [8, 12, 17]
  expect neighbors(26) == [21, 22, 25]
  expect (row(4), row(5), row(22), row(23)) == (0, 1, 4, last_row)
}

test "every subject has one tussock, and the first row is harmless" (number: BogNumber) {
  bog = Bog.numbered(number)
  expect Set.of(bog.layout).size == subject_count
  expect bog.layout[..5].all(subject => (bog.history.ground(subject).links else 9) > 2)
}

// A saved walk and a shared address keep only a bog's number, so a number has to give the same bog
// for ever. The order of the ties counts, since it settles which of them he mentions.
fn written_out(bog: Bog) -> List<Text> {
  event = bog.history.event
  [
    "{event.person.name} {event.place.name} {event.time.name} {event.trouble.name}",
    bog.history.ties.map(tie => "{tie.owner.name}-{tie.other.name}").join(" "),
    bog.layout
      .map(subject => "{subject.name}:{bog.history.ground(subject).links else 0}")
      .join(" "),
  ]
}

fn fingerprint(first: BogNumber, last: BogNumber) -> Text {
  var hash = sha256.Sha256()
  for number in first..=last {
    for line in written_out(Bog.numbered(number)) { hash.add("{line}\n") }
  }

  codec.hex(hash.digest()[..8])
}

// If this fails, people's saved walks and links would lead to other families. So mend the code, and
// not these figures. A new kind of bog needs new numbers.
test "every bog has the history and the layout that it has always had" {
  set_time_limit(3m)
  thousands = List.filled_by(10, it => fingerprint(it * 1000 + 1, min(it * 1000 + 1000, 9999)))
  expect thousands == [
    "7e379687e6aa1233", "bd20ff49230714bf", "4d4adbf3e71c88a1", "570cae2ceab40f30",
    "573c27b1079c6997", "ee6d575bfa10a044", "7d65b6b6e6e44045", "adb094c44e27b28e",
    "780aa4eacbfaff5c", "73711ba061389b40",
  ]
}
