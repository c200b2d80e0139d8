import ../rules/bog { Bog, BogNumber }

test "a subject with fewer links lies deeper, and no two share a place" (number: BogNumber) {
  history = Bog.numbered(number).history
  places = lay_out(history)
  for a in Subject.all {
    expect 0.1 < places[Int(a)].x < 0.9
    for b in Subject.all {
      if a != b { expect places[Int(a)] != places[Int(b)] }
      if history.ground(a).tremor > history.ground(b).tremor {
        expect places[Int(a)].y > places[Int(b)].y
      }
    }
  }
}
