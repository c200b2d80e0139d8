test "soft ground sounds lower, louder and longer for each link nearer" (spot: u8) {
  (nearer, farther) = each((Ground.raw, Ground.sore), (:sore, :tender), (:tender, :faint))
  (near, far) = (notes_for(nearer, spot), notes_for(farther, spot))
  expect near.size == 2 and far.size == 2
  for at, note in near {
    expect 0.0 < note.frequency < far[at].frequency
    expect note.volume > far[at].volume > 0.0 and note.seconds > far[at].seconds > 0.0
  }
}

test "firm ground rings higher than any soft ground" (spot: u8) {
  expect notes_for(:firm, spot)[0].frequency > notes_for(:faint, spot)[1].frequency
}
