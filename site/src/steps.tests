import codec
import random
import sha256
import ./rules/bog { Bog, BogNumber, all_spots }
import ./rules/walk { Walk }
import ./words/narration
import ./words/small_talk
import ./words/speech

// Steps at random until the light is gone, names the truth, and writes down all that happened.
fn transcript(number: BogNumber) -> Text {
  var walk = Walk(Bog.numbered(number)), rng = random.new(number), text = ""
  loop {
    open = all_spots.filter(spot => walk.reach(spot) == :open)
    if open.is_empty() { break }
    _ = walk.step(open[rng.below(open.size)])
  }

  for it in walk.exchanges {
    text.add("{small_talk.question(it.subject)} {narration.gesture(it)} ")
    text.add("{it.answer.map(speech.words).join(" ")} {it.confidence.map(speech.words) else ""} ")
    text.add("{narration.clue(it)} {it.trust_after}\n")
  }

  _ = walk.finish(:name_it(walk.bog.history.event))
  "{text}{walk.parting?.ending.name else "no ending"}\n"
}

// A saved walk is played again from its moves, so a change here would rewrite people's walks. The
// figure was taken when a step was the only move.
test "a walk of steps alone has the talk, the trust and the ending that it has always had" {
  var hash = sha256.Sha256()
  for number in 1..=500 { hash.add(transcript(number)) }

  expect codec.hex(hash.digest()[..8]) == "1eedacb0f96082f7"
}
