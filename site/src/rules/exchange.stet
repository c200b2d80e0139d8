// One move of a walk, and all that was said in it.
import ./bog { Spot }
import ./history { Ground }
import ./subjects { Subject, Trouble }
import ./talk { Statement, Trust, is_tie }

pub type Move = step | follow_up | silence

// What passed between you in one move. `spot` is where you stood, and `ground` is the subject's, so
// in a follow-up they belong to different tussocks. A silence has the subject underfoot, and no
// answer. `hunch` is the trouble that you had marked as you made the move.
pub data Exchange {
  move: Move,
  spot: Spot,
  subject: Subject,
  ground: Ground,
  hunch: Trouble?,
  answer: List<Statement>,
  confidence: Statement?,
  trust_before: Trust,
  trust_after: Trust,
}

// The other subjects that came into his answer.
pub fn Exchange.mentions(self) -> List<Subject> {
  claim result.size == @answer.count(is_tie)
  claim every other in result {
    any said in @answer { said is :tie(tie) and tie.far_end(@subject) == other }
  }

  claim every said in @answer {
    if said is :tie(tie) { result.has(tie.far_end(@subject)) }
  }

  @answer.filter_map(said => if said is :tie(tie) { some(tie.far_end(@subject)) } else { none })
}
