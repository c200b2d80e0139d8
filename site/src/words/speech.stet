// Puts the uncle's statements into words.
import ../rules/subjects { Subject }
import ../rules/talk { Statement }
import ./facts { fact, spoken }
import ./small_talk
import ./troubles

const brush_offs: List<Str> = ["Hm.", "Leave that.", "Mind your feet.", "Well.", "Walk on."]

pub fn words(statement: Statement) -> Text {
  match statement {
    :brush_off(subject) => brush_offs[Int(subject) % brush_offs.size]
    :remark(subject, number) => small_talk.remarks(subject)[number]
    :tie(tie) => fill(fact(tie.owner, tie.other.kind) else panic("no such tie"), tie.other)
    :denial(trouble) => troubles.denial(trouble)
    :scar(trouble, number) => troubles.scars(trouble)[number]
    :confession(trouble, subject) => fill(troubles.confession(trouble, subject.kind), subject)
    :story(event) => troubles.story(event)
    :yes(_) => "It was."
    :no(_) => "No. That's not how it was."
  }
}

fn fill(sentence: Str, subject: Subject) -> Text {
  capitalized(sentence.replace("%", spoken(subject)))
}

pub fn capitalized(text: Str) -> Text { text[..1].upper_ascii() + text[1..] }
