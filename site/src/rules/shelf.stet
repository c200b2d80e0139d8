// The walks that a browser keeps: one for each bog, with the one that you last moved in at the end.
import json { Json }
import ./bog { BogNumber }
import ./diary { Diary }

pub type Shelf { diaries: List<Diary> = [] }

pub Shelf is Json

pub fn Shelf.new(first: Diary?) -> Shelf {
  Shelf { diaries: if first is some(diary) { [diary] } else { [] } }
}

// It's blank for a bog that has no walk here.
pub fn Shelf.diary(self, bog: BogNumber) -> Diary {
  claim result.bog == bog

  @diaries.first_where(diary => diary.bog == bog) else Diary { bog }
}

pub fn Shelf.latest(self) -> BogNumber? { @diaries.last()?.bog }

pub fn Shelf.keep(edit self, diary: Diary) {
  claim @diary(diary.bog) == diary and @latest() == diary.bog
  claim every other: BogNumber {
    other == diary.bog or @diary(other) == (old self).diary(other)
  }

  @forget(diary.bog)
  @diaries.push(diary)
}

pub fn Shelf.forget(edit self, bog: BogNumber) {
  claim @diary(bog) == Diary { bog } and @latest() != bog
  claim every other: BogNumber { other == bog or @diary(other) == (old self).diary(other) }

  @diaries.retain(diary => diary.bog != bog)
}
