// The things that can be talked about, and the troubles that a family might bury.
import json { Json }

pub type Kind = person | place | time | pastime

pub table Subject | kind: Kind | label: Str {
  mother          | :person    | "your mother"
  father          | :person    | "your father"
  peg             | :person    | "Aunt Peg"
  davy            | :person    | "Cousin Davy"
  nan             | :person    | "Nan Tully"
  col             | :person    | "Big Col"
  mill            | :place     | "the mill"
  chapel          | :place     | "the chapel"
  school          | :place     | "the school"
  hall            | :place     | "the dance hall"
  station         | :place     | "the station"
  forge           | :place     | "the forge"
  winter          | :time      | "the winter he left"
  flood           | :time      | "the flood"
  drought         | :time      | "the dry summer"
  gale            | :time      | "the big wind"
  electric        | :time      | "the electric"
  comet           | :time      | "the comet"
  boats           | :pastime   | "boats"
  bees            | :pastime   | "bees"
  fiddle          | :pastime   | "the fiddle"
  dogs            | :pastime   | "dogs"
  potatoes        | :pastime   | "potatoes"
  wireless        | :pastime   | "the wireless"
  curlews         | :pastime   | "curlews"
  bicycle         | :pastime   | "his bicycle"
  turf            | :pastime   | "cutting turf"
}

Subject is Json

pub const subject_count = 27

expect Subject.all.size == subject_count

pub table Trouble | label: Str {
  fire            | "a fire"
  money           | "stolen money"
  letter          | "a hidden letter"
  promise         | "a broken promise"
  fall            | "a bad fall"
  secret          | "a secret told"
}

Trouble is Json

pub fn of_kind(kind: Kind) -> List<Subject> { Subject.all.filter(subject => subject.kind == kind) }
