// Small pieces of wording that several views share.
import ../rules/family { CookId, Family, Person }
import ../rules/game { last_year }

// Writes a change with its sign, as in "+12" or "−3".
pub fn signed(change: Int) -> Text {
  sign = if change > 0 { "+" } else if change < 0 { "−" } else { "" }
  "{sign}{change.abs().with_commas()}"
}

// A cook's line of teachers, as in "Grandmother → Dai → Min".
pub fn lineage(family: Family, id: CookId) -> Text {
  family.line(id).reversed().map(member => family.name(member)).join(" → ")
}

pub fn tenure(person: Person) -> Text {
  if person.last_year >= last_year { "to the end" } else { "through year {person.last_year}" }
}
