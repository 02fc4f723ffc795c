// Where each cook stands in a picture of the family.
import ./family { CookId, Family }

// Every cook, with each teacher just before their descendants.
pub fn family_order(family: Family) -> List<CookId> {
  ids: List<CookId> = List.filled_by(family.cooks.size, id => id)
  ids.sorted_by(id => family.line(id).reversed())
}

// Each cook's column. Those with no pupils have one each, and a teacher is centered over theirs.
pub fn columns(family: Family) -> List<F64> {
  leaves = family_order(family).filter(id => family.cooks.all(cook => cook.teacher != id))
  List.filled_by(family.cooks.size, id => {
    first = leaves.find_where(leaf => family.descends_from(leaf, id)) else panic("every line ends")
    F64(first) + F64(leaves.count(leaf => family.descends_from(leaf, id)) - 1) / 2.0
  })
}
