// Lemmas for family.stet.
part of family

// Each generation up to a cook's own has somebody in it, so counting generations can't overflow.
proof fn generation_is_below_size(family: Family, id: CookId) {
  require id < family.cooks.size
  decreases family.cooks[id].generation
  claim family.cooks[id].generation
    < family.cooks.count(cook => cook.generation <= family.cooks[id].generation)
    <= family.cooks.size

  if family.cooks[id].teacher is some(teacher) { generation_is_below_size(family, teacher) }
}
