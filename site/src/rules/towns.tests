test "roads run both ways" {
  expect Town.three_bridges.neighbors() == [:plum_ford, :reed_mill, :lantern_city, :kiln_town]
}

test "each town is one road further from home than its nearest neighbor" {
  expect home.roads_from_home == 0
  for town in Town.all.filter(it => it != home) {
    expect town.neighbors().map(it => it.roads_from_home).min() == town.roads_from_home - 1
  }
}
