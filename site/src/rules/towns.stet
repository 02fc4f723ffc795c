// The geography, which is the same in every game.

pub table Town  | label: Str      | households: Int | roads_from_home: Int {
  old_well      | "Old Well"      | 6               | 0
  plum_ford     | "Plum Ford"     | 6               | 1
  tea_steps     | "Tea Steps"     | 5               | 1
  reed_mill     | "Reed Mill"     | 6               | 1
  bell_hill     | "Bell Hill"     | 7               | 2
  three_bridges | "Three Bridges" | 8               | 2
  lotus_lake    | "Lotus Lake"    | 7               | 2
  lantern_city  | "Lantern City"  | 12              | 3
  kiln_town     | "Kiln Town"     | 9               | 3
  salt_marsh    | "Salt Marsh"    | 8               | 3
  pine_fort     | "Pine Fort"     | 9               | 4
  heron_port    | "Heron Port"    | 12              | 4
}

pub const home = Town.old_well

pub const roads: List<(Town, Town)> = [
  (:old_well, :plum_ford),
  (:old_well, :tea_steps),
  (:old_well, :reed_mill),
  (:tea_steps, :reed_mill),
  (:plum_ford, :bell_hill),
  (:plum_ford, :three_bridges),
  (:reed_mill, :three_bridges),
  (:reed_mill, :lotus_lake),
  (:bell_hill, :lantern_city),
  (:three_bridges, :lantern_city),
  (:three_bridges, :kiln_town),
  (:lotus_lake, :kiln_town),
  (:lotus_lake, :salt_marsh),
  (:lantern_city, :pine_fort),
  (:lantern_city, :heron_port),
  (:kiln_town, :heron_port),
  (:salt_marsh, :heron_port),
]

pub spec fn Town.is_next_to(self, other: Town) -> Bool {
  any road in roads { road == (self, other) or road == (other, self) }
}

pub fn Town.neighbors(self) -> List<Town> {
  claim not result.has(self)
  claim every other: Town { result.has(other) == @is_next_to(other) }
  claim result.all_distinct(town => town)

  Town.all.filter(other => roads.has((self, other)) or roads.has((other, self)))
}
