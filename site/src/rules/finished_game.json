{"valley": 45, "moves": [
  {"hire": ["plum_ford", 1, 0]}, "end_year",
  {"hire": ["tea_steps", 1, 0]}, "end_year",
  "end_year",
  {"hire": ["reed_mill", 1, 2]}, "end_year",
  "end_year",
  {"hire": ["lotus_lake", 0, 3]}, "end_year",
  {"visit_home": "lotus_lake"}, {"hire": ["bell_hill", 0, 1]}, "end_year",
  "end_year",
  {"hire": ["three_bridges", 0, 3]}, "end_year",
  "end_year",
  {"hire": ["lantern_city", 1, 5]}, "end_year",
  {"visit_home": "lantern_city"}, "end_year",
  {"hire": ["pine_fort", 0, 7]}, "end_year",
  {"retrain": ["pine_fort", 5]}, {"hire": ["kiln_town", 1, 6]}, "end_year",
  {"hire": ["tea_steps", 1, 0]}, {"retrain": ["kiln_town", 5]}, "end_year",
  {"hire": ["reed_mill", 0, 0]}, {"retrain": ["lantern_city", 9]}, "end_year",
  {"hire": ["plum_ford", 1, 1]}, {"retrain": ["reed_mill", 8]}, {"hire": ["heron_port", 2, 7]}, {"visit_home": "kiln_town"}, "end_year",
  {"hire": ["bell_hill", 0, 12]}, {"retrain": ["heron_port", 10]}, "end_year",
  {"hire": ["lotus_lake", 2, 4]}, {"retrain": ["bell_hill", 10]}, {"hire": ["salt_marsh", 2, 13]}, "end_year",
  {"visit_home": "salt_marsh"}, "end_year",
  {"hire": ["old_well", 0, 10]}, "end_year",
  "end_year",
  {"retrain": ["tea_steps", 8]}, "end_year",
  "end_year",
  {"hire": ["lantern_city", 1, 14]}, {"hire": ["kiln_town", 1, 13]}, {"hire": ["three_bridges", 1, 6]}, {"hire": ["tea_steps", 1, 10]}, "end_year",
  "end_year",
  {"hire": ["reed_mill", 1, 11]}, "end_year",
  {"hire": ["salt_marsh", 2, 15]}, "end_year",
  {"hire": ["pine_fort", 0, 8]}, "end_year",
  {"hire": ["heron_port", 2, 23]}, "end_year"
]}
