import test_tabs { css, open_tab }
import ../page_steps { open_after }
import ../rules/sample_games { three_branches, years }

with test_tabs

test "the tree starts with Grandmother alone" {
  tab = open_tab("/")
  tab.click("Family tree")
  expect tab.texts(css(".place .name")) == ["Grandmother"]
}

test "a visit home moves a cook up the tree" {
  tab = open_after(three_branches)
  tab.click("Bell Hill")
  tab.click("Family tree")
  expect tab.attribute(css(".place:last-child"), "transform") == "translate(450 245)"
  tab.click("Visit home · 60")
  tab.click("Learn from Grandmother for 60")
  expect tab.attribute(css(".place:last-child"), "transform") == "translate(675 145)"
  expect tab.attribute(css(".teaching:nth-child(2)"), "d") == "M450 97v12H675V123"
  expect tab.count(css(".outdated")) == 0
}

test "retired cooks stay in the tree, and a lesson that's out of date is dashed" {
  tab = open_after(
    three_branches + [:hire(:tea_steps, 0, 0), :end_year, :retrain(:plum_ford, 3)] + years(10)
  )
  tab.click("Family tree")
  expect tab.texts(css(".post"))[..3] == ["Old Well", "Plum Ford", "retired"]
  expect tab.count(css(".outdated")) == 1 and tab.count(css(".outdated:nth-child(2)")) == 1
}

test "a cook stays retired when a successor takes their stove" {
  tab = open_after(three_branches + years(11) + [:hire(:bell_hill, 0, 2)])
  tab.click("Family tree")
  expect tab.texts(css(".post")) == ["Old Well", "Plum Ford", "retired", "Bell Hill"]
}
