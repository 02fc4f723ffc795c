import test_tabs { BrowserTab, css, open_tab, wait }
import ../rules/players { Player }
import ../page_steps { open_after }
import ../rules/sample_games { ming_strays, recorded_until, three_branches, years }

with test_tabs

test "each dumpling is placed by its drift and sized by its takings" {
  tab = open_after(three_branches)
  tab.click("Tasting chart")
  expect tab.texts(css(".ring-label")) == ["0", "10", "20", "30", "40"]
  expect tab.texts(css(".place-card text")) == ["Dai", "313", "Min", "88"]
  expect tab.attribute(css("#taste-0"), "transform") == "translate(0 0) scale(1.10)"

  // Dai is 86 + 4 × 14 units out at 120°, and Min is 86 + 4 × 39 out at 240°.
  expect tab.attribute(css("#taste-1"), "transform") == "translate(123 71) scale(1.06)"
  expect tab.attribute(css("#taste-2"), "transform") == "translate(-210 121) scale(0.56)"
  expect tab.count(css(`.teaching[d="M123 71L-210 121"]`)) == 1
}

// The width times the height of a cook's dumpling, in pixels. Chromium leaves out the outline.
fn size_of(tab: BrowserTab, name: Str) -> F64 {
  box = tab.bounding_box(css(".steamer [aria-label^='{name}:']"))
  box.width * box.height
}

// A browser measures in single precision, so equal sizes may differ by this much of themselves.
const rounding = 0.0001

fn is_no_larger(size: F64, other: F64) -> Bool { size <= other * (1.0 + rounding) }

test "a meatier dumpling isn't drawn larger than one that earned more" {
  tab = open_after(recorded_until(31))
  wait(5s)
  for (poorer, richer) in [("Jun II", "Lu"), ("Lu", "Feng"), ("Fei II", "Ting")] {
    expect (poorer, is_no_larger(size_of(tab, poorer), size_of(tab, richer))) == (poorer, true)
  }

  sizes = tab.bounding_boxes(css(".steamer [data-tip]")).map(box => box.width * box.height)
  expect sizes.count(size => size >= size_of(tab, "Gang")) == 1
  expect size_of(tab, "Bo") > 150.0
  expect tab.texts(css(".total dd")) == ["48,402"]

  shrewd = open_after(Player.shrewd.play(2).1, valley: 2)
  wait(5s)
  expect is_no_larger(size_of(shrewd, "Ning"), size_of(shrewd, "Ping"))
}

test "a dumpling's size goes by its cook's earnings alone, whatever the recipes" {
  set_time_limit(120s)
  valley = each(3, 45, 9999)
  for player in [Player.hasty, :random, :crowding(40)] {
    (game, moves) = player.play(valley)
    tab = open_after(moves, valley: valley)
    wait(5s)
    earned = earnings(game)
    best = earned.max() else 0
    sizes = game.family.cooks.map(cook => size_of(tab, cook.person.name))
    for id, size in sizes {
      for other, other_size in sizes {
        if earned[id] <= earned[other] { expect is_no_larger(size, other_size) }

        // A clear lead shows, which it wouldn't if all were drawn alike.
        if earned[other] - earned[id] > best / 5 { expect size < 0.9 * other_size }
      }
    }

    tab.close()
  }
}

test "the chart can be seen before anything is sold" {
  tab = open_tab("/")
  tab.click("Tasting chart")
  expect tab.attribute(css("#taste-0"), "aria-label") == "Grandmother: faithful, 0 astray, 0 coins"
}

test "the thirtieth year ends in the tasting" {
  tab = open_after(three_branches + years(26))
  expect tab.count(css(".steamer")) == 0
  tab.click("End the year")
  expect tab.count(css(".steamer")) == 1 and not tab.is_visible("End the year")
  tab.click("Valley")
  expect tab.count(css(".errands button")) == 0
}

test "the chart follows a retraining" {
  tab = open_after(ming_strays)
  tab.click("Tasting chart")

  // Peng is 86 + 4 × 28 units out at 120°, and Ming is 86 + 4 × 40 out at 240°.
  expect tab.count(css(`.teaching[d="M0 0L171 99"]`)) == 1
  expect tab.count(css(`.teaching[d="M171 99L-213 123"]`)) == 1
}

test "no two names on the chart overlap, with forty cooks or with far more" {
  set_time_limit(120s)
  (valley, cooks) = each((45, 24), (45, 32), (45, 40), (7, 40), (45, 90))
  tab = open_after(Player.crowding(cooks).play(valley).1, valley: valley)
  expect tab.count(css(".place-card")) == cooks - 1

  // The cards are the steamer's first groups.
  boxes = List.filled_by(cooks - 1, i => tab.bounding_box(css(".place-card:nth-of-type({i + 1})")))
  for later, b in boxes {
    for a in boxes[..later] {
      expect a.x + a.width <= b.x
        or b.x + b.width <= a.x
        or a.y + a.height <= b.y
        or b.y + b.height <= a.y
    }
  }
}

// A card of 68 by 32 holds a name such as "Hong III" in a wide font, over its coins.
test "the widest names would have room, however many cooks there are" {
  count = each(2..=200)
  points = List.filled_by(count, spoke => {
    angle = spoke_angle(spoke, count)
    (rim_radius * angle.sin(), rim_radius * angle.cos())
  })

  for later, (x, y) in points {
    for (other_x, other_y) in points[..later] {
      expect max((x - other_x).abs() / 68.0, (y - other_y).abs() / 32.0) >= name_scale(count)
    }
  }
}
