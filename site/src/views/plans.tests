import test_tabs { css, open_tab }
import ./helpers { drawn }

with test_tabs

test "each plan colors its own rooms and doorways" {
  tab = open_tab("/")
  expect tab.texts(css(".room[data-tone=pinned] .name")) == ["A", "S1"]
  expect tab.texts(css(".room[data-tone=ambiguous] .name")) == ["D", "E", "S4", "S5"]
  expect tab.texts(css(".scan .room[data-tone=unmatched] .name")) == ["S9", "S12", "S13"]
  expect tab.texts(css(`[aria-label="Scan chamber S7"] text`)) == ["S7", "G"]
  expect tab.count(css(".notes .doorway")) == 14 and tab.count(css(".scan .doorway")) == 13
  expect tab.count(css(".scan .doorway[data-tone=contradicts]")) == 1
  expect tab.count(css(".notes .doorway[data-tone=missing]")) == 2
  expect tab.count(css(".scan .doorway[data-tone=missing]")) == 1
  expect tab.texts(css(".scale-bar text")) == ["10 units ≈ 5.8 m", "5 m"]
}

test "the key has an undecided doorway, in the tone that the plans give it" {
  tab = open_tab("/")
  expect tab.texts(css(".legend .door-key[data-tone=undecided]")) == ["Undecided doorway"]
  expect tab.count(css(".notes .doorway[data-tone=undecided]")) > 0
}

test "the finds of twin rooms are drawn in both chambers that they could be from" {
  tab = open_tab("/")
  expect tab.count(css(".notes .find")) == 12
  expect tab.count(css(".scan [data-tone=ambiguous] .find")) == 6
}

test "choosing a room lights up all that it could be, and choosing it again lets it go" {
  tab = open_tab("/")
  tab.click("Old notes room D")
  expect tab.texts(css(".counterpart .name")) == ["S4", "S5"]
  tab.press_in("Scan chamber S8", "enter")
  expect tab.texts(css(".counterpart .name")) == ["L"]
  tab.click("Scan chamber S8")
  expect tab.count(css(".counterpart")) == 0
}

test "chambers are drawn to one scale, and the breach runs from wall to wall" {
  tab = open_tab("/")
  above = `[aria-label="Scan chamber S8"] rect`
  below = `[aria-label="Scan chamber S11"] rect`
  metre = drawn(tab, above, "width") / 3.52
  expect drawn(tab, above, "height").is_near(5.16 * metre, 0.001)
  expect drawn(tab, below, "width").is_near(4.01 * metre, 0.001)

  breach = ".doorway[data-tone=contradicts]"
  expect drawn(tab, breach, "y1").is_near(drawn(tab, above, "y") + 5.16 * metre, 0.001)
  expect drawn(tab, breach, "y2").is_near(drawn(tab, below, "y"), 0.001)
  expect drawn(tab, breach, "x1") == drawn(tab, breach, "x2")
}
