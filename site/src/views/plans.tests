import test_tabs { css, open_tab }

with test_tabs

test "each plan colors its own rooms and doorways" {
  tab = open_tab("/")
  expect tab.texts(css(".room[data-tone=pinned] .name")) == ["A", "S1"]
  expect tab.texts(css(".room[data-tone=ambiguous] .name")) == ["D", "E", "S4", "S5"]
  expect tab.texts(css(".scan .room[data-tone=unmatched] .name")) == ["S9", "S12", "S13"]
  expect tab.texts(css(`[aria-label="Scan chamber S7"] text`)) == ["S7", "G"]
  expect tab.count(css(".notes .doorway")) == 14 and tab.count(css(".scan .doorway")) == 13
  expect tab.count(css(".scan .doorway[data-tone=contradicts]")) == 1
  expect tab.count(css(".notes .doorway[data-tone=missing]")) == 5
  expect tab.texts(css(".scale-bar text")) == ["10 units ≈ 5.8 m", "5 m"]
}

test "the finds of twin rooms are drawn in both chambers that they could be from" {
  tab = open_tab("/")
  expect tab.count(css(".notes .find")) == 12
  expect tab.count(css(".scan [data-tone=ambiguous] .find")) == 6
}

test "choosing a room lights up all that it could be, and choosing it again lets it go" {
  tab = open_tab("/")
  tab.click("Old notes room D")
  expect tab.texts(css(".counterpart .name")) == ["S4", "S5"]
  tab.press_in("Scan chamber S8", "enter")
  expect tab.texts(css(".counterpart .name")) == ["L"]
  tab.click("Scan chamber S8")
  expect tab.count(css(".counterpart")) == 0
}
