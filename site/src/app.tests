import test_tabs { css, open_tab }

with test_tabs

test "the page opens on the example, with its figures" {
  tab = open_tab("/")
  expect tab.texts(css("#unit-figure dd")) == ["0.580 m", "Close to the dira baladi"]
  expect tab.texts(css("#room-figure dd")) == ["8 of 14", "2 ambiguous, 4 with no match"]
  expect tab.texts(css("#find-figure dd")) == ["5 of 12", "3 ambiguous, 4 unplaced"]
  expect tab.texts(css("#door-figure dd")) == ["1", "8 more in one account only"]
}

test "on a phone nothing is cut off, and a room's panel comes up in sight" {
  tab = open_tab("/")
  tab.resize(390, 800)
  tab.click("Old notes room A")
  expect not tab.overflows_horizontally(css("html"))
  expect tab.bounding_box(css(".side-panel")).y < 600.0
}

test "clicking and typing at random never breaks the page" {
  set_time_limit(240s)
  open_tab("/").run_random_steps(150)
}
