import test_tabs { css, open_tab, wait }

with test_tabs

test "the replay starts from the pin, goes a doorway at a time, and ends by itself" {
  tab = open_tab("/")
  tab.click("Watch it spread")
  expect tab.is_visible("Pinned: A is S1")
  wait(2500ms)
  expect tab.is_visible("Step 2: C is S3")
  expect tab.texts(css(".room:not(.waiting) .name")) == ["A", "B", "C", "S1", "S2", "S3"]
  expect tab.count(css(".doorway:not(.waiting)")) == 4
  wait(10s)
  expect tab.count(css(".waiting")) == 0 and tab.is_visible("Watch it spread")
}

test "the replay can be stopped" {
  tab = open_tab("/")
  tab.click("Watch it spread")
  expect tab.count(css(".room.waiting")) == 25
  tab.click("Stop")
  wait(2s)
  expect tab.count(css(".room.waiting")) == 0
}
