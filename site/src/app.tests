import test_tabs { css, open_tab }
import ./views/helpers { concordance, open_empty_survey, paste_rows, rows }

with test_tabs

test "the page opens on the example, with its figures" {
  tab = open_tab("/")
  expect tab.texts(css("#unit-figure dd")) == ["0.580 m", "Close to the dira baladi"]
  expect tab.texts(css("#turn-figure dd")) == ["Scan’s south", "By 7 of 7 votes"]
  expect tab.count(css(".doorway[data-tone=out_of_place]")) == 0
  expect tab.texts(css("#room-figure dd")) == ["8 of 14", "2 ambiguous, 4 with no match"]
  expect tab.texts(css("#find-figure dd")) == ["5 of 12", "3 ambiguous, 4 unplaced"]
  expect tab.texts(css("#door-figure dd")) == ["1", "3 more in one account only"]
}

test "giving the example's twins their walls settles them, and places their finds" {
  tab = open_tab("/")
  tab.click("Old notes room C")
  tab.click("Edit this room")
  tab.type("Wall of the doorway to D", "east wall")
  tab.type("Wall of the doorway to E", "west wall")
  tab.click("Save")
  expect tab.texts(css(".figure")) == ["0.580 m", "Scan’s south", "10 of 14", "8 of 12", "1"]
  for (room, matched) in [("D", "D is S4"), ("E", "E is S5")] {
    tab.click("Old notes room {room}")
    expect tab.texts(css(".pair h3")) == [matched]
  }
}

test "on a phone nothing is cut off, and a room's panel comes up in sight" {
  tab = open_tab("/")
  tab.resize(390, 800)
  tab.click("Old notes room A")
  expect not tab.overflows_horizontally(css("html"))
  expect tab.bounding_box(css(".side-panel")).y < 600.0
}

test "clicking and typing at random never breaks the page" {
  set_time_limit(240s)
  open_tab("/").run_random_steps(150)
}

test "a tomb can be entered from nothing, and matched from one pin" {
  set_time_limit(120s)
  tab = open_empty_survey()
  for (noun, unit, name, length, width, doorway) in [
    ("room", "old units", "I", "10", "5", "II"),
    ("room", "old units", "II", "20", "30", "I"),
    ("chamber", "metres", "Hall", "9.15", "6.1", "Porch"),
    ("chamber", "metres", "Porch", "3.05", "1.52", "Hall"),
  ] {
    tab.click("Add a {noun} to the plan")
    tab.type("Name", name)
    tab.type("Length in {unit}", length)
    tab.type("Width in {unit}", width)
    tab.type("Doorways to", doorway)
    tab.click("Save")
  }

  tab.click("Pin II to Hall")
  expect tab.texts(css("#unit-figure dd")) == ["0.305 m", "Close to the English foot"]
  expect tab.is_visible("2 of 2") and tab.is_visible("Every old room has its chamber.")
}

test "README.md's example runs as it's shown" {
  set_time_limit(120s)
  tab = open_empty_survey()
  for (table, lines) in [
    ("Old rooms", "A, 4, 2, B\nB, 16, 12, C; D; E\nC, 8, 6\nD, 8, 6\nE, 12, 4, F\nF, 2, 2"),
    (
      "Scanned chambers",
      "S1, 2.10, 1.05, S2\nS2, 8.40, 6.30, S3; S4; S5\nS3, 4.20, 3.15\nS4, 4.18, 3.15\nS5, 6.30, 2.10",
    ),
    ("Finds", "1, Wine jar, E\n2, Headrest, C"),
  ] {
    tab.click(table)
    paste_rows(tab, lines)
  }

  tab.click("Old notes room A")
  tab.type("Pin by hand to", "S1 (2.10 × 1.05 m)")
  tab.click("Pin")
  expect tab.texts(css("#unit-figure dd")) == ["0.525 m", "Close to the royal cubit"]
  expect tab.texts(css("#room-figure dd")) == ["3 of 6", "2 ambiguous, 1 with no match"]
  expect rows(tab) == ["1|Wine jar|E|S5|Matched|", "2|Headrest|C|perhaps S3 or S4|Ambiguous|"]
  tab.click("Concordance")
  expect concordance(tab) == [
    "A|S1|Pinned",
    "B|S2|Matched",
    "C|perhaps S3 or S4|Ambiguous",
    "D|perhaps S3 or S4|Ambiguous",
    "E|S5|Matched",
    "F||No match",
  ]
  tab.click("Doorways")
  expect rows(tab)[0] == "E – F|Old notes|S5 – no match|Not found in the scan|"

  tab.click("Old notes room C")
  tab.click("Pin C to S3")
  expect tab.texts(css(":is(#room-figure, #find-figure) .figure")) == ["5 of 6", "2 of 2"]
  tab.click("Old notes room D")
  expect tab.texts(css(".pair h3")) == ["D is S4"]
}
