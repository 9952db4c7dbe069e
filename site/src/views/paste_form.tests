import test_tabs { css }
import ./helpers { open_tall_tab, paste_rows, rows }

with test_tabs

test "a paste with one bad row adds nothing, and can be corrected" {
  tab = open_tall_tab()
  tab.click("Scanned chambers")
  paste_rows(tab, "S14, 1.75, 1.44, S10\nS15, wide, 2")
  expect tab.is_visible("Nothing was added. Line 2: “wide” isn’t a length such as 4.25.")
  expect tab.is_visible("8 of 14")

  tab.type("Rows", "S14, 1.75, 1.44, S10")
  tab.click("Add these rows")
  expect rows(tab)[13..] == ["S14|1.75 × 1.44 m|S10||"] and tab.is_visible("9 of 14")
}

test "a paste of finds with a ditto mark or other columns changes nothing, and says why" {
  (text, why) = each(
    ("4\tFigs\n3\t”\tD", "Line 2: “”” has no letter or digit. Write it out, or leave it blank."),
    (
      "Number\tRoom\n3\tE",
      "Line 1: The heading “Room” doesn’t fit its column. The columns are number, description, room, in that order.",
    ),
  )
  tab = open_tall_tab()
  tab.click("Finds")
  before = rows(tab)
  paste_rows(tab, text)
  expect tab.is_visible("Nothing was added. {why}")
  tab.click("Cancel")
  expect rows(tab) == before and before[2].starts_with("3|Wooden headrest|D|")
}

// README.md has this as a limit.
test "a pasted room replaces the one whose name differs only in case" {
  tab = open_tall_tab()
  tab.click("Old rooms")
  paste_rows(tab, "a\t1\t1\tM")
  expect rows(tab).size == 14 and rows(tab)[0] == "a|1 × 1 units|B, M|Entrance stair|"
  expect tab.texts(css(".notes .room[data-tone=pinned] .name")) == ["a"]
  expect tab.texts(css(":is(#unit-figure, #room-figure) .figure")) == ["2.686 m", "1 of 14"]
  expect tab.texts(css(".agenda h3")).has("a is a poor fit for S1")
}

// README.md has this as a limit.
test "a first row that starts with “No.” is read as a find" {
  tab = open_tall_tab()
  tab.click("Finds")
  paste_rows(tab, "No.\tDescription\n13\tComb")
  expect rows(tab)[12..] == ["No.|Description|||No match|", "13|Comb|||No match|"]
  expect tab.texts(css("#find-figure .figure")) == ["5 of 14"]
}
