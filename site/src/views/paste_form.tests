import test_tabs
import ./helpers { open_tall_tab, paste_rows, rows }

with test_tabs

test "a paste with one bad row adds nothing, and can be corrected" {
  tab = open_tall_tab()
  tab.click("Scanned chambers")
  paste_rows(tab, "S14, 1.75, 1.44, S10\nS15, wide, 2")
  expect tab.is_visible("Nothing was added. Line 2: “wide” isn’t a length such as 4.25.")
  expect tab.is_visible("8 of 14")

  tab.type("Rows", "S14, 1.75, 1.44, S10")
  tab.click("Add these rows")
  expect rows(tab)[13..] == ["S14|1.75 × 1.44 m|S10||"] and tab.is_visible("9 of 14")
}

test "a paste of finds with a ditto mark or other columns changes nothing, and says why" {
  (text, why) = each(
    ("4\tFigs\n3\t”\tD", "Line 2: “”” has no letter or digit. Write it out, or leave it blank."),
    (
      "Number\tRoom\n3\tE",
      "Line 1: The heading “Room” doesn’t fit its column. The columns are number, description, room, in that order.",
    ),
  )
  tab = open_tall_tab()
  tab.click("Finds")
  before = rows(tab)
  paste_rows(tab, text)
  expect tab.is_visible("Nothing was added. {why}")
  tab.click("Cancel")
  expect rows(tab) == before and before[2].starts_with("3|Wooden headrest|D|")
}
