import test_tabs
import ./helpers { open_tall_tab, rows }

with test_tabs

test "a new find needs a number of its own, and is placed through its room" {
  tab = open_tall_tab()
  tab.click("Finds")
  tab.click("Add a find")
  tab.click("Save")
  expect tab.is_visible("Give it a number.")
  tab.type("Find number", "3 ")
  tab.click("Save")
  expect tab.is_visible("That number is already in use.")

  tab.type("Find number", "13")
  tab.type("Description", "Kohl pot")
  tab.type("Found in", "Room L")
  tab.click("Save")
  expect rows(tab)[12] == "13|Kohl pot|L|S8|Matched|"
}

test "a find can be moved or deleted" {
  tab = open_tall_tab()
  tab.click("Finds")
  tab.click("Edit find 3")
  tab.type("Found in", "No room recorded")
  tab.click("Save")
  tab.click("Edit find 1")
  tab.click("Delete")
  table = rows(tab)
  expect table.size == 11 and table[1] == "3|Wooden headrest|||No match|"
}
