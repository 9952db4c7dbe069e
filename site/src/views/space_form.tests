import test_tabs { BrowserTab, css }
import ./helpers { downloaded, open_empty_survey, open_file, open_tall_tab, paste_rows, rows }

with test_tabs

test "a room that's added to the notes finds its chamber" {
  tab = open_tall_tab()
  tab.click("Old rooms")
  tab.click("Add a room")
  tab.type("Name", " Q ")
  tab.type("Length in old units", "5.25")
  tab.type("Width in old units", "3.25")
  tab.type("Doorways to", "b")
  tab.press("enter")
  tab.click("Save")
  expect rows(tab)[14] == "Q|5.25 × 3.25 units|B||"
  tab.click("Show room Q on the plan")
  expect tab.texts(css(".pair h3")) == ["Q is S13"]
}

test "a form with a mistake says so, and changes nothing" {
  tab = open_tall_tab()
  tab.click("Scan chamber S4")
  tab.click("Edit this chamber")
  for (field, typed, message) in [
    ("Name", " ", "Give it a name."),
    ("Name", "s5", "That name is already in use."),
    ("Name", "S3", "A doorway has to lead somewhere else."),
    ("Width in metres", "", "Give both the length and the width, or neither."),
  ] {
    tab.type(field, typed)
    tab.click("Save")
    expect tab.texts(css("dialog .alert")) == [message]
  }

  tab.type("Name", "S4")
  tab.type("Length in metres", "0")
  tab.click("Save")
  tab.click("Cancel")
  expect tab.is_disabled("Undo")
}

test "a chamber can be renamed, lose a doorway, and gain one to somewhere new" {
  tab = open_tall_tab()
  tab.click("Scanned chambers")
  tab.click("Edit S1")
  tab.type("Name", "Stair")
  tab.click(css(".chip-remove"))
  tab.type("Doorways to", "Forecourt")
  tab.click("Save")
  table = rows(tab)
  expect table[0] == "Stair|4.10 × 1.76 m|Forecourt|Eleven rock-cut steps|"
  expect table[13] == "Forecourt|Not measured|Stair||"
}

test "a doorway leads to the name that was typed, though an earlier name contains it" {
  set_time_limit(120s)
  tab = open_tall_tab()
  tab.click("Scanned chambers")
  tab.click("Edit S1")
  tab.type("Name", "S2 porch")
  tab.click("Save")

  typed = each("S2", "Porch")
  tab.click("Add a chamber")
  tab.type("Name", "Pit")
  tab.type("Doorways to", typed)
  tab.press("enter")
  tab.click("Save")
  expect rows(tab)[13] == "Pit|Not measured|{typed}||"
}

test "however a typed name is ended, its doorway leads to the space of just that name" {
  set_time_limit(240s)
  tab = open_tall_tab()
  tab.click("Old rooms")
  paste_rows(tab, "XIII\nXII\nXI\nPit")

  ending = each("enter", "tab", ",")
  for (typed, reached) in [("xi", "XI"), ("XI", "XI"), (" XII ", "XII, XI"), ("X", "XII, XI, X")] {
    tab.click("Edit Pit")
    tab.type("Doorways to", typed)
    tab.press(ending)
    tab.click("Save")
    expect rows(tab)[17] == "Pit|Not measured|{reached}||"
  }
}

test "several doorways can be typed or pasted at once" {
  set_time_limit(120s)
  tab = open_tall_tab()
  tab.click("Scanned chambers")
  tab.click("Add a chamber")
  tab.type("Name", "Pit")
  if each(true, false) {
    tab.type("Doorways to", "S1, S2; S3")
    tab.press("enter")
  } else {
    tab.paste("Doorways to", "S1, S2; S3")
  }

  tab.click("Save")
  expect rows(tab)[13..] == ["Pit|Not measured|S1, S2, S3||"]
}

test "deleting the pinned room takes its pin, and Undo brings both back" {
  tab = open_tall_tab()
  tab.click("Old notes room A")
  tab.click("Edit this room")
  tab.click("Delete")
  expect tab.is_visible("Pin a first pair") and tab.is_visible("0 of 13")
  tab.click("Undo")
  expect tab.is_visible("8 of 14")
}

test "a form closes if another tab changes the survey under it" {
  set_time_limit(120s)
  tab = open_tall_tab()
  other = open_tall_tab()
  for each_tab in [tab, other] {
    each_tab.click("Old notes room P")
    each_tab.click("Edit this room")
  }

  expect tab.is_visible("Save")
  other.click("Delete")
  expect not tab.is_visible("Save") and tab.is_visible("8 of 13")
}

fn open_two_cells() -> BrowserTab {
  tab = open_empty_survey()
  paste_rows(tab, "B, 8, 6, C @ east 1; D@e2\nC, 4, 3, B @ West")
  tab
}

// Reads a doorway's place from a room's form, as in "east 1".
fn place_in(tab: BrowserTab, room: Str, next: Str) -> Text {
  tab.click("Edit {room}")
  wall = tab.value("Wall of the doorway to {next}")
  place = if wall.is_empty() {
    wall
  } else {
    "{wall} {tab.value("Number of the doorway to {next}")}"
  }

  tab.click("Cancel")
  place.trim()
}

test "a form sets and clears places, and a new wall clears the numbers at both ends" {
  set_time_limit(120s)
  tab = open_two_cells()
  tab.click("Edit C")
  tab.type("Number of the doorway to B", "0")
  tab.click("Save")
  tab.type("Number of the doorway to B", "3")
  tab.click("Save")
  expect place_in(tab, "C", "B") == "west 3" and place_in(tab, "B", "C") == "east 1"

  tab.click("Edit B")
  tab.type("Wall of the doorway to C", "north wall")
  tab.type("Wall of the doorway to D", "wall not known")
  tab.click("Save")
  expect place_in(tab, "B", "C") == "north" and place_in(tab, "C", "B") == "south"
  expect place_in(tab, "D", "B") == ""
  tab.click("Undo")
  expect place_in(tab, "C", "B") == "west 3" and place_in(tab, "B", "D") == "east 2"
}

test "a new room's doorway can be given its place at once" {
  tab = open_two_cells()
  tab.click("Add a room")
  tab.type("Name", "Pit")
  tab.type("Doorways to", "Well")
  tab.press("enter")
  tab.type("Wall of the doorway to Well", "south wall")
  tab.type("Number of the doorway to Well", "2")
  tab.click("Save")
  expect place_in(tab, "Pit", "Well") == "south 2" and place_in(tab, "Well", "Pit") == "north"
}

test "a pasted place can be changed and undone, and outlasts a paste, a new name, a reload and a file" {
  set_time_limit(120s)
  tab = open_two_cells()
  paste_rows(tab, "C, 4, 3, B @ north")
  expect place_in(tab, "B", "C") == "south"
  tab.click("Undo")
  paste_rows(tab, "B, 8, 6, C")
  tab.click("Edit C")
  tab.type("Name", "Cell")
  tab.click("Save")
  tab.reload()

  other = test_tabs.open_tab("/", browser: "colleague")
  open_file(other, downloaded(tab, "Survey file, to open again"))
  for each_tab in [tab, other] {
    each_tab.click("Old rooms")
    expect place_in(each_tab, "B", "Cell") == "east 1" and place_in(each_tab, "B", "D") == "east 2"
  }
}
