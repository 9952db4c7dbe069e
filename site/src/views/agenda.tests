import test_tabs { css, open_tab }
import ../rules/tombs { hall_and_corridor, pasted_twice, tangled_tomb }
import ./helpers { open_tomb }

with test_tabs

test "declaring the suggested division matches the room beyond, and brings up a contradiction" {
  tab = open_tab("/")
  expect tab.texts(css(".agenda h3")) == [
    "2 rooms are ambiguous",
    "Are H and J together S9?",
    "Only the scan joins S8 and S11",
    "No match in the other account",
  ]
  expect tab.has_text(css(".agenda"), "Their areas add up to within 3.3%.")

  tab.click("Declare S9 divided")
  expect tab.texts(css("#room-figure dd")) == ["11 of 14", "2 ambiguous, 1 with no match"]
  expect tab.texts(css(".agenda [data-tone=contradicts] h3"))
    == ["Only the notes join K and M", "Only the scan joins S8 and S11"]
  expect tab.texts(css(".agenda [data-tone=unmatched] button")) == ["Room P", "S13"]
}

const no_first_pins =
  "No first pins are suggested, since trying them on a tomb this large would freeze the page."

test "with no pin there's no unit, and a first pair is offered" {
  tab = open_tab("/")
  tab.click("Old notes room A")
  tab.click("Unpin A")
  tab.click("Close")
  expect tab.texts(css(".figure")) == ["Unknown", "Unknown", "0 of 14", "0 of 12", "0"]
  expect tab.texts(css(".agenda p")) == [
    "If G is S7, 8 rooms are paired.",
    "If C is S3, 8 rooms are paired.",
    "If M is S10, 8 rooms are paired.",
  ]
  expect not tab.is_visible(no_first_pins)
  tab.click("Pin G to S7")
  expect tab.texts(css(".figure")) == ["0.580 m", "Scan’s south", "8 of 14", "5 of 12", "1"]
}

test "a pin that doesn't fit is kept, but comes first on the list" {
  tab = open_tab("/")
  tab.click("Look at room P")
  tab.type("Pin by hand to", "S13 (3.10 × 1.90 m)")
  tab.click("Pin")
  tab.click("Close")
  expect tab.texts(css(".agenda [data-tone=contradicts] h3")) == [
    "P is a poor fit for S13",
    "Only the notes join M and P",
    "Only the scan joins S2 and S13",
    "Only the scan joins S8 and S11",
  ]
}

test "a tomb that's too tangled says so, until a pin sorts it out" {
  set_time_limit(120s)
  notice = "This tomb is too tangled to check its matches"
  tab = open_tomb(tangled_tomb(4))
  expect tab.texts(css(".agenda h3"))[0] == notice
  expect tab.texts(css("#room-figure dd")) == ["1 of 155", "154 ambiguous, 0 with no match"]

  tab.click("Look at room L0")
  tab.click("Pin L0 to L0")
  tab.click("Close")
  expect tab.texts(css("#room-figure .figure")) == ["155 of 155"] and not tab.is_visible(notice)
}

test "a large tomb opens before its first pin, and can be pinned by hand" {
  set_time_limit(120s)
  tab = open_tomb(pasted_twice(hall_and_corridor(40, 80)))
  expect tab.is_visible(no_first_pins) and tab.count(css(".agenda button")) == 0
  tab.focus("Old notes room A")
  tab.press("enter")
  tab.type("Pin by hand to", "A (2.00 × 1.00 m)")
  tab.click("Pin")
  expect tab.texts(css("#room-figure dd")) == ["82 of 122", "40 ambiguous, 0 with no match"]
}
