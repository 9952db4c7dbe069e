import test_tabs { BrowserTab, css, open_tab }
import ./helpers { drawn }

with test_tabs

fn pairs_of(tab: BrowserTab, space: Str) -> List<Text> {
  tab.press("escape")
  tab.click(space)
  tab.texts(css(".pair h3"))
}

fn pin_to_long_store(tab: BrowserTab, room: Str) {
  tab.click("Old notes room {room}")
  tab.type("Pin by hand to", "S9 (2.92 × 7.15 m)")
  tab.click("Pin")
}

test "an ambiguous room shows each chamber that it could be, and how well that fits" {
  tab = open_tab("/")
  expect pairs_of(tab, "Old notes room D") == ["D could be S4", "D could be S5"]
  expect tab.texts(css("#particulars .hint")) == ["6 × 5 units ≈ 3.48 × 2.90 m"]
  expect tab.texts(css(".pair p")) == ["Walls differ by up to 0.7%.", "Walls differ by up to 0.7%."]
  expect tab.texts(css(".finds li")) == ["3 Wooden headrest", "4 Basket of dom fruit"]

  tab.click("Scan chamber S5")
  expect tab.is_visible("Finds that may be from here") and tab.count(css(".finds li")) == 3
}

test "pinning one twin settles the other, and unpinning brings the doubt back" {
  tab = open_tab("/")
  tab.click("Old notes room D")
  tab.click("Pin D to S5")
  tab.reload()
  expect pairs_of(tab, "Old notes room E") == ["E is S4"]

  tab.click("Scan chamber S5")
  tab.click("Unpin D")
  expect tab.texts(css(".pair h3")) == ["D could be S5", "E could be S5"]
}

test "a match can be ruled out and allowed again" {
  tab = open_tab("/")
  tab.click("Old notes room L")
  tab.click("Rule out L as S8")
  expect tab.texts(css("#reason")) == ["It opens off G, but no free chamber there fits it."]
  tab.click("Allow S8 again")
  expect tab.texts(css(".pair h3")) == ["L is S8"]
}

test "a pair that's ruled out can't be pinned by hand until it's allowed again" {
  tab = open_tab("/")
  tab.click("Old notes room L")
  tab.click("Rule out L as S8")
  (space, other, offered) = each(("Old notes room L", "S8", 12), ("Scan chamber S8", "L", 13))
  tab.press("escape")
  tab.click(space)
  choices = tab.texts(css(".by-hand option"))[1..]
  expect choices.size == offered and not choices.any(it => it.starts_with("{other} "))
  tab.click("Allow {other} again")
  expect tab.texts(css(".by-hand option")).any(it => it.starts_with("{other} "))
}

test "a second room gets a chamber only by replacing the first, or by a division" {
  set_time_limit(120s)
  tab = open_tab("/")
  pin_to_long_store(tab, "H")
  pin_to_long_store(tab, "J")
  (answer, outcome) = each(
    ("Cancel", "H is S9"),
    ("Pin J instead", "J is S9"),
    ("Divide it between H and J", "H is part of S9; J is part of S9"),
  )
  tab.click(answer)
  expect pairs_of(tab, "Scan chamber S9").join("; ") == outcome
}

test "a division can be declared first, and withdrawing it frees its rooms" {
  tab = open_tab("/")
  tab.click("Scan chamber S9")
  tab.click("Divided into several old rooms")
  pin_to_long_store(tab, "H")
  pin_to_long_store(tab, "J")
  expect pairs_of(tab, "Scan chamber S9") == ["H is part of S9", "J is part of S9"]
  tab.click("Divided into several old rooms")
  expect tab.count(css(".pair")) == 0
}

test "decisions can be undone and redone, until another tab changes the survey" {
  set_time_limit(120s)
  tab = open_tab("/")
  tab.click("Old notes room D")
  tab.click("Pin D to S5")
  tab.press("ctrl+z")
  expect tab.count(css(".pair")) == 2 and tab.is_disabled("Undo")
  tab.click("Redo")
  expect tab.texts(css(".pair h3")) == ["D is S5"]

  pin_to_long_store(open_tab("/"), "H")
  expect tab.is_disabled("Undo")
}

test "a room's own doorways are listed with their verdicts" {
  tab = open_tab("/")
  tab.click("Scan chamber S8")
  expect tab.texts(css(".exits li")) == ["To S7 In both", "To S11 Contradiction: not in the notes"]
}

test "a matched room isn't pushed out of a newly divided chamber without a question" {
  tab = open_tab("/")
  tab.click("Scan chamber S10")
  tab.click("Divided into several old rooms")
  tab.type("Pin by hand to", "P (3 × 2.5 units)")
  tab.click("Pin")
  tab.click("Divide it between M and P")
  expect tab.texts(css(".pair h3")) == ["M is part of S10", "P is part of S10"]
}

test "the old outline is converted to metres before it's laid over the scanned one" {
  tab = open_tab("/")
  tab.click("Old notes room A")
  metre = drawn(tab, ".scanned", "width") / 4.1
  expect (drawn(tab, ".noted", "width") / metre).to_fixed(2) == "4.06"
  expect (drawn(tab, ".noted", "height") / metre).to_fixed(2) == "1.74"
}
