import test_tabs { BrowserTab, css }
import ./reading { open_tall_tab, rows }

with test_tabs

test "the concordance has every old room, and then the chambers that only the scan has" {
  table = rows(open_tall_tab())
  expect table.size == 17
  expect table[0] == "A|S1|Pinned|7 × 3 units|4.06 × 1.74 m|4.10 × 1.76 m|1"
  expect table[3] == "D|perhaps S4 or S5|Ambiguous|6 × 5 units|3.48 × 2.90 m||3, 4"
  expect table[11] == "M|S10|Matched|8 × 10 units|4.64 × 5.80 m|4.68 × 5.75 m|10"
  expect table[13] == "P||No match|3 × 2.5 units|1.74 × 1.45 m||12"
  expect table[16] == "None found|S13|No match|||3.10 × 1.90 m|"
}

test "finds are ambiguous for as long as their rooms are" {
  tab = open_tall_tab()
  tab.click("Finds")
  expect rows(tab)[2] == "3|Wooden headrest|D|perhaps S4 or S5|Ambiguous|"
  expect rows(tab)[6] == "7|Six wine jars with clay seals|H||No match|"

  tab.click("Old notes room E")
  tab.click("Pin E to S4")
  expect rows(tab)[2] == "3|Wooden headrest|D|S5|Matched|"
}

test "contradictions head the list of doorways, before the passages that one account lacks" {
  tab = open_tall_tab()
  tab.click("Declare S9 divided")
  tab.click("Doorways")
  table = rows(tab)
  expect table.size == 27
  expect table[..5] == [
    "K – M|Old notes|S12 – S10|Contradiction: not in the scan",
    "S8 – S11|Scan|L – N|Contradiction: not in the notes",
    "M – P|Old notes|S10 – no match|Not found in the scan",
    "S2 – S13|Scan|B – no match|Not found in the notes",
    "C – D|Old notes|S3 – perhaps S4 or S5|Undecided",
  ]
  expect table.has("H – J|Old notes|S9 – S9|Inside a divided chamber")
  expect table.has("S7 – S9|Scan|G – H and J|In both")
}

fn search(tab: BrowserTab, words: Str) -> List<Text> {
  tab.type(css(".ledger input"), words)
  test_tabs.wait(1s)
  rows(tab)
}

test "a search of the doorways for “contradiction” finds the contradiction" {
  tab = open_tall_tab()
  tab.click("Doorways")
  expect search(tab, "contradiction") == ["S8 – S11|Scan|L – N|Contradiction: not in the notes"]
}

test "every row of every table is found by the words that it shows" {
  set_time_limit(240s)
  tab = open_tall_tab()
  tab.click("Declare S9 divided")
  tab.click(each("Concordance", "Finds", "Doorways", "Old rooms", "Scanned chambers"))
  all = rows(tab)
  expect all.size >= 12
  for row in all { expect search(tab, row.replace("|", " ")).has(row) }
}
