import test_tabs { BrowserTab, css }
import ../rules/tombs { add_find, hall_tomb, tomb }
import ./helpers { downloaded, open_tall_tab, open_tomb, rows }

with test_tabs

test "the concordance has every old room, and then the chambers that only the scan has" {
  table = rows(open_tall_tab())
  expect table.size == 17
  expect table[0] == "A|S1|Pinned|7 × 3 units|4.06 × 1.74 m|4.10 × 1.76 m|1"
  expect table[3] == "D|perhaps S4 or S5|Ambiguous|6 × 5 units|3.48 × 2.90 m||3, 4"
  expect table[11] == "M|S10|Matched|8 × 10 units|4.64 × 5.80 m|4.68 × 5.75 m|10"
  expect table[13] == "P||No match|3 × 2.5 units|1.74 × 1.45 m||12"
  expect table[16] == "None found|S13|No match|||3.10 × 1.90 m|"
}

test "finds are ambiguous for as long as their rooms are" {
  tab = open_tall_tab()
  tab.click("Finds")
  expect rows(tab)[2] == "3|Wooden headrest|D|perhaps S4 or S5|Ambiguous|"
  expect rows(tab)[6] == "7|Six wine jars with clay seals|H||No match|"

  tab.click("Old notes room E")
  tab.click("Pin E to S4")
  expect rows(tab)[2] == "3|Wooden headrest|D|S5|Matched|"
}

// Opens a tomb with a find in each of these two rooms, and expects both to be in doubt everywhere.
fn expect_rivals(notes: Str, scan: Str, rooms: [Text], chamber: Str) {
  var survey = tomb(notes, scan)
  for room in rooms { add_find(edit survey, room, "Jar", room) }

  tab = open_tomb(survey)
  expect tab.texts(css("#find-figure dd")) == ["0 of 2", "2 ambiguous, 0 unplaced"]
  concordance = rows(tab)
  for room in rooms {
    expect concordance.any(row => row.starts_with("{room}|perhaps {chamber}|Ambiguous|"))
  }

  expect downloaded(tab, "Finds as CSV").lines()[1..].join("\n")
    == rooms.map(room => "{room},Jar,{room},perhaps {chamber},Ambiguous").join("\n")
  tab.click("Doorways")
  expect tab.texts(css(".ledger td .badge"))
    == List.filled(survey.notes.doors.size + survey.scan.doors.size, "Undecided")
}

test "a room and its rival behind twins are ambiguous on the page, with their finds" {
  expect_rivals(
    "A=2x1 B=4x4 C=6x3 D=6x3 E=4x4 A-B A-C A-D C-E D-E",
    "S1=2x1 S2=4x4 S3=6x3 S4=6x3 S1-S2 S1-S3 S1-S4 S2-S3 S2-S4",
    ["B", "E"],
    "S2",
  )
}

test "a room and its unmeasured rival are ambiguous on the page, with their finds" {
  expect_rivals("A=2x1 B=4x4 C A-B A-C", "S1=2x1 S2=4x4 S1-S2", ["B", "C"], "S2")
}

test "a tie across the 15% limit is ambiguous on the page, with its find" {
  var survey = hall_tomb("C", "S3=4.7x3 S4=4.72x3")
  add_find(edit survey, "1", "Jar", "C")
  tab = open_tomb(survey)
  expect tab.texts(css(":is(#room-figure, #find-figure) .figure")) == ["2 of 3", "0 of 1"]
  expect rows(tab)[2..] == ["C|perhaps S3 or S4|Ambiguous|4 × 3 units|4.00 × 3.00 m||1"]
  expect downloaded(tab, "Concordance as CSV")
    .lines()[3]
    .starts_with("C,perhaps S3 or S4,Ambiguous,")
  expect downloaded(tab, "Finds as CSV").lines()[1] == "1,Jar,C,perhaps S3 or S4,Ambiguous"
  tab.click("Finds")
  expect rows(tab) == ["1|Jar|C|perhaps S3 or S4|Ambiguous|"]
  tab.click("Doorways")
  expect rows(tab).filter(row => row.contains("|Undecided|")).map(row => "{row.cut('|').0}")
    == ["B – C", "S2 – S3", "S2 – S4"]
}

test "two rooms that tie across the limit for one chamber aren't offered as only options" {
  tab = open_tomb(hall_tomb("S3=4.7x3 S4=4.72x3", "C"))
  expect tab.texts(css(".notes .room[data-tone=ambiguous] .name")) == ["S3", "S4"]
  expect tab.is_visible("2 rooms are ambiguous") and not tab.is_visible("Pin the only options")
}

test "contradictions head the list of doorways, before the passages that one account lacks" {
  tab = open_tall_tab()
  tab.click("Declare S9 divided")
  tab.click("Doorways")
  table = rows(tab)
  expect table.size == 27
  expect table[..5] == [
    "K – M|Old notes|S12 – S10|Contradiction: not in the scan|west in K, east in M",
    "S8 – S11|Scan|L – N|Contradiction: not in the notes|south in S8, north in S11",
    "M – P|Old notes|S10 – no match|Not found in the scan|north in M, south in P",
    "S2 – S13|Scan|B – no match|Not found in the notes|east in S2, west in S13",
    "C – D|Old notes|S3 – perhaps S4 or S5|Undecided|",
  ]
  expect table.has("H – J|Old notes|S9 – S9|Inside a divided chamber|north in H, south in J")
  expect table.has("S7 – S9|Scan|G – H and J|In both|west in S7, east in S9")
}

fn search(tab: BrowserTab, words: Str) -> List<Text> {
  tab.type(css(".ledger input"), words)
  test_tabs.wait(1s)
  rows(tab)
}

test "a search of the doorways for “contradiction” finds the contradiction" {
  tab = open_tall_tab()
  tab.click("Doorways")
  expect search(tab, "contradiction")
    == ["S8 – S11|Scan|L – N|Contradiction: not in the notes|south in S8, north in S11"]
}

test "every row of every table is found by the words that it shows" {
  set_time_limit(240s)
  tab = open_tall_tab()
  tab.click("Declare S9 divided")
  tab.click(each("Concordance", "Finds", "Doorways", "Old rooms", "Scanned chambers"))
  all = rows(tab)
  expect all.size >= 12
  for row in all { expect search(tab, row.replace("|", " ")).has(row) }
}
