// The doorways' verdicts, everywhere that the page gives them.
import test_tabs { BrowserTab, css }
import ../rules/pairing { Pair }
import ../rules/tombs { tomb }
import ./helpers { downloaded, open_tomb, rows }

with test_tabs

// The two accounts have the same doorways, but B's length was miscopied.
fn open_miscopied_tomb() -> BrowserTab {
  survey =
    tomb("A=4x2 B=6x2 C=8x7 D=3x2 A-B B-C C-D", "S1=4x2 S2=9x2 S3=8x7 S4=3x2 S1-S2 S2-S3 S3-S4")
  tab = open_tomb(survey)
  tab.click("Doorways")
  tab.click("Old notes room B")
  tab
}

test "doorways past a miscopied room are undecided all over the page" {
  tab = open_miscopied_tomb()
  expect tab.texts(css(".notes .room[data-tone=unmatched] .name")) == ["B", "C", "D"]
  expect tab.texts(css("#door-figure dd")) == ["0", "0 more in one account only"]
  expect tab.count(css(".doorway[data-tone=undecided]")) == 6
  expect tab.count(css(".doorway[data-tone=missing]")) == 0
  expect tab.texts(css(".exits li")) == ["To A Undecided", "To C Undecided"]

  table = rows(tab)
  expect table == [
    "A – B|Old notes|S1 – no match|Undecided|",
    "B – C|Old notes|no match – no match|Undecided|",
    "C – D|Old notes|no match – no match|Undecided|",
    "S1 – S2|Scan|A – no match|Undecided|",
    "S2 – S3|Scan|no match – no match|Undecided|",
    "S3 – S4|Scan|no match – no match|Undecided|",
  ]
  expect downloaded(tab, "Doorways as CSV").lines()[1..].map(it => it.replace(",", "|")) == table
}

test "a researcher settles those doorways by pinning the room, or by ruling that pair out" {
  tab = open_miscopied_tomb()
  tab.type("Pin by hand to", "S2 (9.00 × 2.00 m)")
  tab.click("Pin")
  expect tab.texts(css(".ledger td .badge")) == ["In both"; 6]

  tab.click("Rule out B as S2")
  verdicts = tab.texts(css(".ledger td .badge"))
  expect verdicts[..3] == ["Not found in the scan"; 3]
  expect verdicts[3..] == ["Not found in the notes"; 3]
  expect tab.texts(css("#door-figure dd")) == ["0", "6 more in one account only"]
  expect tab.count(css(".doorway[data-tone=missing]")) == 6
}

test "every contradiction of both accounts is on the list, plans, figure, table and download" {
  var survey = tomb("A B C D A-B B-C A-D", "S1 S2 S3 S4 S1-S2 S1-S3 S3-S4")
  for id in 1..=3 { survey.pin(Pair { room: id, chamber: id }) }
  tab = open_tomb(survey)
  tab.click("Doorways")
  expect tab.texts(css(".agenda h3")) == [
    "Only the notes join B and C",
    "Only the notes join A and D",
    "Only the scan joins S1 and S3",
    "Only the scan joins S3 and S4",
  ]
  expect tab.texts(css("#door-figure .figure")) == ["4"]
  expect tab.count(css(".notes .doorway[data-tone=contradicts]")) == 2
  expect tab.count(css(".scan .doorway[data-tone=contradicts]")) == 2

  table = rows(tab)
  expect table == [
    "B – C|Old notes|S2 – S3|Contradiction: not in the scan|",
    "A – D|Old notes|S1 – S4|Contradiction: not in the scan|",
    "S1 – S3|Scan|A – C|Contradiction: not in the notes|",
    "S3 – S4|Scan|C – D|Contradiction: not in the notes|",
    "A – B|Old notes|S1 – S2|In both|",
    "S1 – S2|Scan|A – B|In both|",
  ]
  expect downloaded(tab, "Doorways as CSV").lines()[1..].map(it => it.replace(",", "|")) == table
}
