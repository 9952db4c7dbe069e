// The button that pins the only options.
import test_tabs { BrowserTab, css }
import ../rules/example { id_of }
import ../rules/survey { Survey, read_survey }
import ../rules/tombs { add_find, behind_twins, hall_tomb, pair, tomb }
import ./helpers { concordance, downloaded, open_tall_tab, open_tomb, rows, saved }

with test_tabs

const button = "Pin the only options"

// E opens off both twins, and F off E. The plans are added to that.
fn gallery(notes: Str = "", scan: Str = "") -> Survey {
  var survey =
    behind_twins("E=7x5 F=6x1 C-E D-E E-F {notes}", "S5=7x5 S6=6x1 S3-S5 S4-S5 S5-S6 {scan}")
  add_find(edit survey, "1", "Jar", "F")
  add_find(edit survey, "2", "Comb", "C")
  survey
}

// Each twin has an annex, and a different room beyond that.
fn two_wings(notes: Str = "", scan: Str = "") -> Survey {
  behind_twins(
    "E=2x2 F=2x2 G=6x1 H=3x3 C-E E-G D-F F-H {notes}",
    "S5=2x2 S6=2x2 S7=6x1 S8=3x3 S3-S5 S5-S7 S4-S6 S6-S8 {scan}",
  )
}

// This is none if there's no button.
fn named(tab: BrowserTab) -> Text? {
  texts = tab.texts(css("#only-options"))
  expect tab.is_visible(button) == not texts.is_empty()
  texts.first()
}

fn figures(tab: BrowserTab) -> List<Text> {
  tab.texts(css(":is(#room-figure, #find-figure) .figure"))
}

test "a press pins the pairs that were named, in the tables and the downloads" {
  tab = open_tomb(gallery())
  expect figures(tab) == ["2 of 6", "0 of 2"] and named(tab) == "2 pairs: E to S5, F to S6"
  expect saved(tab) == gallery()

  tab.click(button)
  expect tab.is_visible("Pinned 2 rooms. Undo takes it back.")
  expect figures(tab) == ["4 of 6", "1 of 2"] and named(tab) is none
  expect concordance(tab) == [
    "A|S1|Pinned",
    "B|S2|Matched",
    "C|perhaps S3 or S4|Ambiguous",
    "D|perhaps S3 or S4|Ambiguous",
    "E|S5|Pinned",
    "F|S6|Pinned",
  ]
  tab.click("Finds")
  expect rows(tab) == ["1|Jar|F|S6|Pinned|", "2|Comb|C|perhaps S3 or S4|Ambiguous|"]

  lines = downloaded(tab, "Concordance as CSV").lines()
  expect lines[5].starts_with("E,S5,Pinned,") and lines[6].starts_with("F,S6,Pinned,")
  expect downloaded(tab, "Finds as CSV").lines()[1] == "1,Jar,F,S6,Pinned"
  expect read_survey(downloaded(tab, "Survey file, to open again")) == saved(tab)
}

test "the pins are undone and redone together, are saved, and are unpinned one by one" {
  tab = open_tomb(gallery())
  tab.click(button)
  tab.press("ctrl+z")
  expect concordance(tab)[4..] == ["E|perhaps S5|Ambiguous", "F|perhaps S6|Ambiguous"]
  expect named(tab) == "2 pairs: E to S5, F to S6" and tab.is_disabled("Undo")
  tab.click("Redo")
  expect concordance(tab)[4..] == ["E|S5|Pinned", "F|S6|Pinned"]
  tab.reload()
  expect concordance(tab)[4..] == ["E|S5|Pinned", "F|S6|Pinned"]
  tab.click("Old notes room F")
  tab.click("Unpin F")
  expect concordance(tab)[4..] == ["E|S5|Pinned", "F|S6|Matched"]
}

test "an earlier pin, division and ruling stay as they were" {
  var survey = gallery()
  survey.declare_division(id_of(survey.scan, "S2"), [id_of(survey.notes, "B")])
  survey.rule_out(pair(survey, "F", "S6"))
  tab = open_tomb(survey)
  expect named(tab) == "1 pair: E to S5"

  tab.click(button)
  expect tab.is_visible("Pinned 1 room. Undo takes it back.")
  expect concordance(tab)[4..6] == ["E|S5|Pinned", "F||No match"]
  survey.pin(pair(survey, "E", "S5"))
  expect saved(tab) == survey
}

test "a doorway that the new pins contradict is listed" {
  tab = open_tomb(gallery(notes: "A-F"))
  tab.click("Doorways")
  expect named(tab) == "2 pairs: E to S5, F to S6"
  expect rows(tab)[0] == "A – F|Old notes|S1 – perhaps S6|Not found in the scan|"
  tab.click(button)
  expect rows(tab)[0] == "A – F|Old notes|S1 – S6|Contradiction: not in the scan|"
  expect tab.texts(css(".agenda [data-tone=contradicts] h3")) == ["Only the notes join A and F"]
}

test "twins that the new pins tell apart are matched, and not pinned" {
  tab = open_tomb(two_wings())
  expect named(tab) == "4 pairs: E to S5, F to S6, G to S7, H to S8"
  tab.click(button)
  expect figures(tab)[0] == "8 of 8"
  expect concordance(tab)[2..4] == ["C|S3|Matched", "D|S4|Matched"]
}

test "a press doesn't repeat itself, and what it leaves to do is offered again" {
  tab = open_tomb(
    two_wings(
      notes: "J=3x1.5 K=3x1.5 L=5x5 C-J C-K J-L K-L M=3x1.5 N=3x1.5 P=5x5 D-M D-N M-P N-P",
      scan: "S9=3x1.5 S10=3x1.5 S11=5x5 S3-S9 S3-S10 S9-S11 S10-S11 "
        + "S12=3x1.5 S13=3x1.5 S14=5x5 S4-S12 S4-S13 S12-S14 S13-S14",
    )
  )
  pinned = css(".notes .room[data-tone=pinned] .name")
  expect named(tab) == "4 pairs: E to S5, F to S6, G to S7, H to S8"
  tab.click(button)
  expect tab.texts(pinned) == ["A", "E", "F", "G", "H"]
  expect named(tab) == "2 pairs: L to S11, P to S14"

  tab.click(button)
  expect tab.texts(pinned) == ["A", "E", "F", "G", "H", "L", "P"] and named(tab) is none
  expect tab.texts(css(".notes .room[data-tone=ambiguous] .name")) == ["J", "K", "M", "N"]
  tab.click("Undo")
  expect tab.texts(pinned) == ["A", "E", "F", "G", "H"]
}

// Returns the plan of 100 like spaces in a row, such as R1 to R100.
fn long_row(letter: Str, entrance: Str) -> Text {
  var plan = "{entrance}-{letter}1 {letter}1=3x2"
  for i in 2..=100 { plan.add(" {letter}{i}=3x2 {letter}{i - 1}-{letter}{i}") }
  plan
}

test "102 pairs are all named, leave the button in sight, and are pinned and undone at once" {
  set_time_limit(120s)
  survey = gallery(notes: long_row("R", "F"), scan: long_row("T", "S6"))
  tab = open_tomb(survey)
  tab.resize(1280, 720)
  var expected = "102 pairs: E to S5, F to S6"
  for i in 1..=100 { expected.add(", R{i} to T{i}") }
  expect named(tab) == expected
  (panel, place) = (tab.bounding_box(css(".side-panel")), tab.bounding_box(button))
  expect panel.y < place.y and place.y + place.height < min(panel.y + panel.height, 720.0)

  tab.click(button)
  expect figures(tab)[0] == "104 of 106" and tab.is_visible("Pinned 102 rooms. Undo takes it back.")
  tab.click("Undo")
  expect figures(tab)[0] == "2 of 106" and saved(tab) == survey
}

test "rooms that need the same chamber aren't named, and stay ambiguous" {
  tab = open_tomb(gallery(notes: "G=6x1 E-G"))
  expect named(tab) == "1 pair: E to S5"
  tab.click(button)
  expect concordance(tab)[4..]
    == ["E|S5|Pinned", "F|perhaps S6|Ambiguous", "G|perhaps S6|Ambiguous"]
  expect named(tab) is none
}

test "the button follows a change that's made in another tab" {
  tab = open_tomb(gallery())
  other = open_tall_tab()
  other.click("Old notes room F")
  other.click("Rule out F as S6")
  expect named(tab) == "1 pair: E to S5"
  tab.click(button)
  expect concordance(other)[4..6] == ["E|S5|Pinned", "F||No match"]
}

test "the invented tomb has no button, and nor has an empty survey" {
  tab = open_tall_tab()
  expect tab.is_visible("2 rooms are ambiguous") and named(tab) is none
  tab.click("Start over")
  tab.click("With an empty survey")
  expect figures(tab) == ["0 of 0", "0 of 0"] and named(tab) is none
}

// README.md has this as a limit.
test "a near miss is pinned like any other only option" {
  tab = open_tomb(hall_tomb("C=3.97x3 D=4.04x3", "S3=4.74x3 S4=4.86x3", way_in: ""))
  expect concordance(tab)[2..] == ["C|perhaps S3|Ambiguous", "D|perhaps S3 or S4|Ambiguous"]
  tab.click("Old notes room C")
  expect tab.texts(css(".pair p")) == ["Walls differ by up to 16.2%."]
  tab.click("Close")
  expect named(tab) == "1 pair: C to S3"

  tab.click(button)
  expect tab.texts(css("#unit-figure .figure")) == ["1.046 m"] and figures(tab)[0] == "4 of 4"
  expect concordance(tab)[2..] == ["C|S3|Pinned", "D|S4|Matched"]
}

// README.md has this as a limit.
test "with an unmeasured pin, the only options go by shape, and may then be poor fits" {
  tab = open_tomb(tomb("A B=4x2 C=8x4.4 A-B A-C", "S1=2x1 S2=4x2.2 S3=8x4 S1-S2 S1-S3"))
  expect tab.texts(css("#unit-figure .figure")) == ["Unknown"]
  expect named(tab) == "2 pairs: B to S3, C to S2"

  tab.click(button)
  expect tab.texts(css("#unit-figure .figure")) == ["1.250 m"]
  expect tab.texts(css(".agenda h3")) == ["B is a poor fit for S3", "C is a poor fit for S2"]
}
