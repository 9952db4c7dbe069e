import test_tabs { BrowserTab, css, open_tab }
import ../rules/example { example_survey }
import ../rules/pairing { Pair }
import ./helpers {
  downloaded, open_file, open_tall_tab, open_tomb, paste_rows, rows, save_from_another_tab, saved,
}

with test_tabs

test "the downloads keep the doubts and the contradictions" {
  tab = open_tab("/")
  rooms = downloaded(tab, "Concordance as CSV")
  expect rooms.lines()[2] == "B,S2,Matched,9 × 3.5 units,5.22 × 2.03 m,5.18 × 2.05 m,"
  finds = downloaded(tab, "Finds as CSV")
  expect finds.lines()[3] == "3,Wooden headrest,D,perhaps S4 or S5,Ambiguous"
  doorways = downloaded(tab, "Doorways as CSV")
  expect doorways.lines()[1]
    == "S8 – S11,Scan,L – N,Contradiction: not in the notes,\"south in S8, north in S11\""
  expect [rooms, finds, doorways].map(it => it.lines().size) == [18, 13, 28]
}

// README.md has this as a limit.
test "the downloads put an apostrophe before numbers that a spreadsheet would change" {
  tab = open_tall_tab()
  tab.click("Finds")
  paste_rows(tab, "007\tComb\tG")
  expect rows(tab)[12] == "007|Comb|G|S7|Matched|"
  expect downloaded(tab, "Finds as CSV").lines()[13] == `"'007","Comb","G","S7","Matched"`
  expect downloaded(tab, "Concordance as CSV").lines()[4].ends_with(`,"'3, 4"`)
}

test "a survey file carries its title and decisions to another browser" {
  tab = open_tab("/")
  tab.type("Name of the tomb", "TT 999")
  tab.click("Declare S9 divided")
  file = downloaded(tab, "Survey file, to open again")
  expect tab.downloads().map(it => it.name) == ["TT 999.json"]

  other = open_tab("/", browser: "colleague")
  open_file(other, file)
  expect other.value("Name of the tomb") == "TT 999" and other.is_visible("11 of 14")
}

// The invented tomb, as the page saved and downloaded it before doorways had places.
const before_places: Str = embed "example_before_places.json"

test "a survey from before doorways had places opens with the same answers" {
  tab = open_tab("/")
  if each(true, false) {
    open_file(tab, before_places)
  } else {
    tab.store(:local, "survey", before_places)
    tab.reload()
  }

  expect tab.texts(css(".figure")) == ["0.580 m", "Unknown", "8 of 14", "5 of 12", "1"]
  expect tab.is_visible("3 more in one account only") and tab.count(css(".alert")) == 0
  opened = read_survey(downloaded(tab, "Survey file, to open again")) else panic("it reads back")
  expect not opened.notes.has_places() and not opened.scan.has_places()
}

test "a file that isn't a survey changes nothing" {
  tab = open_tab("/")
  open_file(tab, "name,length")
  expect tab.is_visible("That isn’t a survey file from this page, or it’s damaged.")
  expect tab.is_disabled("Undo")
}

test "starting over asks before it replaces any work" {
  tab = open_tab("/")
  tab.click("Declare S9 divided")
  for (answer, paired) in [("Cancel", "11 of 14"), ("Replace", "0 of 0")] {
    tab.click("Start over")
    tab.click("With an empty survey")
    tab.click(answer)
    expect tab.texts(css("#room-figure .figure")) == [paired]
  }

  expect tab.is_visible("No rooms yet. Begin with the entrance.")
}

test "the page says so if what it saved can't be read" {
  tab = open_tab("/")
  tab.store(:local, "survey", "\{")
  tab.reload()
  expect tab.has_text(css(".alert"), "couldn’t be read") and tab.is_visible("8 of 14")
}

fn clear_decisions(tab: BrowserTab) {
  tab.click("Start over")
  tab.click("With these rooms, but no decisions")
}

test "clearing the decisions asks first, and is one step to undo" {
  set_time_limit(120s)
  tab = open_tab("/")
  tab.click("Old notes room D")
  tab.click("Pin D to S4")
  pinned = css(".notes .room[data-tone=pinned] .name")
  clear_decisions(tab)
  expect tab.is_visible("Clear all decisions?")
  tab.click("Cancel")
  expect tab.texts(pinned) == ["A", "D"]

  clear_decisions(tab)
  tab.click("Clear")
  expect tab.count(pinned) == 0 and tab.is_visible("0 of 14")
  tab.click("Undo")
  expect tab.texts(pinned) == ["A", "D"]
}

type Decision = pin | ruling | division

test "no way of starting over loses any kind of decision unless it's confirmed" {
  set_time_limit(240s)
  var survey = example_survey()
  survey.clear_decisions()
  match each(Decision.all) {
    :pin => survey.pin(Pair { room: 1, chamber: 1 })
    :ruling => survey.rule_out(Pair { room: 1, chamber: 1 })
    :division => survey.declare_division(1, [])
  }

  tab = open_tomb(survey)
  tab.click("Start over")
  items = tab.texts(test_tabs.role(:menuitem))
  expect items.size >= 3
  tab.press("escape")
  for item in items {
    tab.click("Start over")
    tab.click(item)
    expect saved(tab) == survey
    tab.click("Cancel")
    expect saved(tab) == survey
  }
}

test "nothing is asked of the untouched example, or when there's no decision to lose" {
  var cleared = example_survey()
  cleared.clear_decisions()
  tab = open_tab("/")
  for _ in 0..2 {
    clear_decisions(tab)
    expect not tab.is_visible("Clear all decisions?") and saved(tab) == cleared
  }
}

test "a yes doesn't clear decisions that another tab made while the question was open" {
  var survey = example_survey()
  survey.title = "TT 999"
  tab = open_tomb(survey)
  clear_decisions(tab)
  survey.pin(Pair { room: 3, chamber: 3 })
  save_from_another_tab(tab, survey)
  tab.click("Clear")
  expect saved(tab) == survey
}
