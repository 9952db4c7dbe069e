// The turn and the doorways' places, everywhere that the page gives them.
import test_tabs { css }
import ../rules/tombs { add_find, corridors_of_cells, hall_tomb, pair, tomb }
import ./helpers { downloaded, drawn, open_tomb, rows }

with test_tabs

const no_turn = "The walls aren’t used until old north is known"

test "old north is shown with its votes" {
  (rooms, way_in, shown) = each(
    ("C@e D@w", "@s", "Scan’s north"),
    ("C@n D@s", "@e", "Scan’s east"),
    ("C@e D@w", "@n", "Scan’s south"),
    ("C@s D@n", "@w", "Scan’s west"),
  )
  tab = open_tomb(hall_tomb(rooms, "S3@e S4@w", way_in: way_in))
  expect tab.texts(css("#turn-figure dd")) == [shown, "By 1 of 1 votes"]
    and not tab.is_visible(no_turn)
}

test "with walls but no turn, the list to settle says what would help" {
  (survey, shown, help) = each(
    (hall_tomb("C@e D@w", "S3@e S4@w", way_in: ""), "No doorway has voted", "or pin both ends"),
    (tomb("A B A-B", "S1 S2 S1-S2@s"), "No doorway has voted", "its wall in both accounts"),
    (hall_tomb("F=9x2@n", "S6=9x2@s"), "No majority of 2 votes", "Check their walls"),
  )
  tab = open_tomb(survey)
  expect tab.texts(css("#turn-figure dd")) == ["Unknown", shown]
  expect tab.is_visible(no_turn) and tab.has_text(css(".agenda"), help)
}

test "with no walls, the list to settle doesn't mention them" {
  expect open_tomb(tomb("A B A-B", "S1 S2 S1-S2")).count(css(".agenda li")) == 0
}

test "a doorway that's out of place is in the table, download, list and plans, pinned or not" {
  var survey = hall_tomb("C@w2 F=9x2@s", "S3@e S6=9x2@s")
  if each(false, true) { survey.pin(pair(survey, "C", "S3")) }
  tab = open_tomb(survey)
  tab.click("Doorways")
  expect rows(tab)[..3] == [
    "B – C|Old notes|S2 – S3|Out of place|west 2 in B, east in C",
    "S2 – S3|Scan|B – C|Out of place|east in S2, west in S3",
    "A – B|Old notes|S1 – S2|In both|south in A, north in B",
  ]
  expect downloaded(tab, "Doorways as CSV").lines()[1..4].join("\n")
    == [
      `B – C,Old notes,S2 – S3,Out of place,"west 2 in B, east in C"`,
      `S2 – S3,Scan,B – C,Out of place,"east in S2, west in S3"`,
      `A – B,Old notes,S1 – S2,In both,"south in A, north in B"`,
    ].join("\n")

  expect tab.texts(css("#turn-figure dd")) == ["Scan’s north", "By 2 of 3 votes"]
  expect tab.texts(css("#door-figure dd")) == ["0", "0 more in one account only"]
  expect tab.count(css(".notes .doorway[data-tone=out_of_place]")) == 1
  expect tab.count(css(".scan .doorway[data-tone=out_of_place]")) == 1
  expect tab.texts(css(".agenda h3")) == ["The doorway between B and C is out of place"]
  expect tab.texts(css(".agenda li p"))
    == ["The notes have it west 2 in B, east in C. The scan has it east in S2, west in S3."]
  expect tab.texts(css(".legend [data-tone=out_of_place]")) == ["Doorway out of place"]
}

test "the list to settle explains the turn, where a wall has one name in both accounts" {
  tab = open_tomb(hall_tomb("C@e F=9x2@e", "S3@e S6=9x2@s", way_in: "@e"))
  expect tab.texts(css(".agenda li p")) == [
    "The notes have it east in B, west in C. The scan has it east in S2, west in S3. Old east is the scan’s south.",
  ]
}

test "a pair's evidence says when a place counts against it" {
  tab = open_tomb(hall_tomb("C@e D", "S3@e S4@w"))
  tab.click("Old notes room C")
  expect tab.texts(css(".pair h3")) == ["C could be S3", "C could be S4"]
  against: List<Text> = [
    "The doorway to B is out of place, which counts against this pair. The notes have it west in C, east in B. The scan has it east in S4, west in S2.",
  ]
  expect tab.texts(css(".pair .danger")) == against
  expect tab.texts(css(".pair:has(.danger) h3")) == ["C could be S4"]

  tab.click("Pin C to S3")
  expect tab.texts(css(".pair h3")) == ["C is S3"] and tab.count(css(".pair .danger")) == 0
}

test "the list to settle names a wall whose numbers are ignored, and says why" {
  set_time_limit(120s)
  tab = open_tomb(hall_tomb("C@n1 D@n2 E@n3", "S3@e3 S4@e2 S5@e1", way_in: "@e"))
  expect tab.is_visible("5 of 5") and tab.count(css(".agenda li")) == 0

  is_divided = each(false, true)
  if is_divided {
    tab.click("Scan chamber S2")
    tab.click("Pin B to S2")
    tab.click("Divided into several old rooms")
    tab.click("Close")
  } else {
    tab.click("Old notes room E")
    tab.click("Edit this room")
    tab.click("Delete")
  }

  expect tab.texts(css(".agenda h3"))[0] == "The numbers in B’s north wall are ignored"
  expect tab.has_text(css(".agenda"), if is_divided { "S2 is divided" } else { "S2’s east wall" })
}

test "both plans are drawn with the scan's north up, and each points to its own north" {
  tab = open_tomb(hall_tomb("C@n D@s", "S3@e S4@w", way_in: "@e"))
  for (plan, west, east) in [("Old notes room", "D", "C"), ("Scan chamber", "S4", "S3")] {
    (left, right) = ("[aria-label='{plan} {west}'] rect", "[aria-label='{plan} {east}'] rect")
    expect drawn(tab, left, "x") < drawn(tab, right, "x")
    expect drawn(tab, left, "y") == drawn(tab, right, "y")
  }

  expect tab.attribute(css(".notes .north path"), "transform") == "rotate(90)"
  expect tab.attribute(css(".scan .north path"), "transform") == "rotate(0)"
}

test "twins' finds are placed once both have walls, and stay ambiguous while one has none" {
  (rooms, finds) = each(
    ("C@e D@w", "C,Jar,C,S3,Matched\nD,Jar,D,S4,Matched"),
    ("C@e D", "C,Jar,C,perhaps S3 or S4,Ambiguous\nD,Jar,D,perhaps S3 or S4,Ambiguous"),
  )
  var survey = hall_tomb(rooms, "S3@e S4@w")
  for room in ["C", "D"] { add_find(edit survey, room, "Jar", room) }

  expect downloaded(open_tomb(survey), "Finds as CSV").lines()[1..].join("\n") == finds
}

test "a tomb of 120 numbered cells opens with every room paired, and nothing to settle" {
  set_time_limit(120s)
  tab = open_tomb(tomb(corridors_of_cells(6, 10), corridors_of_cells(6, 10, is_reversed: true)))
  expect tab.texts(css("#room-figure .figure")) == ["128 of 128"]
  expect tab.count(css(".agenda li")) == 0
}
