// Decisions that look promising. They're only offered, and a researcher has to make them.
import ./account { Door, Id }
import ./effort { OpeningEffort, opening_steps }
import ./evidence { gap, size_gap, size_tolerance }
import ./matching { Matching }
import ./pairing { Pair, Side, all_pairs }
import ./reconcile { count_paired }
import ./survey { Survey }

// `area_gap` is in thousandths.
pub data Division { chamber: Id, rooms: List<Id>, area_gap: Int }

// Looks for two adjoining rooms with no match, which together would fill a chamber that has none.
pub fn likely_divisions(survey: Survey, matching: Matching) -> List<Division> {
  // Declaring a division pins its rooms, which would quietly take back a ruling.
  claim every offer in result {
    every room in offer.rooms {
      not survey.ruled_out.has(Pair { room, chamber: offer.chamber })
    }
  }

  free = survey.scan.spaces.keys().filter(id => matching.status(:scan, id) == :unmatched)
  var found = List<Division>()
  for door in survey.notes.doors {
    if [door.from, door.to].any(id => matching.status(:notes, id) != :unmatched) { continue }
    found.extend(free.filter_map(chamber => division(survey, matching, door, chamber)))
  }

  found
}

fn division(survey: Survey, matching: Matching, partition: Door, chamber: Id) -> Division? {
  claim if result is some(offer) {
    every room in offer.rooms {
      not survey.ruled_out.has(Pair { room, chamber: offer.chamber })
    }
  }

  rooms: List<Id> = [partition.from, partition.to]
  if rooms.any(room => survey.ruled_out.has(Pair { room, chamber })) { return none }

  unit = try matching.unit
  old_area =
    (try survey.notes.floor(partition.from)).area() + (try survey.notes.floor(partition.to)).area()
  area_gap = gap(old_area * unit * unit, (try survey.scan.floor(chamber)).area())
  if area_gap > size_tolerance { return none }

  has_same_way_in = rooms.flat_map(room => survey.notes.neighbors(room)).any(neighbor => {
    matching.pairing.partners.get(neighbor) is some(outside)
      and survey.scan.has_door(outside, chamber)
  })

  if has_same_way_in { Division { chamber, rooms, area_gap } } else { none }
}

// `paired` is how many rooms would have a chamber, if this pair were pinned.
pub data Opening { key pair: Pair, paired: Int }

// Tries the three largest rooms, which are the hardest to mistake, in each chamber of their shape.
// Returns up to three of the pins that spread, best first. It's none if they can't all be tried in
// time, since the best of just a few might be a poor one.
pub fn likely_openings(survey: Survey, most_steps: Int = opening_steps) -> List<Opening>? {
  claim if result is some(offers) {
    every it in offers { not survey.ruled_out.has(it.pair) }
  }

  var rooms = survey.notes.spaces.keys()
  rooms.sort_by(id => survey.notes.floor(id).map(it => -it.length.units * it.width.units) else 0)
  rooms.truncate(3)

  var effort = OpeningEffort { steps_left: most_steps }, openings = List<Opening>()
  for pair in all_pairs(rooms, survey.scan.spaces.keys()) {
    found = opening(survey, pair, edit effort) catch _ { return none }
    if found is some(it) { openings.push(it) }
  }

  openings.sort_by(it => -it.paired)
  openings.truncate(3)
  openings
}

fn opening(survey: Survey, pair: Pair, edit effort: OpeningEffort) -> Opening? {
  shape_gap = size_gap(try survey.notes.floor(pair.room), try survey.scan.floor(pair.chamber), none)
  if shape_gap > size_tolerance or survey.ruled_out.has(pair) { return none }

  var trial = copy survey
  trial.pin(pair)
  paired = count_paired(trial, edit effort)
  if paired > 1 { Opening { pair, paired } } else { none }
}

// Returns the spaces in the other account that a researcher can pin this one to by hand.
pub fn pinnable(survey: Survey, side: Side, id: Id) -> List<Id> {
  claim every other: Id {
    result.has(other)
      == (survey.account(side.other()).spaces.has(other)
        and not survey.ruled_out.has(side.pair(id, other)))
  }

  others = survey.account(side.other()).spaces.keys()
  others.filter(other => not survey.ruled_out.has(side.pair(id, other)))
}

// Returns the pins whose floors are further apart than the page itself would ever pair.
pub fn strained_pins(survey: Survey, matching: Matching) -> List<Pair> {
  survey.pins.pairs().filter(pair => {
    room = survey.notes.floor(pair.room) else return false
    chamber = survey.scan.floor(pair.chamber) else return false
    not survey.pins.divided.has(pair.chamber)
      and size_gap(room, chamber, matching.unit) > size_tolerance
  })
}
