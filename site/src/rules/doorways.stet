// Checks each account's doorways against the other's.
import ./account { Door }
import ./matching { Matching }
import ./pairing { Pairing, Side }
import ./placement { is_out_of_place }
import ./survey { Survey }
import ./unmatched { missing_past_matches }
import ./verdicts { Reading }

pub type Verdict =
  | contradicts   // Both ends are paired, and the other account has no doorway there.
  | out_of_place  // Both accounts have it, but in different places.
  | missing       // It leads where nothing in the other account could.
  | undecided     // The other account may have it, depending on what's still to be settled.
  | partition     // It joins two parts of one divided chamber.
  | agreed

// Returns the old doorways that contradict the pairing.
fn contradicted_in_notes(survey: Survey, pairing: Pairing) -> List<Door> {
  claim every door in result { survey.notes.doors.has(door) }
  claim every door in survey.notes.doors {
    result.has(door)
      == (pairing.partners.get(door.from) is some(here)
        and pairing.partners.get(door.to) is some(there)
        and here != there
        and not survey.scan.doors.has(Door { from: here, to: there })
        and not survey.scan.doors.has(Door { from: there, to: here }))
  }

  var found = List<Door>()
  for door in survey.notes.doors {
    here = pairing.partners.get(door.from) else continue
    there = pairing.partners.get(door.to) else continue
    if here != there and not survey.scan.has_door(here, there) { found.push(door) }
  }

  found
}

// Returns the scanned doorways that contradict the pairing. Any part of a divided chamber may be
// the one that had the doorway.
fn contradicted_in_scan(survey: Survey, pairing: Pairing) -> List<Door> {
  claim every door in result { survey.scan.doors.has(door) }
  claim every door in survey.scan.doors {
    result.has(door)
      == ((any _, chamber in pairing.partners { chamber == door.from })
        and (any _, chamber in pairing.partners { chamber == door.to })
        and every room, here in pairing.partners {
          every next_room, there in pairing.partners {
            if here == door.from and there == door.to {
              not survey.notes.doors.has(Door { from: room, to: next_room })
                and not survey.notes.doors.has(Door { from: next_room, to: room })
            }
          }
        })
  }

  var found = List<Door>()
  for door in survey.scan.doors {
    if not pairing.is_taken(door.from) or not pairing.is_taken(door.to) { continue }
    is_in_notes = pairing.partners.any((room, here) => {
      here == door.from
        and pairing.partners.any(
          (next, there) => there == door.to and survey.notes.has_door(room, next)
        )
    })

    if not is_in_notes { found.push(door) }
  }

  found
}

pub data Checked { key door: Door, verdict: Verdict }

// These are the doorways on the list to settle.
pub fn contradicted(survey: Survey, matching: Matching, side: Side) -> List<Door> {
  claim every door: Door {
    result.has(door)
      == (survey.account(side).doors.has(door)
        and Reading { survey, matching, side }.is_contradiction(door))
  }

  match side {
    :notes => contradicted_in_notes(survey, matching.pairing)
    :scan => contradicted_in_scan(survey, matching.pairing)
  }
}

pub fn check_doorways(survey: Survey, matching: Matching, side: Side) -> List<Checked> {
  spec reading = Reading { survey, matching, side }

  // Each doorway is listed once.
  claim result.map(it => it.door) == survey.account(side).doors.keys()

  // It gets each verdict exactly when that's true of it, and is otherwise undecided.
  claim every it in result { reading.deserves(it.door, it.verdict) }

  contradictions = contradicted(survey, matching, side)
  lost = missing_past_matches(survey, matching, side)
  var checked = List<Checked>()
  for door in survey.account(side).doors {
    verdict = if contradictions.has(door) {
      Verdict.contradicts
    } else {
      judge(survey, matching, side, door, lost)
    }

    checked.push(Checked { door, verdict })
  }

  checked
}

// Judges a doorway that contradicts no pairing. Of those that touch a space with no match, `lost`
// has the ones that are missing.
fn judge(survey: Survey, matching: Matching, side: Side, door: Door, lost: Set<Door>) -> Verdict {
  spec reading = Reading { survey, matching, side }
  proved require door.from != door.to and not reading.is_contradiction(door)
  proved require lost.has(door) == reading.is_lost(door)
  claim result != :contradicts
  claim (result == :missing) == reading.is_not_found(door)
  claim (result == :out_of_place) == reading.is_out_of_place(door)
  claim (result == :agreed) == (reading.is_in_both(door) and not reading.is_out_of_place(door))
  claim (result == :partition) == reading.is_partition(door)

  near = matching.counterparts(side, door.from)
  far = matching.counterparts(side, door.to)
  if near.is_empty() or far.is_empty() {
    return if lost.has(door) { :missing } else { :undecided }
  }

  if [door.from, door.to].all(id => matching.status(side, id) is :pinned | :matched) {
    if near.any(it => far.has(it)) { return :partition }
    is_misplaced = near.any(a => far.any(b => {
      is_out_of_place(survey, matching.turn, side.pair(door.from, a), side.pair(door.to, b))
    }))

    return if is_misplaced { :out_of_place } else { :agreed }
  }

  other = survey.account(side.other())
  if near.any(a => far.any(b => other.has_door(a, b))) { :undecided } else { :missing }
}
