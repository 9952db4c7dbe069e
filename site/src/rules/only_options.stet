// The ambiguous rooms that have just one option, which a researcher can pin in one go.
import ./account { Id }
import ./fit { Facts }
import ./matching { Matching }
import ./pairing { Pair }
import ./reach { opens_off_if_in_reach }
import ./reconcile { reconcile }
import ./survey { Survey }

// Whether the pair's room is ambiguous, and its chamber is all that it could be.
spec fn is_only_option(matching: Matching, pair: Pair) -> Bool {
  matching.options.has(pair) and every it in matching.options { it.room != pair.room or it == pair }
}

// Whether another room has the same only option, and the chamber can't have them both.
spec fn is_needed_by_another(survey: Survey, matching: Matching, pair: Pair) -> Bool {
  not survey.pins.divided.has(pair.chamber) and any rival in matching.options {
    rival.room != pair.room and rival.chamber == pair.chamber and is_only_option(matching, rival)
  }
}

// Returns the pairs to pin. Rooms that need the same chamber are all left out, since nothing says
// which should have it.
pub fn only_options(survey: Survey, matching: Matching) -> List<Pair> {
  claim every pair: Pair {
    result.has(pair)
      == (survey.notes.spaces.has(pair.room)
        and is_only_option(matching, pair)
        and not is_needed_by_another(survey, matching, pair))
  }

  // It never chooses between two rooms that have only the same chamber to go to.
  claim every pair in result {
    every room, _ in survey.notes.spaces {
      rival = Pair { room, chamber: pair.chamber }
      if is_only_option(matching, rival) { result.has(rival) }
    }
  }

  chambers = only_chambers(matching)
  prove every room, chamber in chambers { is_only_option(matching, Pair { room, chamber }) }
  survey.notes.spaces.keys().filter_map(room => {
    chamber = try chambers.get(room)
    is_needed = chambers.any((rival, wanted) => rival != room and wanted == chamber)
    if is_needed and not survey.pins.divided.has(chamber) { none } else { Pair { room, chamber } }
  })
}

// Gives the chamber of each room that has just one option. There can be many thousands of options,
// so this doesn't search them again for each room.
fn only_chambers(matching: Matching) -> Map<Id, Id> {
  claim every pair: Pair {
    (result.get(pair.room) == pair.chamber) == is_only_option(matching, pair)
  }

  var chambers = Map<Id, Id>(), with_several = Set<Id>()
  for at, option in matching.options {
    invariant every room, chamber in chambers { matching.options[..at].has(Pair { room, chamber }) }
    invariant every it in matching.options[..at] {
      chambers.has(it.room) and (chambers.get(it.room) == it.chamber or with_several.has(it.room))
    }

    invariant every room in with_several {
      chambers.has(room) and any it in matching.options[..at] {
        it.room == room and chambers.get(room) != it.chamber
      }
    }

    if chambers.get_or_insert(option.room, option.chamber) != option.chamber {
      with_several.add(option.room)
    }
  }

  chambers.retain((room, _) => not with_several.has(room))
  chambers
}

// Whatever the survey, there's room for the pairs on offer. So `pin_all` pins exactly those, and
// undoes no decision.
pub proof fn can_all_be_pinned(survey: Survey) {
  claim if reconcile(survey) returns matching {
    survey.has_room_for(only_options(survey, matching))
  }

  if reconcile(survey) returns matching {
    facts = Facts { survey, pairing: matching.pairing, unit: matching.unit, turn: matching.turn }
    opens_off_if_in_reach(facts, matching.options)
    prove facts.may_be_options(matching.options)
    prove every it in matching.options { facts.has_both(it) }

    // Near misses are as free as any other option.
    prove every it in matching.options {
      not survey.ruled_out.has(it)
        and not survey.pins.is_paired(:notes, it.room)
        and not survey.pins.is_paired(:scan, it.chamber)
    }
  }
}
