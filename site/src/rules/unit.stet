// Estimates how many metres the excavator's unit of length was.
import ./account { Id }
import ./pairing { Pairing }
import ./survey { Survey }

// What one paired chamber says about the unit.
pub data Sample { key chamber: Id, metres: F64 }

// Returns a sample for each chamber that can give one, smallest first.
pub fn samples(survey: Survey, pairing: Pairing) -> List<Sample> {
  found = survey.scan.spaces.keys().filter_map(chamber => sample(survey, pairing, chamber))
  found.sorted_by(it => it.metres.ordered_bits())
}

// Areas are compared, since those of a divided chamber's rooms can be added up.
fn sample(survey: Survey, pairing: Pairing, chamber: Id) -> Sample? {
  rooms = pairing.partners_of(:scan, chamber)

  // One room of a divided chamber is known to be only a part of it.
  if rooms.size < (if pairing.divided.has(chamber) { 2 } else { 1 }) { return none }

  var old_area = 0.0
  for room in rooms { old_area += (try survey.notes.floor(room)).area() }

  Sample { chamber, metres: ((try survey.scan.floor(chamber)).area() / old_area).sqrt() }
}

// This is the median, so that one miscopied figure can't drag it far.
pub fn estimate(survey: Survey, pairing: Pairing) -> F64? {
  sorted = samples(survey, pairing)
  if sorted.is_empty() { return none }
  (sorted[(sorted.size - 1) / 2].metres + sorted[sorted.size / 2].metres) / 2.0
}

pub table KnownUnit | label: Str     | metres: F64 {
  millimetre        | "millimetre"   | 0.001
  centimetre        | "centimetre"   | 0.01
  inch              | "inch"         | 0.0254
  palm              | "palm"         | 0.075
  foot              | "English foot" | 0.3048
  pied              | "pied du roi"  | 0.3248
  short_cubit       | "short cubit"  | 0.45
  royal_cubit       | "royal cubit"  | 0.524
  dira              | "dira baladi"  | 0.58
  pace              | "pace"         | 0.762
  yard              | "yard"         | 0.9144
  metre             | "metre"        | 1.0
}

// Returns the unit that's within 3% of this length. No two of them are that near to one length.
pub fn recognize(metres: F64) -> KnownUnit? {
  KnownUnit.all.first_where(known => (metres / known.metres - 1.0).abs() <= 0.03)
}
