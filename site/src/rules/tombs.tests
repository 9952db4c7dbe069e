// Small tombs for tests to share.
import ./account { Account, Floor, Hundredths, Measure, Space }
import ./example { account_of, id_of }
import ./pairing { Pair }
import ./survey { Survey }

// Reads a plan such as "A=4x2 B=3x3 C A-B B-C", in which C wasn't measured.
pub fn account(plan: Str) -> Account {
  words = plan.words().list()
  spaces = words.filter(word => not word.has('-')).map(word => space(word))
  account_of(spaces, words.filter(word => word.has('-')).join(" "))
}

fn space(word: Str) -> Space {
  (name, some(sides)) = word.cut('=') else return Space { name: word }
  (length, some(width)) = sides.cut('x') else panic("a floor has two sides")
  Space { name, floor: Floor { length: measure(length), width: measure(width) } }
}

fn measure(text: Str) -> Measure {
  Measure(Hundredths.read(text) else panic("that's not a length"))
}

// The first room is pinned to the first chamber.
pub fn tomb(notes: Str, scan: Str) -> Survey {
  var survey = Survey { notes: account(notes), scan: account(scan) }
  survey.pin(Pair { room: 0, chamber: 0 })
  survey
}

pub fn pair(survey: Survey, room: Str, chamber: Str) -> Pair {
  Pair { room: id_of(survey.notes, room), chamber: id_of(survey.scan, chamber) }
}
