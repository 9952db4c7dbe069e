// Short ways for tests to read a survey's answer.
import ./doorways { Verdict, check_doorways }
import ./effort { matching_steps }
import ./pairing { Side }
import ./reconcile { reconcile }
import ./survey { Survey }

// Writes a paired room as "A=S1", an ambiguous one as "D?S4/S5", and any other as just its name.
pub fn outcome(survey: Survey, most_steps: Int = matching_steps) -> Text {
  matching = reconcile(survey, most_steps: most_steps)
  words = survey.notes.spaces.map((room, space) => {
    chambers =
      matching.counterparts(:notes, room).map(id => survey.scan.name(id)).sorted().join("/")
    match matching.status(:notes, room) {
      :pinned | :matched => "{space.name}={chambers}"
      :ambiguous => "{space.name}?{chambers}"
      :unmatched => space.name
    }
  })

  words.sorted().join(" ")
}

// Returns the verdicts that the doorways of both accounts get.
pub fn verdicts(survey: Survey) -> Set<Verdict> {
  matching = reconcile(survey)
  Set.of(Side.all.flat_map(side => check_doorways(survey, matching, side)).map(it => it.verdict))
}
