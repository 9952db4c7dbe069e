// The survey that's open, and what follows from it.
import storage
import ./rules/account { Id }
import ./rules/doorways { Checked, check_doorways }
import ./rules/example { example_survey }
import ./rules/matching { reconcile }
import ./rules/pairing { Side }
import ./rules/survey { Survey, read_survey }

// A room or a chamber.
pub data Spot { side: Side, id: Id }

live saved = storage.slot("survey", example_survey(), from_text: read_survey)

pub live current: Survey = @saved.value
pub live matches = reconcile(@current)
pub live old_doorways = check_doorways(@current, @matches, :notes)
pub live scanned_doorways = check_doorways(@current, @matches, :scan)

pub var selected: Spot? = none

pub fn select(spot: Spot?) { @selected = spot }

pub fn doorways_in(side: Side) -> List<Checked> {
  if side == :notes { @old_doorways } else { @scanned_doorways }
}
