// The survey that's open, and what follows from it.
import storage
import extra/undo
import ./rules/account { Id }
import ./rules/doorways { Checked, check_doorways }
import ./rules/example { example_survey }
import ./rules/pairing { Pair, Side }
import ./rules/reconcile { reconcile }
import ./rules/survey { Find, Survey, read_survey }

// A room or a chamber.
pub data Spot { side: Side, id: Id }

pub fn Spot.paired_with(self, other: Id) -> Pair { @side.pair(@id, other) }

live saved = storage.slot(
  "survey",
  example_survey(),
  from_text: read_survey,
  on.outside_change: follow_other_tab(),
)

var history = undo.History<Survey>.new(200)

pub live can_undo = @history.can_undo()
pub live can_redo = @history.can_redo()

// This counts the times that the survey was swapped for another, after which an id may mean
// something else. Forms and questions that are open then are dropped.
pub var edition = 0

pub live current: Survey = @saved.value
pub live is_unreadable = @saved.is_unreadable
pub live matches = reconcile(@current)
pub live old_doorways = check_doorways(@current, @matches, :notes)
pub live scanned_doorways = check_doorways(@current, @matches, :scan)

var chosen: Spot? = none

pub live selected: Spot? = if @chosen is some(spot)
    and @current.account(spot.side).spaces.has(spot.id) {
  spot
} else {
  none
}

pub fn select(spot: Spot?) { @chosen = spot }

pub fn doorways_in(side: Side) -> List<Checked> {
  if side == :notes { @old_doorways } else { @scanned_doorways }
}

// For a chamber, these are the finds of every room that it is or could be.
pub fn finds_at(spot: Spot) -> List<Find> {
  rooms: List<Id> = if spot.side == :notes {
    [spot.id]
  } else {
    @matches.counterparts(:scan, spot.id)
  }

  @current.finds.values().filter(find => find.room is some(room) and rooms.has(room))
}

// Makes a change as one step that can be undone, and saves it.
pub fn change(make_change: fn(edit Survey)) {
  var changed = copy @current
  make_change(edit changed)
  if changed == @current { return }
  @history.record(copy @current)
  @saved.set(changed)
}

// A file may arrive while a form is open, so this is a new edition as well as a step to undo.
pub fn start_from(other: Survey) {
  change(it => it = other)
  @edition += 1
}

pub fn step_back() {
  var earlier = copy @current
  if @history.undo(edit earlier) { swap_in(earlier) }
}

pub fn step_forward() {
  var later = copy @current
  if @history.redo(edit later) { swap_in(later) }
}

fn swap_in(other: Survey) {
  @saved.set(other)
  @edition += 1
}

// Undo would now erase the other tab's work.
fn follow_other_tab() {
  @history.clear()
  @edition += 1
}
