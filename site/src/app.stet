import widgets/dialog
import widgets/shortcuts
import widgets/toasts
import widgets/tooltips
import ./desk
import ./rules/pairing
import ./rules/survey
import ./views/agenda { Agenda }
import ./views/find_form { FindDialog }
import ./views/inspector { Inspector }
import ./views/ledger { Ledger }
import ./views/masthead { Masthead }
import ./views/pinning { ClashDialog }
import ./views/plans { Plans }
import ./views/space_form { SpaceDialog }
import ./views/summary { Summary }

// Only a researcher's declaration divides a chamber, whatever handlers are added later.
claim never uses pairing.Pairing.divide except [survey.Survey.declare_division]

type Command = undo | redo | deselect

const commands = [
  shortcuts.Command { id: Command.undo, label: "Undo", keys: "mod+z" },
  shortcuts.Command { id: Command.redo, label: "Redo", keys: "mod+shift+z" },
  shortcuts.Command { id: Command.deselect, label: "Close the room", keys: "escape" },
]

fn perform(command: Command) {
  match command {
    :undo => desk.step_back()
    :redo => desk.step_forward()
    :deselect => desk.select(none)
  }
}

view Page() {
  var listener = shortcuts.Listener()

  <main
    class="page"
    on.keydown={if @listener.press(event, commands) is some(command) { perform(command) }}
  >
    <Masthead/>
    <Summary/>
    <div id="workbench" class="workbench">
      <Plans/>
      <aside
        class="side-panel"
        class.inspecting={desk.selected is not none}
        tabindex="-1"
        aria-label="Decisions"
      >
        if desk.selected is some(spot) {
          <Inspector spot={spot} key={"{spot.side.name} {spot.id}"}/>
        } else {
          <Agenda/>
        }
      </aside>
    </div>
    <Ledger/>
    <ClashDialog/>
    <SpaceDialog/>
    <FindDialog/>
    <dialog.ConfirmDialog/>
    <toasts.ToastList/>
    <tooltips.Tooltips/>
  </main>
}
