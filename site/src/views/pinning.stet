// Pins a pair, first asking what to do if the chamber already has another room.
import widgets/dialog
import ../desk
import ../rules/account { Id }
import ../rules/pairing { Pair }

data Clash { pair: Pair, holder: Id, edition: Int }

var clash: Clash? = none

pub fn pin(pair: Pair) {
  holder = desk.matches.pairing.partners_of(:scan, pair.chamber).first_where(it => it != pair.room)
  pins = desk.current.pins

  // In a divided chamber only pinned rooms stay, so one that was just matched is asked about too.
  if holder is some(room) and not (pins.divided.has(pair.chamber) and pins.partners.has(room)) {
    @clash = Clash { pair, holder: room, edition: desk.edition }
  } else {
    desk.change(it => it.pin(pair))
  }
}

fn replace_holder() {
  asked = @clash.take() else return
  desk.change(it => it.pin(asked.pair))
}

fn share_chamber() {
  asked = @clash.take() else return
  desk.change(it => it.declare_division(asked.pair.chamber, [asked.holder, asked.pair.room]))
}

pub view ClashDialog() {
  asked = @clash else return

  if asked.edition != desk.edition { return }

  chamber = desk.current.scan.name(asked.pair.chamber)
  holder = desk.current.notes.name(asked.holder)
  room = desk.current.notes.name(asked.pair.room)

  <dialog.AlertDialog aria-label="That chamber is taken" on.close={@clash = none}>
    <div class="stack">
      <h2>"{chamber} is already room {holder}"</h2>
      <p>
        "A scanned chamber has one old partner, unless the excavator counted it as several rooms."
      </p>
      <div class="row">
        <button on.click={replace_holder()}>"Pin {room} instead"</button>
        <button on.click={share_chamber()}>"Divide it between {holder} and {room}"</button>
        <button class="ghost" autofocus on.click={@clash = none}>"Cancel"</button>
      </div>
    </div>
  </dialog.AlertDialog>
}
