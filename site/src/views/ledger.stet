// The tabs below the plans.
import widgets/tabs
import ./records { SpaceTable }
import ./results { DoorTable, FindTable, RoomTable }
import ./unit_chart { UnitChart }

pub table Sheet | label: Str {
  concordance   | "Concordance"
  finds         | "Finds"
  doorways      | "Doorways"
  unit          | "Old unit"
  notes         | "Old rooms"
  scan          | "Scanned chambers"
}

var sheet = Sheet.concordance

pub fn turn_to(wanted: Sheet) { @sheet = wanted }

pub view Ledger() {
  <section class="ledger">
    <tabs.Tabs
      id="ledger"
      aria-label="Tables"
      items={Sheet.all}
      selected={@sheet}
      on.select={@sheet = value}
    >
      view label(tab) { {tab.label} }
    </tabs.Tabs>
    <tabs.Panel id="ledger" class="stack">
      match @sheet {
        :concordance => <RoomTable/>
        :finds => <FindTable/>
        :doorways => <DoorTable/>
        :unit => <UnitChart/>
        :notes => <SpaceTable side={:notes}/>
        :scan => <SpaceTable side={:scan}/>
      }
    </tabs.Panel>
  </section>
}
