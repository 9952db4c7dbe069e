// The tabs below the plans.
import widgets/tabs
import ./results { DoorTable, FindTable, RoomTable }

table Sheet   | label: Str {
  concordance | "Concordance"
  finds       | "Finds"
  doorways    | "Doorways"
}

var sheet = Sheet.concordance

pub view Ledger() {
  <section class="ledger">
    <tabs.Tabs
      id="ledger"
      aria-label="Tables"
      items={Sheet.all}
      selected={@sheet}
      on.select={@sheet = value}
    >
      view label(tab) { {tab.label} }
    </tabs.Tabs>
    <tabs.Panel id="ledger" class="stack">
      match @sheet {
        :concordance => <RoomTable/>
        :finds => <FindTable/>
        :doorways => <DoorTable/>
      }
    </tabs.Panel>
  </section>
}
