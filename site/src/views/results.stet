// The concordance of rooms, and the same for finds and doorways.
import icons { Icon }
import extra/data_table { DataTable, FilterOption, column }
import ../desk { Spot }
import ../rules/concordance { door_rows, find_rows, room_rows }
import ../rules/matching { Status }
import ../rules/pairing { Side }
import ./find_form
import ./paste_form { PasteButton }

const statuses = Status.all.map(it => FilterOption { value: it.name, label: it.label })

view StatusBadge(status: Status) {
  <span class="badge" data-tone={status.name}>{status.label}</span>
}

pub view EditButton(...button) {
  <button class="ghost icon small" ...><Icon name={icons.pencil}/></button>
}

// A name that selects its space, and brings the plans into view.
pub view SpaceLink(spot: Spot) {
  name = desk.current.account(spot.side).name(spot.id)

  <button
    class="link"
    aria-label="Show {spot.side.noun} {name} on the plan"
    on.click={
      desk.select(spot)
      Window.scroll_into_view("workbench")
    }
  >
    {name}
  </button>
}

pub view RoomTable() {
  live columns = [
    column("room", "Old room", also_shows: ["remark"]),
    column("chamber", "Scanned chamber", cell_class: "wrap"),
    column("status", "Status", options: statuses),
    column("old_size", "As noted", sortable: false),
    column("converted_size", "Converted", sortable: false),
    column("scanned_size", "As scanned", sortable: false),
    column("finds", "Find numbers", sortable: false, cell_class: "wrap"),
  ]
  live table = data_table.table(
    room_rows(desk.current, desk.matches),
    row => "{row.side.name} {row.id}",
    @columns,
    is_paged: false,
  )

  <DataTable
    table={@table}
    label="Concordance"
    empty="Enter some rooms, and their concordance appears here."
  >
    view cell(row, field) {
      match field {
        "room" if row.side == :scan => <span class="muted">{row.remark}</span>
        "room" => <SpaceLink spot={Spot { side: :notes, id: row.id }}/>
        "chamber" if row.side == :scan => <SpaceLink spot={Spot { side: :scan, id: row.id }}/>
        "status" => <StatusBadge status={row.status}/>
        else => "{@table.cell_text(row, field)}"
      }
    }
  </DataTable>
}

pub view FindTable() {
  live columns = [
    column("number", "Find"),
    column("description", "Object", cell_class: "wrap"),
    column("room", "Old room"),
    column("chamber", "Scanned chamber", cell_class: "wrap"),
    column("status", "Status", options: statuses),
    data_table.actions_column("Actions"),
  ]
  live table = data_table.table(
    find_rows(desk.current, desk.matches),
    row => "{row.id}",
    @columns,
    is_paged: false,
  )

  <DataTable table={@table} label="Finds" empty="No finds have been entered.">
    view buttons() {
      <PasteButton target={:finds}/>
      <button class="primary" on.click={find_form.open(none)}>
        <Icon name={icons.plus}/>"Add a find"
      </button>
    }
    view cell(row, field) {
      match field {
        "actions" => <EditButton
          aria-label="Edit find {row.number}"
          on.click={find_form.open(row.id)}
        />
        "status" => <StatusBadge status={row.status}/>
        else => "{@table.cell_text(row, field)}"
      }
    }
  </DataTable>
}

pub view DoorTable() {
  live columns = [
    column("doorway", "Doorway"),
    column("side", "Recorded in", options: Side.all.map(it => FilterOption {
      value: it.name,
      label: it.title,
    })),
    column("elsewhere", "In the other account", cell_class: "wrap"),
    column("verdict", "Verdict", also_shows: ["wording"]),
    column("place", "Place", sortable: false, cell_class: "wrap"),
  ]
  live table = data_table.table(
    door_rows(desk.current, desk.matches),
    row => row.id,
    @columns,
    is_paged: false,
  )

  <p class="hint">
    "A doorway is a contradiction when both its ends are paired, and the other account has no doorway there. "
    "Either a pairing is wrong, or the doorway was blocked, cut later or overlooked. "
    "It’s out of place when both accounts have it, but its wall or number differs after the turn."
  </p>
  <DataTable table={@table} label="Doorways" empty="No doorways have been entered.">
    view cell(row, field) {
      match field {
        "verdict" => <span class="badge" data-tone={row.verdict.name}>{row.wording}</span>
        else => "{@table.cell_text(row, field)}"
      }
    }
  </DataTable>
}
