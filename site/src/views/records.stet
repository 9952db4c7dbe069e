// An account's rooms or chambers, as they were entered.
import fields
import icons { Icon }
import extra/data_table { DataTable, column }
import ../desk { Spot }
import ../rules/account { Account, Id }
import ../rules/pairing { Side }
import ../rules/wording { floor_text }
import ./paste_form { PasteButton }
import ./results { EditButton, SpaceLink }
import ./space_form

data SpaceRow { id: Id, name: Text, size: Text, doorways: Text, note: Text }
SpaceRow is fields.Fields

fn space_rows(source: Account, side: Side) -> List<SpaceRow> {
  source.spaces.map((id, space) => SpaceRow {
    id,
    name: space.name,
    size: floor_text(space.floor, side),
    doorways: source.neighbors(id).map(it => source.name(it)).join(", "),
    note: space.note,
  })
}

pub view SpaceTable(side: Side) {
  live columns = [
    column("name", "Called"),
    column("size", "Length × width", sortable: false),
    column("doorways", "Opens to", sortable: false, cell_class: "wrap"),
    column("note", "Notes", cell_class: "wrap"),
    data_table.actions_column("Actions"),
  ]
  live table = data_table.table(
    space_rows(desk.current.account(side), side),
    row => "{row.id}",
    @columns,
    is_paged: false,
  )

  <DataTable
    table={@table}
    label="Entered {side.noun}s"
    empty="No {side.noun}s yet. Begin with the entrance."
  >
    view buttons() {
      <PasteButton target={:spaces(side)}/>
      <button class="primary" on.click={space_form.open(side, none)}>
        <Icon name={icons.plus}/>"Add a {side.noun}"
      </button>
    }
    view cell(row, field) {
      match field {
        "name" => <SpaceLink spot={Spot { side, id: row.id }}/>
        "actions" => <EditButton
          aria-label="Edit {row.name}"
          on.click={space_form.open(side, row.id)}
        />
        else => "{@table.cell_text(row, field)}"
      }
    }
  </DataTable>
}
