// The dialog for adding or changing a room or a chamber.
import text_search
import unicode
import widgets/combobox { MultiSelect, Option }
import widgets/dialog
import widgets/toasts
import ../desk
import ../rules/account { Account, Direction, Id }
import ../rules/entry { Entry, entry_for, record }
import ../rules/pairing { Side }
import ../rules/place { Place, Wall }

// `id` is none for a new space.
data Request { side: Side, id: Id?, edition: Int }

var request: Request? = none

pub fn open(side: Side, id: Id?) { @request = Request { side, id, edition: desk.edition } }

pub view SpaceDialog() {
  if @request is some(asked) and asked.edition == desk.edition {
    title = "{if asked.id is none { "New" } else { "Edit" }} {asked.side.noun}"
    <dialog.AlertDialog aria-label={title} on.close={@request = none}>
      <SpaceForm title={title} side={asked.side} id={asked.id}/>
    </dialog.AlertDialog>
  }
}

view SpaceForm(title: Str, side: Side, id: Id?) {
  var draft = if id is some(known) {
    entry_for(desk.current.account(side), known) else Entry {}
  } else {
    Entry {}
  }

  var problem = ""

  fn save() {
    var changed = copy desk.current
    record(edit changed, side, id, @draft) catch mistake {
      @problem = mistake.message
      return
    }

    desk.change(it => it = copy changed)
    @request = none
  }

  fn delete(doomed: Id) {
    toasts.show("Deleted {desk.current.account(side).name(doomed)}. Undo brings it back.")
    desk.change(it => it.remove(side, doomed))
    desk.select(none)
    @request = none
  }

  unit = if side == :notes { "old units" } else { "metres" }

  <form on.submit={save()}>
    <h2>{title}</h2>
    <label>"Name"<input autofocus autocomplete="off" value={edit @draft.name}/></label>
    <div class="two-fields">
      <label>"Length in {unit}"<input inputmode="decimal" value={edit @draft.length}/></label>
      <label>"Width in {unit}"<input inputmode="decimal" value={edit @draft.width}/></label>
    </div>
    <Doorways side={side} id={id} neighbors={edit @draft.neighbors}/>
    <Places neighbors={@draft.neighbors} places={edit @draft.places}/>
    <label>"Note"<input value={edit @draft.note}/></label>
    <label>
      "On the sketch, it runs"
      <select aria-label="On the sketch, it runs" value={edit @draft.direction}>
        <option value="">"wherever there’s room"</option>
        for direction in Direction.all { <option value={direction.name}>{direction.name}</option> }
      </select>
      <small>
        "This only changes the drawing, and never a match. A doorway’s wall comes first."
      </small>
    </label>
    if not @problem.is_empty() { <p class="alert danger" role="alert">{@problem}</p> }
    <footer>
      <button class="primary">"Save"</button>
      <button type="button" on.click={@request = none}>"Cancel"</button>
      if id is some(known) {
        <button type="button" class="ghost danger end" on.click={delete(known)}>"Delete"</button>
      }
    </footer>
  </form>
}

// Enter takes the first of these, so that's always just what was typed. A name that's been chosen
// is left out of the list, and then no other may take its place.
fn offered_names(source: Account, own: Id?, search: Str, chosen: [Text]) -> List<Text> {
  typed = source.named(search).map(it => source.name(it)) else unicode.trim(search)
  if chosen.has(typed) { return [] }

  similar = source.spaces.keys()
    .filter(it => it != own)
    .map(it => source.name(it))
    .filter(name => name != typed and text_search.contains(name, typed))
  if typed.is_empty() { similar } else { [typed] + similar }
}

fn labeled(source: Account, name: Str) -> Text {
  if source.named(name) is none { "{name} (new)" } else { name }
}

view Doorways(side: Side, id: Id?, edit neighbors: List<Text>) {
  var search = ""
  live source = desk.current.account(side)
  live offered = offered_names(@source, id, @search, @neighbors)

  <div class="field">
    <label for="doorways">"Doorways to"</label>
    <MultiSelect
      id="doorways"
      allows_custom={true}
      no_options=""
      chosen={@neighbors.map(name => Option { value: name, label: name })}
      options={@offered.map(name => Option { value: name, label: name })}
      on.search={@search = value}
      on.change={@neighbors = value.map(it => it.value)}
    >
      view row(option) { {labeled(@source, option.value)} }
      view chip(option) { {labeled(@source, option.value)} }
    </MultiSelect>
    <small class="hint">"A new name adds that {side.noun} too, to be measured later."</small>
  </div>
}

view Places(neighbors: [Text], edit places: Map<Text, Place>) {
  // A new wall starts with no number.
  fn set_wall(name_key: Str, chosen: Wall?) {
    if chosen is some(wall) {
      @places[name_key] = Place { wall }
    } else {
      @places.swap_remove(name_key)
    }
  }

  if neighbors.is_empty() { return }

  <div class="field" role="group" aria-label="Places of the doorways">
    <div class="places">
      for i, name in neighbors key i {
        name_key = unicode.name_key(name)
        <span>"To {name}"</span>
        <select
          aria-label="Wall of the doorway to {name}"
          value={@places.get(name_key)?.wall}
          on.change={set_wall(name_key, value)}
        >
          <option value="">"wall not known"</option>
          for wall in Wall.all { <option value={wall.name}>"{wall.name} wall"</option> }
        </select>
        if @places.has(name_key) {
          <input
            aria-label="Number of the doorway to {name}"
            inputmode="numeric"
            placeholder="number"
            value={edit @places[name_key].number}
          />
        }
      }
    </div>
    <small class="hint">
      "A wall’s doorways are numbered from the left, as you face it from inside."
    </small>
  </div>
}
