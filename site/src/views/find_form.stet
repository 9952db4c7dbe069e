// The dialog for adding or changing a find.
import widgets/dialog
import ../desk
import ../rules/account { Id }
import ../rules/survey { Find }

// `id` is none for a new find.
data Request { id: Id?, edition: Int }

var request: Request? = none

pub fn open(id: Id?) { @request = Request { id, edition: desk.edition } }

pub view FindDialog() {
  if @request is some(asked) and asked.edition == desk.edition {
    title = if asked.id is none { "New find" } else { "Edit find" }
    <dialog.AlertDialog aria-label={title} on.close={@request = none}>
      <FindForm title={title} id={asked.id}/>
    </dialog.AlertDialog>
  }
}

fn saved_find(id: Id?) -> Find? { desk.current.finds.get(try id) }

view FindForm(title: Str, id: Id?) {
  var draft = saved_find(id) else Find { number: "", description: "" }
  var problem = ""

  fn save() {
    find = Find { ..@draft, number: @draft.number.trim() }
    if find.number.is_empty() {
      @problem = "Give it a number."
    } else if desk.current.find_numbered(find.number) is some(holder) and holder != id {
      @problem = "That number is already in use."
    } else {
      desk.change(it => it.put_find(id, find))
      @request = none
    }
  }

  fn delete(doomed: Id) {
    desk.change(it => it.remove_find(doomed))
    @request = none
  }

  <form on.submit={save()}>
    <h2>{title}</h2>
    <label>"Find number"<input autofocus autocomplete="off" value={edit @draft.number}/></label>
    <label>"Description"<input value={edit @draft.description}/></label>
    <label>
      "Found in"
      <select value={edit @draft.room}>
        <option value="">"No room recorded"</option>
        for room, space in desk.current.notes.spaces key room {
          <option value="{room}">"Room {space.name}"</option>
        }
      </select>
    </label>
    if not @problem.is_empty() { <p class="alert danger" role="alert">{@problem}</p> }
    <footer>
      <button class="primary">"Save"</button>
      <button type="button" on.click={@request = none}>"Cancel"</button>
      if id is some(known) {
        <button type="button" class="ghost danger end" on.click={delete(known)}>"Delete"</button>
      }
    </footer>
  </form>
}
