// A button and its dialog, for entering many rows at once.
import icons { Icon }
import widgets/dialog
import ../desk
import ../rules/pasted_rows { Target }
import ../rules/pasting { with_pasted }

table sample(target: Target) -> Str {
  :spaces(:notes) => "A, 7, 3, B, Entrance stair\nB, 9, 3.5, A; C @ east 1, Corridor"
  :spaces(:scan)  => "S1, 4.10, 1.76, S2, Steps\nS2, 5.18, 2.05, S1; S3 @ south"
  :finds          => "13, Kohl pot, D\n14, Ivory comb, G"
}

pub view PasteButton(target: Target) {
  var is_open = false
  var text = ""
  var problem = ""

  fn add_rows() {
    changed = with_pasted(desk.current, target, @text) catch bad {
      @problem = "Nothing was added. Line {bad.line}: {bad.message}"
      return
    }

    desk.change(it => it = changed)
    @text = ""
    close()
  }

  fn close() {
    @problem = ""
    @is_open = false
  }

  <button on.click={@is_open = true}><Icon name={icons.clipboard_paste}/>"Paste rows"</button>
  if @is_open {
    <dialog.AlertDialog aria-label="Paste from a spreadsheet" on.close={close()}>
      <form on.submit={add_rows()}>
        <h2>"Paste from a spreadsheet"</h2>
        <p>
          "The columns are "
          <b>{target.headings().join(", ")}</b>
          ", with tabs or commas between them. "
          if target is :spaces(_) {
            "Put semicolons between a room’s doorways. One may have its wall and number, as in D @ east 2. "
          }
          "A row updates whatever already has its {target.headings()[0]}."
        </p>
        <textarea
          aria-label="Rows"
          autofocus
          rows="8"
          placeholder={sample(target)}
          value={edit @text}
        ></textarea>
        if not @problem.is_empty() { <p class="alert danger" role="alert">{@problem}</p> }
        <footer>
          <button class="primary" disabled={@text.is_blank()}>"Add these rows"</button>
          <button type="button" on.click={close()}>"Cancel"</button>
        </footer>
      </form>
    </dialog.AlertDialog>
  }
}
