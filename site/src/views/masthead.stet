// The page's title, and the commands that act on the whole survey.
import icons { Icon }
import ../desk
import ./files { FileCommands }

pub view Masthead() {
  <header class="row">
    <hgroup>
      <h1>"Old Tomb Plan Matched"</h1>
      <p class="hint">
        "Which scanned chamber was the excavator’s Room D? Pin one pair, and the doorways tell the rest."
      </p>
    </hgroup>
    <div class="row end commands">
      <input
        class="tomb-name"
        aria-label="Name of the tomb"
        value={desk.current.title}
        on.change={if not value.is_blank() { desk.change(it => it.title = value.trim()) }}
      />
      <button
        class="ghost icon"
        aria-label="Undo"
        data-tip="Undo"
        disabled={not desk.can_undo}
        on.click={desk.step_back()}
      >
        <Icon name={icons.undo_2}/>
      </button>
      <button
        class="ghost icon"
        aria-label="Redo"
        data-tip="Redo"
        disabled={not desk.can_redo}
        on.click={desk.step_forward()}
      >
        <Icon name={icons.redo_2}/>
      </button>
      <FileCommands/>
    </div>
  </header>
  if desk.is_unreadable {
    <p class="alert warning" role="alert">
      "The survey saved in this browser couldn’t be read, so this is the example."
    </p>
  }
}
