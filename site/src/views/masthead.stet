// The page's title, and the commands that act on the whole survey.
import icons { Icon }
import ../desk

pub view Masthead() {
  <header class="row">
    <hgroup>
      <h1>"Old Tomb Plan Matched"</h1>
      <p class="hint">
        "Which scanned chamber was the excavator’s Room D? Pin one pair, and the doorways tell the rest."
      </p>
    </hgroup>
    <div class="row end commands">
      <button
        class="ghost icon"
        aria-label="Undo"
        data-tip="Undo"
        disabled={not desk.can_undo}
        on.click={desk.step_back()}
      >
        <Icon name={icons.undo_2}/>
      </button>
      <button
        class="ghost icon"
        aria-label="Redo"
        data-tip="Redo"
        disabled={not desk.can_redo}
        on.click={desk.step_forward()}
      >
        <Icon name={icons.redo_2}/>
      </button>
    </div>
  </header>
}
