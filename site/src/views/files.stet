// Starting, opening and downloading surveys.
import browser
import icons { Icon }
import json
import uploads
import widgets/dialog
import widgets/menus { Menu, MenuItem }
import widgets/toasts
import ../desk
import ../rules/example { example_survey }
import ../rules/spreadsheets { Report }
import ../rules/survey { Survey, read_survey }
import ./ledger

fn download(text: Str, ending: Str) { Files.download(File([text], "{desk.current.title}{ending}")) }

// Undo doesn't outlast a reload, so this asks before it replaces anyone's own work.
action replace_survey(other: Survey) {
  skip if running

  if desk.current != example_survey() and desk.current != Survey() {
    detail =
      "This browser keeps one survey. Download its survey file first if you’ll want it again."
    if not await dialog.confirm(
      "Replace {desk.current.title}?",
      detail: detail,
      accept: "Replace",
      is_destructive: true,
    ) {
      return
    }
  }

  desk.start_from(other)
  desk.select(none)
  ledger.turn_to(if other.notes.spaces.size == 0 { :notes } else { :concordance })
}

action drop_decisions() {
  skip if running

  edition = desk.edition
  if desk.current.has_decisions() and desk.current != example_survey() {
    is_confirmed = await dialog.confirm(
      "Clear all decisions?",
      detail: "Every pin, ruling and division goes. You can undo this until you reload.",
      accept: "Clear",
      is_destructive: true,
    )
    if not is_confirmed or desk.edition != edition { return }
  }

  desk.change(it => it.clear_decisions())
}

action open_file(file: File) {
  skip if running

  if read_survey(await Files.read_text(file) else "") is some(opened) {
    replace_survey(opened)
  } else {
    toasts.show("That isn’t a survey file from this page, or it’s damaged.", kind: :error)
  }
}

pub view FileCommands() {
  <Menu class="ghost">
    view label() { <Icon name={icons.file_plus}/>"Start over" }
    <MenuItem on.click={replace_survey(Survey())}>"With an empty survey"</MenuItem>
    <MenuItem on.click={replace_survey(example_survey())}>"With the invented example"</MenuItem>
    <MenuItem on.click={drop_decisions()}>"With these rooms, but no decisions"</MenuItem>
  </Menu>
  <uploads.FileButton
    class="ghost"
    accept=".json"
    multiple={false}
    on.files={for file in value { open_file(file) }}
  >
    <Icon name={icons.folder_open}/>"Open"
  </uploads.FileButton>
  <Menu>
    view label() { <Icon name={icons.download}/>"Download" }
    for report in Report.all {
      <MenuItem
        on.click={download(report.as_csv(desk.current, desk.matches), " {report.name}.csv")}
      >
        "{report.label} as CSV"
      </MenuItem>
    }
    <MenuItem on.click={download(json.encode(desk.current), ".json")}>
      "Survey file, to open again"
    </MenuItem>
  </Menu>
}
