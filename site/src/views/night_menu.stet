// The menu for starting, saving and opening a whole night.
import browser
import icons { Icon }
import json
import uploads
import widgets/dialog
import widgets/menus
import widgets/toasts
import ../desk
import ../examples/examples
import ../rules/occultation { Occultation }
import ./dialogs

pub view NightMenu() {
  <menus.Menu aria-label="Night">
    view label() { "Night" <Icon name={icons.chevron_down}/> }
    <menus.MenuItem on.click={dialogs.open(:edit_night)}>
      "Change the name or speed…"
    </menus.MenuItem>
    <menus.MenuItem on.click={dialogs.open(:edit_prediction)}>
      if desk.night.prediction is none { "Add a prediction…" } else { "Change the prediction…" }
    </menus.MenuItem>
    <menus.MenuItem on.click={dialogs.open(:add_sheet)}>"Add from a spreadsheet…"</menus.MenuItem>
    <menus.MenuItem on.click={download()}>"Save as a file"</menus.MenuItem>
    <menus.MenuItem on.click={dialogs.open(:open_night)}>
      "Open a file or an example…"
    </menus.MenuItem>
    <menus.MenuItem on.click={dialogs.open(:new_night)}>"Start a new night…"</menus.MenuItem>
  </menus.Menu>
}

fn download() {
  Files.download(File([json.encode(desk.night)], "{desk.night.name}.json"))
}

pub view OpenDialog(on.close) {
  fn open(night: Occultation) {
    desk.open(night)
    on.close()
  }

  action open_file(file: File) {
    restart if running

    text = await Files.read_text(file)
    if text is some(saved) and json.try_decode<Occultation>(saved) is some(night) {
      open(night)
    } else {
      toasts.show("That isn’t a night that this page saved.", kind: :error)
    }
  }

  <dialog.Dialog aria-label="Open a night" on.close={on.close()}>
    <div class="stack">
      <h2>"Open a night"</h2>
      <p class="muted">"This replaces {desk.night.name}. To keep that, save it as a file first."</p>
      <uploads.FileButton
        accept=".json"
        multiple={false}
        on.files={for file in value { open_file(file) }}
      >
        "A saved file…"
      </uploads.FileButton>
      <button on.click={open(examples.halloran())}>
        "Example: Halloran, with three bad reports"
      </button>
      <button on.click={open(examples.vesper())}>"Example: Vesper, with barely enough"</button>
      <button on.click={open(examples.meseta())}>"Example: Meseta, with sites"</button>
      <button class="ghost" on.click={on.close()}>"Cancel"</button>
    </div>
  </dialog.Dialog>
}
