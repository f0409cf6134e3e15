// The night's name, and the buttons that apply to all of it.
import icons { Icon }
import ../desk
import ../text/units
import ./dialogs
import ./night_menu { NightMenu }

pub view Masthead() {
  <header class="masthead">
    <div>
      <p class="eyebrow">"Asteroid Shadow Reports"</p>
      <h1>{desk.night.name}</h1>
      <p class="muted">
        "An asteroid hid a star, and its shadow passed at {units.thousandths(desk.night.speed)} km/s. "
        "Each observer’s timing is one line across it."
      </p>
    </div>
    <div class="tools">
      <button
        class="ghost icon"
        aria-label="Undo"
        data-tip="Undo"
        disabled={not desk.can_undo}
        on.click={desk.go_back()}
      >
        <Icon name={icons.undo_2}/>
      </button>
      <button
        class="ghost icon"
        aria-label="Redo"
        data-tip="Redo"
        disabled={not desk.can_redo}
        on.click={desk.go_forward()}
      >
        <Icon name={icons.redo_2}/>
      </button>
      <button
        class="ghost icon"
        aria-label="Help"
        data-tip="How it works"
        on.click={dialogs.open(:help)}
      >
        <Icon name={icons.info}/>
      </button>
      <NightMenu/>
      <button class="primary" on.click={dialogs.open(:add_report)}>
        <Icon name={icons.plus}/>"Add a report"
      </button>
    </div>
  </header>
}
