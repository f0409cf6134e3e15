// The form that starts a new night, or changes this one's details.
import unicode
import widgets/dialog
import ../desk
import ../rules/chord { Speed }
import ../rules/occultation { Occultation }
import ../text/units

pub view NightForm(is_new: Bool, on.close) {
  var name = if is_new { "" } else { desk.night.name }
  var typed_speed = if is_new { "" } else { units.thousandths(desk.night.speed) }
  var advice = ""
  var as_found = (desk.night.name, desk.night.speed)

  live title = if is_new { "A new night" } else { "This night’s details" }

  fn save() {
    trimmed = unicode.trim(@name)
    if trimmed.is_empty() {
      @advice = "Name the asteroid."
      return
    }

    speed = read_speed(@typed_speed) else {
      @advice = "Give the speed in km/s, from 0.001 to 100."
      return
    }

    if is_new {
      desk.open(Occultation(trimmed, speed))
    } else if desk.describe(@as_found, trimmed, speed) is some(refusal) {
      @advice = refusal.advice()
      return
    }

    on.close()
  }

  <dialog.AlertDialog aria-label={@title} on.close={on.close()}>
    <form on.submit={save()}>
      <h2>{@title}</h2>
      <label>"Asteroid" <input autocomplete="off" value={edit @name}/></label>
      <label>"Shadow’s speed, km/s" <input autocomplete="off" value={edit @typed_speed}/></label>
      if not @advice.is_empty() { <p class="danger" role="alert">{@advice}</p> }
      if is_new {
        <p class="muted">
          "This replaces {desk.night.name}. To keep that, save it as a file first."
        </p>
      }
      <footer>
        <button type="button" on.click={on.close()}>"Cancel"</button>
        <button class="primary">
          if is_new { "Replace" } else { "Save" }
        </button>
      </footer>
    </form>
  </dialog.AlertDialog>
}

fn read_speed(text: Str) -> Speed? { Speed.of(try units.read_thousandths(text)) }
