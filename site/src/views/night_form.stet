// The form that starts a new night, or changes this one's details.
import widgets/dialog
import ../desk
import ../rules/chord { Speed }
import ../rules/prediction { speed_of }
import ../text/details { DetailsEntry }
import ../text/forecast { ForecastEntry }
import ../text/mistake { Mistake }
import ../text/names { names_in }
import ../text/units
import ../text/wording { listed }
import ./input { Input, focus_on }

pub view NightForm(is_new: Bool, wants_prediction: Bool = false, on.close) {
  var entry = first_entry(is_new, wants_prediction)
  var mistake: Mistake? = none
  var as_found = desk.details

  live title = if is_new { "A new night" } else { "This night’s details" }

  fn save() {
    wanted = @entry.read() catch found {
      @mistake = found
      focus_on(found)
      return
    }

    if is_new {
      desk.start(wanted)
    } else if desk.describe(@as_found, wanted) is some(refusal) {
      @mistake = Mistake { advice: refusal.advice() }
      return
    }

    on.close()
  }

  <dialog.AlertDialog class.wide={@entry.has_prediction} aria-label={@title} on.close={on.close()}>
    <form on.submit={save()} on.input={@mistake = none}>
      <h2>{@title}</h2>
      <label>"Asteroid" <input autocomplete="off" value={edit @entry.name}/></label>
      <label>
        <input type="checkbox" checked={edit @entry.has_prediction}/>"It has a prediction"
      </label>
      if @entry.has_prediction {
        <ForecastFields typed={edit @entry.forecast} mistake={@mistake}/>
        if not is_new { <TypedWarning/> }
      } else {
        <label>"Shadow’s speed, km/s" <input autocomplete="off" value={edit @entry.speed}/></label>
      }
      if @mistake is some(it) and it.field is none {
        <p class="danger" role="alert">{it.advice}</p>
      }
      if is_new {
        <p class="muted">
          "This replaces {desk.night.name}. To keep that, save it as a file first."
        </p>
      }
      <footer>
        <button type="button" on.click={on.close()}>"Cancel"</button>
        <button class="primary">
          if is_new { "Replace" } else { "Save" }
        </button>
      </footer>
    </form>
  </dialog.AlertDialog>
}

fn first_entry(is_new: Bool, wants_prediction: Bool) -> DetailsEntry {
  found = if is_new { DetailsEntry {} } else { DetailsEntry.of(desk.night) }
  DetailsEntry { ..found, has_prediction: found.has_prediction or wants_prediction }
}

view ForecastFields(edit typed: ForecastEntry, mistake: Mistake?) {
  <div class="triples">
    <Input
      field={:date}
      label="Date"
      hint="UTC, as in 2027-01-09."
      text={edit @typed.date}
      mistake={mistake}
    />
    <Input
      field={:right_ascension}
      label="Right ascension"
      hint="Of date, as in 06 30 00."
      text={edit @typed.right_ascension}
      mistake={mistake}
    />
    <Input
      field={:declination}
      label="Declination"
      hint="Of date, as in +20 00 00."
      text={edit @typed.declination}
      mistake={mistake}
    />
  </div>
  <p class="muted">
    "Give two points on the center line, at sea level. The speed is the one past the first, so choose that near the observers."
  </p>
  <div class="triples">
    <Input
      field={:first_latitude}
      label="First latitude"
      hint="As in 35.7 or 35 42 00 N."
      text={edit @typed.first.latitude}
      mistake={mistake}
    />
    <Input
      field={:first_longitude}
      label="First longitude"
      hint="East is positive."
      text={edit @typed.first.longitude}
      mistake={mistake}
    />
    <Input
      field={:first_time}
      label="First time"
      hint="UTC, on that date."
      text={edit @typed.first.time}
      mistake={mistake}
    />
    <Input
      field={:second_latitude}
      label="Second latitude"
      text={edit @typed.second.latitude}
      mistake={mistake}
    />
    <Input
      field={:second_longitude}
      label="Second longitude"
      text={edit @typed.second.longitude}
      mistake={mistake}
    />
    <Input
      field={:second_time}
      label="Second time"
      hint="Up to an hour later."
      text={edit @typed.second.time}
      mistake={mistake}
    />
  </div>
  <p class="speed">
    match speed_from(@typed) {
      some(speed) => "The shadow’s speed works out at {units.thousandths(speed)} km/s."
      none => "The shadow’s speed is worked out from these."
    }
  </p>
}

view TypedWarning() {
  live names = names_in(desk.night, desk.night.reports.filter(it => it.seen.site is none))

  if not @names.is_empty() {
    <p class="alert warning">
      "Typed tracks and predicted times stay as they are, whatever the prediction. Check those of {listed(@names)}."
    </p>
  }
}

fn speed_from(typed: ForecastEntry) -> Speed? {
  prediction = typed.read_prediction() catch _ { return none }
  speed_of(prediction)
}
