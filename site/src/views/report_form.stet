// The form for a new report, or for mending one.
import widgets/dialog
import ../desk { Refusal }
import ../rules/report { Report }
import ../text/entry { Entry }
import ../text/mistake { Mistake }
import ./input { Input, focus_on }

pub view ReportForm(report: Report?, on.close) {
  var entry = report.map(it => Entry.of(it.seen))
    else Entry { given: if desk.night.prediction is none { :track } else { :site } }
  var mistake: Mistake? = none
  var refusal: Refusal? = none

  live title = if report is none { "Add a report" } else { "Edit the report" }

  fn save() {
    seen = @entry.read(desk.night.prediction) catch found {
      @mistake = found
      focus_on(found)
      return
    }

    @refusal = if report is some(it) { desk.amend(it, seen) } else { desk.add_one(seen) }
    if @refusal is none { on.close() }
  }

  fn clear_advice() {
    @mistake = none
    @refusal = none
  }

  <dialog.AlertDialog aria-label={@title} on.close={on.close()}>
    <form on.submit={save()} on.input={clear_advice()}>
      <h2>{@title}</h2>
      <Input field={:observer} label="Observer" text={edit @entry.observer} mistake={@mistake}/>
      // The choice stays if another tab removes the prediction from under a site.
      if desk.night.prediction is not none or @entry.given is :site {
        <label>
          "Placed by"
          <select aria-label="Placed by" value={edit @entry.given}>
            <option value="site">"Their site"</option>
            <option value="track">"A typed track"</option>
          </select>
        </label>
      }
      <div class="pairs">
        if @entry.given is :site {
          <SiteFields entry={edit @entry} mistake={@mistake}/>
        } else {
          <Input
            field={:track}
            label="Track, km north"
            hint="From the predicted center line, as seen from the star. South is negative."
            text={edit @entry.track}
            mistake={@mistake}
          />
        }
        <label>
          "They saw"
          <select aria-label="They saw" value={edit @entry.saw}>
            <option value="blink">"The star blink out"</option>
            <option value="miss">"A clear miss"</option>
          </select>
        </label>
        if @entry.saw is :blink {
          if @entry.given is :track {
            <Input
              field={:predicted}
              label="Predicted time"
              hint="The middle of the event at their site."
              text={edit @entry.predicted}
              mistake={@mistake}
            />
          }
          <Input
            field={:margin}
            label="Timing error, s"
            hint="About 0.04 for video, or 0.3 by eye."
            text={edit @entry.margin}
            mistake={@mistake}
          />
          <Input
            field={:vanished}
            label="Star vanished"
            hint="UTC, as in 02:14:26.18."
            text={edit @entry.vanished}
            mistake={@mistake}
          />
          <Input
            field={:returned}
            label="Star returned"
            hint="UTC, as in 02:14:35.02."
            text={edit @entry.returned}
            mistake={@mistake}
          />
        }
      </div>
      <label>"Remarks" <input autocomplete="off" value={edit @entry.remarks}/></label>
      if report is some(it) and it.decision is not :waiting {
        <p class="muted">
          "Changing a {if it.seen.site is none { "" } else { "site or a " }}measurement puts this report back in the queue."
        </p>
      }
      if @refusal is some(it) { <p class="danger" role="alert">{it.advice()}</p> }
      <footer>
        <button type="button" on.click={on.close()}>"Cancel"</button>
        <button class="primary">"Save"</button>
      </footer>
    </form>
  </dialog.AlertDialog>
}

view SiteFields(edit entry: Entry, mistake: Mistake?) {
  <Input
    field={:latitude}
    label="Latitude"
    hint="As in 35.7 or 35 42 00 N."
    text={edit @entry.latitude}
    mistake={mistake}
  />
  <Input
    field={:longitude}
    label="Longitude"
    hint="As in -101.8 or 101 48 00 W."
    text={edit @entry.longitude}
    mistake={mistake}
  />
  <Input
    field={:height}
    label="Height, m"
    hint="Above sea level."
    text={edit @entry.height}
    mistake={mistake}
  />
}
