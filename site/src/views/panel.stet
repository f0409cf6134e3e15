// The report under review, and the coordinator's choices about it.
import icons { Icon }
import widgets/toasts
import ../desk
import ../rules/chord { Speed }
import ../rules/prediction { Prediction, place }
import ../rules/report { Correction, Decision, Report }
import ../rules/review { Review }
import ../text/angles
import ../text/units
import ./dialogs
import ./judgment { Judgment }
import ./queue { status_of }

pub view Panel(review: Review) {
  // The review's own copy has any correction that's only being tried.
  live saved = desk.current else review.report

  <section class="panel" aria-label="Report under review">
    <header>
      <h2 aria-live="polite">{review.report.seen.observer}</h2>
      <button
        class="ghost icon"
        aria-label="Edit this report"
        data-tip="Edit"
        on.click={dialogs.open(:edit_report(@saved))}
      >
        <Icon name={icons.pencil}/>
      </button>
      <button
        class="ghost icon"
        aria-label="Delete this report"
        data-tip="Delete"
        on.click={if event.click_count <= 1 { delete(@saved) }}
      >
        <Icon name={icons.trash_2}/>
      </button>
    </header>
    <Choices report={@saved}/>
    <Judgment review={review}/>
    if not review.report.is_miss() { <ClockField review={review}/> }
    <Testimony report={review.report}/>
  </section>
}

fn delete(take report: Report) {
  desk.remove(report.id)
  toasts.show("{report.seen.observer}’s report is deleted. Undo brings it back.")
}

// The buttons keep their places from one report to the next, so the queue can be worked quickly.
view Choices(report: Report) {
  <div class="choices">
    <Choice
      decision={:accepted(desk.correction else 0)}
      class="accept"
      disabled={desk.correction is none}
    >
      <Icon name={icons.check}/>"Accept"
    </Choice>
    <Choice
      decision={:offset}
      class="allow"
      disabled={report.is_miss()}
      data-tip="Count this line by its length alone"
    >
      <Icon name={icons.clock}/>"Allow offset"
    </Choice>
    <Choice decision={:rejected} class="reject"><Icon name={icons.x}/>"Reject"</Choice>
  </div>
  if report.decision is not :waiting {
    <p class="decided">
      <span>"Decided: {status_of(report.decision)}."</span>
      <button class="link" on.click={desk.decide(:waiting)}>"Put back in the queue"</button>
    </p>
  }
}

// The second half of a double click would decide the next report unseen.
view Choice(decision: Decision, children: view(), ...button) {
  <button on.click={if event.click_count <= 1 { desk.decide(decision) }} ...>
    children()
  </button>
}

view ClockField(review: Review) {
  <label class="clock">
    <span>"Known clock correction, s"</span>
    <input
      aria-label="Known clock correction"
      aria-describedby="clock-hint"
      aria-invalid={desk.correction is none}
      placeholder="0"
      autocomplete="off"
      value={desk.correction_text}
      on.input={desk.try_correction(value)}
    />
    <small id="clock-hint">
      {clock_hint(review, desk.correction, desk.night.speed)}
      " Dragging the line is a trial, and only a typed correction is ever stored."
    </small>
  </label>
}

fn clock_hint(review: Review, typed: Correction?, speed: Speed) -> Text {
  correction = typed else return "Give the seconds to add to both times, as in -1.25."
  if correction != 0 {
    return "Accept adds {units.signed_seconds(correction)} to both times, and trusts them."
  }

  if review.report.decision is not :offset { return "The line keeps its length." }

  slide = review.others.slide_of(review.report, speed) else return "Only its length counts."
  seconds = units.signed_seconds(slide.milliseconds)
  "Only its length counts. It’s drawn slid by {seconds}, to meet the others."
}

view Testimony(report: Report) {
  live predicted = predicted_time(report, desk.night.prediction)

  <div class="testimony">
    <dl>
      if report.seen.site is some(site) {
        <div><dt>"Latitude"</dt><dd>{angles.latitude(site.latitude)}</dd></div>
        <div><dt>"Longitude"</dt><dd>{angles.longitude(site.longitude)}</dd></div>
        <div><dt>"Height"</dt><dd>"{units.thousandths(site.height).replace("-", "−")} m"</dd></div>
      }
      <div><dt>"Track"</dt><dd>{units.place(report.seen.track)}</dd></div>
      if report.timing() is some(timing) {
        <div><dt>"Gone for"</dt><dd>{units.seconds(timing.duration)}</dd></div>
        <div><dt>"Timed to"</dt><dd>"± {units.seconds(timing.margin)}"</dd></div>
      } else {
        <div><dt>"Saw"</dt><dd>"A clear miss"</dd></div>
      }
      if @predicted is some(time) { <div><dt>"Predicted"</dt><dd>{time}</dd></div> }
      if report.timing() is some(timing) {
        <div><dt>"Vanished"</dt><dd>{units.clock(timing.vanished)}</dd></div>
        <div><dt>"Returned"</dt><dd>{units.clock(timing.returned())}</dd></div>
      }
    </dl>
    if not report.seen.remarks.is_empty() { <p class="remarks">"“{report.seen.remarks}”"</p> }
  </div>
}

// A miss keeps no times, but its site still has one.
fn predicted_time(report: Report, prediction: Prediction?) -> Text? {
  site = report.seen.site else return units.clock((try report.timing()).predicted)
  units.clock_to_ms((try place(try prediction, site)).predicted)
}
