// The list of reports, in the order that they came in.
import icons { Icon }
import ../desk
import ../rules/report { Decision, Report }
import ../text/units

// These are in pixels, and match queue.css. The list runs down the page, or across it on a phone.
const ticket_width = 182
const ticket_height = 52

pub view Queue() {
  var clicked: Int? = none

  live reports = desk.night.reports
  live decided = @reports.size - desk.night.waiting_count()

  fn choose(id: Int) {
    @clicked = id
    desk.choose(id)
  }

  // A report that was clicked is in view already, and shouldn't move from under the pointer.
  task keep_current_in_view {
    restart on desk.current?.id

    if @clicked.take() == desk.current?.id { return }
    at = @reports.find_where(it => it.id == desk.current?.id) else return
    Window.scroll("tickets", at * ticket_width, max(at - 6, 0) * ticket_height)
  }

  <section class="queue" aria-label="Queue">
    <header>
      <h2>"Queue"</h2>
      <span class="tally">"{@decided} of {@reports.size} decided"</span>
    </header>
    <progress aria-label="Reports decided" value={@decided} max={@reports.size}></progress>
    <ul id="tickets">
      for report in @reports { <Ticket report={report} on.choose={choose(report.id)}/> }
    </ul>
  </section>
}

view Ticket(report: Report, on.choose) {
  <li>
    <button
      class="plain {tone_of(report.decision)}"
      aria-label="Review {report.seen.observer}"
      aria-describedby="status-{report.id}"
      aria-current={desk.current?.id == report.id}
      on.click={on.choose()}
    >
      match report.decision {
        :waiting => <Icon name={icons.circle_dashed}/>
        :accepted(_) => <Icon name={icons.circle_check}/>
        :offset => <Icon name={icons.clock}/>
        :rejected => <Icon name={icons.circle_x}/>
      }
      <span class="name">{report.seen.observer}</span>
      <small id="status-{report.id}">
        "{units.place(report.seen.track)} · "
        if report.is_miss() { "miss · " }
        {status_of(report.decision)}
      </small>
    </button>
  </li>
}

pub table status_of(decision: Decision) -> Str {
  :waiting     => "waiting"
  :accepted(0) => "accepted"
  :accepted(_) => "corrected"
  :offset      => "clock offset"
  :rejected    => "rejected"
}

// The class that gives a report its color.
pub table tone_of(decision: Decision) -> Literal {
  :waiting     => "waiting"
  :accepted(_) => "accepted"
  :offset      => "offset"
  :rejected    => "rejected"
}
