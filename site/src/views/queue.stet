// The list of reports, in the order that they came in.
import icons { Icon }
import ../desk
import ../rules/report { Decision, Report }
import ../text/units

pub view Queue() {
  live reports = desk.night.reports
  live decided = @reports.size - desk.night.waiting_count()

  <section class="queue" aria-label="Queue">
    <header>
      <h2>"Queue"</h2>
      <span class="tally">"{@decided} of {@reports.size} decided"</span>
    </header>
    <progress aria-label="Reports decided" value={@decided} max={@reports.size}></progress>
    <ul>
      for report in @reports { <Ticket report={report}/> }
    </ul>
  </section>
}

view Ticket(report: Report) {
  <li>
    <button
      class="plain {tone_of(report.decision)}"
      aria-label="Review {report.seen.observer}"
      aria-describedby="status-{report.id}"
      aria-current={desk.current?.id == report.id}
      on.click={desk.choose(report.id)}
    >
      match report.decision {
        :waiting => <Icon name={icons.circle_dashed}/>
        :accepted(_) => <Icon name={icons.circle_check}/>
        :offset => <Icon name={icons.clock}/>
        :rejected => <Icon name={icons.circle_x}/>
      }
      <span class="name">{report.seen.observer}</span>
      <small id="status-{report.id}">
        "{units.place(report.seen.track)} · "
        if report.is_miss() { "miss · " }
        {status_of(report.decision)}
      </small>
    </button>
  </li>
}

pub table status_of(decision: Decision) -> Str {
  :waiting     => "waiting"
  :accepted(0) => "accepted"
  :accepted(_) => "corrected"
  :offset      => "clock offset"
  :rejected    => "rejected"
}

// The class that gives a report its color.
pub table tone_of(decision: Decision) -> Literal {
  :waiting     => "waiting"
  :accepted(_) => "accepted"
  :offset      => "offset"
  :rejected    => "rejected"
}
