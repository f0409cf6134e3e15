// A table of how far off each report's line is, and the part that it plays in the outcome.
import fields
import extra/data_table
import ../desk
import ../rules/outcome { Effect, Part, Role }
import ../text/units { distance }
import ../text/wording
import ./queue { status_of }

// A column sorts by its field, so `length` and `time` have no sign. Their readings are shown.
pub data Row {
  id: Int,
  observer: Text,
  track: Int,
  decision: Text,
  length: F64?,
  length_reading: Text,
  time: F64?,
  time_reading: Text,
  role: Text,
  edge_shift: F64?,
  diameter_change: F64?,
}

pub Row is fields.Fields

pub view PartsTable(parts: List<Part>) {
  // These widths let all eight fit a window of 1024 pixels. Observer and Part share what's left.
  live columns = [
    data_table.column("observer", "Observer"),
    data_table.column("track", "Track", width: 112, numeric: true),
    data_table.column("decision", "Decision", width: 104),
    data_table.column("length", "Length", width: 132, numeric: true),
    data_table.column("time", "Time", width: 124, numeric: true),
    data_table.column("role", "Part in the outcome", cell_class: "wrap"),
    data_table.column("edge_shift", "Edge moves without it", width: 116, numeric: true),
    data_table.column("diameter_change", "Diameter without it", width: 116, numeric: true),
  ]
  live table = data_table.table(
    parts.map(row_of),
    row => "{row.id}",
    @columns,
    default_sort: "-track",
    is_paged: false,
  )

  <data_table.Table table={@table} label="Report by report">
    view cell(row, field) {
      match field {
        "observer" => <button class="link" on.click={desk.choose(row.id)}>{row.observer}</button>
        "track" => "{units.place(row.track)}"
        "length" => "{row.length_reading}"
        "time" => "{row.time_reading}"
        "edge_shift" => "{row.edge_shift.map(distance) else "–"}"
        "diameter_change" => "{row.diameter_change.map(change) else "–"}"
        else => "{@table.cell_text(row, field)}"
      }
    }
  </data_table.Table>
}

fn row_of(part: Part) -> Row {
  effect: Effect? = if part.role is :leaned_on(it) | :supporting(it) { it } else { none }
  Row {
    id: part.report.id,
    observer: part.report.seen.observer,
    track: part.report.seen.track,
    decision: status_of(part.report.decision),
    length: part.misfit?.excess.abs(),
    length_reading: part.misfit.map(it => wording.excess(it.excess)) else "–",
    time: part.misfit?.lateness.abs(),
    time_reading: part.misfit.map(it => wording.lateness(it.lateness)) else "–",
    role: describe(part.role),
    edge_shift: effect?.edge_shift,
    diameter_change: effect?.diameter_change,
  }
}

fn change(km: F64) -> Text {
  if km.abs() < 0.005 { return "the same" }
  "{distance(km.abs())} {if km > 0.0 { "more" } else { "less" }}"
}

fn describe(role: Role) -> Text {
  match role {
    :crossed(depth) => "Flagged: a miss {distance(depth)} inside"
    :essential => "No outline without it"
    :leaned_on(_) => "Leaned on"
    :supporting(_) => "Could be spared"
    :bounds(clearance) => "Nearest miss, {distance(clearance)} clear"
    :farther_out(clearance) => "A miss, {distance(clearance)} clear"
    :no_outline_yet => "Accepted, but there’s no outline"
    :waiting | :rejected => "Not counted"
  }
}
