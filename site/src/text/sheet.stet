// Reads reports from a spreadsheet, whether it's saved as CSV or its cells are pasted.
import csv
import ../rules/prediction { Prediction }
import ../rules/report { Observation }
import ./entry { Entry, Saw }
import ./quotes

pub const heading = "observer,north_km,saw,predicted,vanished,returned,error_s,remarks"

pub const site_heading =
  "observer,latitude,longitude,height_m,saw,vanished,returned,error_s,remarks"

const site_columns: List<Text> = ["latitude", "longitude", "height_m"]

pub data BadRow { line: Int, advice: Text }

// Gives every row or none of them, so that a mended sheet can be added again whole.
pub fn read(text: Str, prediction: Prediction? = none) -> List<Observation> fails BadRow {
  found = read_rows(text, prediction) catch csv.ParseError(e) {
    fail BadRow { line: e.line, advice: "This isn't a table: {e.kind.message()}." }
  }

  if found.is_empty() {
    fail BadRow { line: 1, advice: "Put a heading here, and reports under it." }
  }

  found
}

fn read_rows(text: Str, prediction: Prediction?) -> List<Observation> {
  separator = csv.guess_separator(text)
  strict = csv.repair(text, separator, quotes.leniency)
  var reader = csv.reader(strict, separator), found = List<Observation>()
  if not reader.next() { return [] }
  names = reader.row.map(name => name.trim().lower_ascii())
  is_all_sites = not names.has("north_km") and site_columns.any(it => names.has(it))
  needed: List<Text> = if is_all_sites { site_columns } else { ["north_km"] }
  for name in ["observer"] + needed + ["saw"] {
    if not names.has(name) {
      fail BadRow { line: reader.line, advice: "The heading needs a column called {name}." }
    }
  }

  for quoted in quotes.quoted_lines(text, separator) {
    if Row { names, cells: quoted.cells }.saw() is none { continue }
    fail BadRow {
      line: quoted.opening_line,
      advice: "A quote opens here and takes in line {quoted.line}, which looks like a report. Remove or close the quote.",
    }
  }

  while reader.next() {
    if reader.row.all(cell => cell.is_blank()) { continue }
    found.push(read_row(Row { names, cells: reader.row }, reader.line, prediction))
  }

  found
}

type Row { names: [Text], cells: [Text] }

// A miss has no times, so its row may stop short.
fn Row.cell(self, name: Str) -> Str {
  column = @names.find_where(it => it == name) else return ""
  if column < @cells.size { @cells[column] } else { "" }
}

fn Row.saw(self) -> Saw? { Saw.from_name(@cell("saw").trim().lower_ascii()) }

fn Row.has_any_of(self, names: [Text]) -> Bool { names.any(it => not @cell(it).is_blank()) }

fn read_row(row: Row, line: Int, prediction: Prediction?) -> Observation {
  if row.cells.size > row.names.size {
    fail BadRow {
      line,
      advice: "There are more cells than columns. Put quotes round any that has a comma.",
    }
  }

  saw = row.saw() else fail BadRow { line, advice: "Say whether they saw a blink or a miss." }
  has_site = row.has_any_of(site_columns) or not row.names.has("north_km")
  if has_site and row.has_any_of(["north_km", "predicted"]) {
    fail BadRow { line, advice: "A row with a site has to leave north_km and predicted empty." }
  }

  entry = Entry {
    observer: row.cell("observer"),
    given: if has_site { :site } else { :track },
    track: row.cell("north_km"),
    latitude: row.cell("latitude"),
    longitude: row.cell("longitude"),
    height: row.cell("height_m"),
    saw,
    predicted: row.cell("predicted"),
    vanished: row.cell("vanished"),
    returned: row.cell("returned"),
    margin: row.cell("error_s"),
    remarks: row.cell("remarks"),
  }

  entry.read(prediction) catch mistake { fail BadRow { line, advice: mistake.advice } }
}
