// Reads reports from a spreadsheet, whether it's saved as CSV or its cells are pasted.
import csv
import ../rules/report { Observation }
import ./entry { Entry, Saw }

pub const heading = "observer,north_km,saw,predicted,vanished,returned,error_s,remarks"

pub data BadRow { line: Int, advice: Text }

// Gives every row or none of them, so that a mended sheet can be added again without repeats.
pub fn read(text: Str) -> List<Observation> fails BadRow {
  found = read_rows(text) catch csv.ParseError(e) {
    fail BadRow { line: e.line, advice: "This isn't a table: {e.kind.message()}." }
  }

  if found.is_empty() {
    fail BadRow { line: 1, advice: "Put a heading here, and reports under it." }
  }

  found
}

fn read_rows(text: Str) -> List<Observation> {
  separator = csv.guess_separator(text)

  // Pasted cells may have quotes that aren't escaped, as in 8" telescope.
  strict = csv.repair(text, separator, csv.Leniency { quotes: :allow_stray })
  var reader = csv.reader(strict, separator), found = List<Observation>()
  if not reader.next() { return [] }
  names = reader.row.map(name => name.trim().lower_ascii())
  for name in ["observer", "north_km", "saw"] {
    if not names.has(name) {
      fail BadRow { line: reader.line, advice: "The heading needs a column called {name}." }
    }
  }

  while reader.next() {
    if reader.row.all(cell => cell.is_blank()) { continue }
    found.push(read_row(Row { names, cells: reader.row }, reader.line))
  }

  found
}

type Row { names: [Text], cells: [Text] }

// A miss has no times, so its row may stop short.
fn Row.cell(self, name: Str) -> Str {
  column = @names.find_where(it => it == name) else return ""
  if column < @cells.size { @cells[column] } else { "" }
}

fn read_row(row: Row, line: Int) -> Observation {
  if row.cells.size > row.names.size {
    fail BadRow {
      line,
      advice: "There are more cells than columns. Put quotes round any that has a comma.",
    }
  }

  saw = Saw.from_name(row.cell("saw").trim().lower_ascii())
    else fail BadRow { line, advice: "Say whether they saw a blink or a miss." }
  entry = Entry {
    observer: row.cell("observer"),
    track: row.cell("north_km"),
    saw,
    predicted: row.cell("predicted"),
    vanished: row.cell("vanished"),
    returned: row.cell("returned"),
    margin: row.cell("error_s"),
    remarks: row.cell("remarks"),
  }

  entry.read() catch mistake { fail BadRow { line, advice: mistake.advice } }
}
