// Finds the lines of a sheet that a quoted cell takes in. A stray quote, such as a ditto mark,
// opens a cell that runs on to the next quote, however many rows away that is.
import csv

// Pasted cells may have quotes that aren't escaped, as in 8" telescope.
pub const leniency = csv.Leniency { quotes: :allow_stray }

// `line` begins inside the quote that opens on `opening_line`. `cells` are what it has if it's read
// by itself.
pub data QuotedLine { line: Int, opening_line: Int, cells: List<Text> }

pub fn quoted_lines(text: Str, separator: csv.Separator) -> List<QuotedLine> {
  // These are the line endings that the reader takes.
  lines = text.replace("\r\r\n", "\n").replace("\r\n", "\n").replace("\r", "\n")
  var scanner = csv.Repairer(separator, leniency, lines.size), repaired = List<u8>()
  var found = List<QuotedLine>(), opening_line = 1
  for at, line in lines.lines() {
    is_quoted = scanner.is_in_quotes()
    if is_quoted {
      found.push(QuotedLine { line: at + 1, opening_line, cells: cells_of(line, separator) })
    }

    // If this line ends a quoted cell, any quote that's open after it is a new one.
    if not is_quoted or closing_quote(line) is not none { opening_line = at + 1 }
    scanner.add("{line}\n", edit repaired)
  }

  found
}

// Unlike the reader, this refuses nothing, and takes a quote that doesn't enclose a cell as text.
fn cells_of(line: Str, separator: csv.Separator) -> List<Text> {
  var cells = List<Text>(), rest: Str? = line
  while rest is some(text) {
    (cell, after) = cut_quoted(text, separator) else text.cut(separator)
    cells.push(cell)
    rest = after
  }

  cells
}

// What's between the quotes of the cell that `text` starts with, and any cells after it.
fn cut_quoted(text: Str, separator: csv.Separator) -> (Str, Str?)? {
  inside = try text.strip_prefix(`"`)

  // A cell of nothing but quotes is a ditto mark, even if an inch mark follows in another.
  if inside.cut(separator).0.bytes.all(it => it == '"') { return none }
  end = try closing_quote(inside)
  (extra, after) = inside[end + 1..].cut(separator)
  if extra.is_empty() { (inside[..end], after) } else { none }
}

// Where the first quote is that isn't doubled.
fn closing_quote(text: Str) -> Int? {
  var at = 0
  while at < text.size {
    if text.bytes[at..].starts_with(`""`) {
      at += 2
    } else if text[at] == '"' {
      return at
    } else {
      at += 1
    }
  }

  none
}

expect cells_of(`"Lee, ""Mo""",45,"miss",,"`, ',') == [`Lee, ""Mo""`, "45", "miss", "", `"`]
expect cells_of(`",Mo,45,miss,8"`, ',') == [`"`, "Mo", "45", "miss", `8"`]
expect cells_of(`""",Mo,45,miss,8"`, ',') == [`"""`, "Mo", "45", "miss", `8"`]
