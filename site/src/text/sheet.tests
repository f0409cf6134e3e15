import random
import ../rules/ball { blink, miss }
import ../rules/prairie { miss_at, over_prairie, site_at }

test "rows are read with commas or tabs between their cells" {
  text = "{heading}\nAnn,-14,Blink,02:00:30,02:00:25.2,02:00:34.8,0.02,\n,,,,,,,\nBo,60,miss\n"
  expect read(text.replace(",", each(",", "\t")))
    == [blink("Ann", -14, -4800, 4800), miss("Bo", 60)]
}

expect read("Saw, North_km, Observer\nmiss, 60, Bo") == [miss("Bo", 60)]

test "a mistake is reported with its line" {
  expect read(each("", heading, "Bo,60,miss\nCy,70,miss")) fails BadRow { line: 1, .. }
  bad = each("Cy,70,cloud", "Cy,far,miss", "Cy,1,blink", "Cy,70,miss,,,,,wind,rain", "\"Cy,70")
  expect read("{heading}\nBo,60,miss\n{bad}") fails BadRow { line: 3, .. }
}

test "a pasted cell can have quotes in it" {
  remarks = each(`An 8" telescope`, `"Good" seeing, mostly`)
  expect read("observer\tnorth_km\tsaw\tremarks\nBo\t60\tmiss\t{remarks}")
    == [Observation { ..miss("Bo", 60), remarks }]
}

// As a spreadsheet saves it, with a byte-order mark and quotes round its cells.
expect read("\u{feff}\"observer\",north_km,saw,remarks\r\nBo,60,miss,\"8\"\" f/4, windy\"\r\n")
  == [Observation { ..miss("Bo", 60), remarks: `8" f/4, windy` }]

const both_kinds = "observer,saw,north_km,predicted,latitude,longitude,height_m"

test "a sheet can have rows with sites and rows with tracks" {
  expect read("{both_kinds}\nEd,miss, ,,35 12 00 N,-101,900\nFlo,miss,90", over_prairie())
    == [miss_at("Ed", site_at(35.2, -101.0, 900)), miss("Flo", 90)]
}

test "a row with any part of a site can't have a track or a predicted time" {
  row = each("4,,35.2,-101,900", ",04:00:00,35.2,-101,900", "4,,,,900")
  expect read("{both_kinds}\nEd,miss,{row}", over_prairie()) fails BadRow {
    line: 2,
    advice: "A row with a site has to leave north_km and predicted empty.",
  }
}

test "a sheet with no north_km needs all three of a site's columns, and each row needs a site" {
  expect read("observer,saw,latitude,longitude\nEd,miss,35.2,-101", over_prairie()) fails BadRow {
    line: 1,
    advice: "The heading needs a column called height_m.",
  }

  expect read("observer,saw\nEd,miss", over_prairie()) fails BadRow {
    line: 1,
    advice: "The heading needs a column called north_km.",
  }

  expect read("{site_heading}\nEd,,,,miss", over_prairie()) fails BadRow { line: 2, .. }
}

fn takes_in(opening: Int, line: Int) -> BadRow {
  BadRow {
    line: opening,
    advice: "A quote opens here and takes in line {line}, which looks like a report. Remove or close the quote.",
  }
}

fn refusal_of(text: Str) -> BadRow? {
  _ = read(text) catch bad { return bad }
  none
}

test "a quote that takes in a report is named, however it ends, or if it never does" {
  mo = each(`Mo,45,miss,"`, `Mo,45,miss,8" scope`, `"Lee, Mo",45,"Miss","`, "Mo,45, BLINK")
  text = "observer,north_km,saw,remarks\n\nBo,60,miss,\"\nwindy\n{mo}\nCy,70,miss"
  spelled =
    text.replace(",", each(",", "\t", ";")).replace("\n", each("\n", "\r\n", "\r", "\r\r\n"))
  expect refusal_of("{each("", "\u{feff}")}{spelled}") == takes_in(3, 5)
}

test "the line that's named is the quote's own, even in a heading or after another long cell" {
  expect refusal_of("observer,north_km,saw,\"remarks\nBo,60,miss,\"\nCy,70,miss") == takes_in(1, 2)
  rows = "Bo,60,miss,\"An\n8\"\" scope\nof mine\",\"Thin\n\"\"cloud\"\"\nMo,45,miss,,\""
  expect refusal_of("observer,north_km,saw,telescope,remarks\n{rows}") == takes_in(4, 6)
}

test "a line with neither word in the saw column is taken as part of the remark" {
  remarks = "Windy\n{each("Mo,45,cloud", "miss,45", "Mo,45,near miss", "Mo,45,,blink")}"
  expect read("observer,north_km,saw,remarks\nBo,60,miss,\"{remarks}\"")
    == [Observation { ..miss("Bo", 60), remarks }]
}

// Cells as they're written in a sheet. The first six are whole, and the rest may run on or end one
// that did.
const notes: List<Text> = [
  "",
  "ok",
  `8" scope`,
  `"Good" seeing`,
  `"wind, rain"`,
  `"my 8"""`,
  `"`,
  `"Poor`,
  `my 8"`,
  `"""`,
]

// Each row is a report, with two of the first `kinds` of note. The columns are in any order.
fn drawn_sheet(edit rng: random.Rng, rows: Int, kinds: Int) -> Text {
  var order = List.filled_by(9, at => at)
  rng.shuffle(edit order)
  var table: List<List<Text>> = ["{heading},telescope".split(',').list().map(it => "{it}")]
  for at in 0..rows {
    observer = ["Site {at}", "\"Site {at}, UK\""][rng.below(2)]
    saw = ["miss", "blink", " Miss ", `"BLINK"`][rng.below(4)]
    (remark, telescope) = (notes[rng.below(kinds)], notes[rng.below(kinds)])
    table.push([observer, "{at}", saw, "2:0:0", "2:0:0", "2:0:1", "0.1", remark, telescope])
  }

  text = table.map(cells => order.map(at => cells[at]).join(",")).join("\n")
  separator = [",", "\t", ";"][rng.below(3)]
  text.replace(",", separator).replace("\n", ["\n", "\r\n", "\r"][rng.below(3)])
}

test "whatever quotes a sheet has, it's refused or else every row is a report" {
  var rng = random.new(1), taken = 0
  for _ in 0..10_000 {
    rows = 1 + rng.below(4)
    text = drawn_sheet(edit rng, rows, notes.size)
    found = read(text) catch _ { continue }
    expect (text, found.size) == (text, rows)
    taken += 1
  }

  expect taken >= 1000
}

test "a sheet whose quotes all close in their own cells is never refused" {
  var rng = random.new(1)
  for _ in 0..1000 { expect read(drawn_sheet(edit rng, 4, 6)).size == 4 }
}
