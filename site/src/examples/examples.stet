// Two invented nights to try the page on.
//
// Halloran's lines were cut from an ellipse of 148 by 102 km, tilted by 28°, with bumps added. Then
// Brandt's clock was set 2 s ahead, Petrie was given a cloud, and Dwyer the wrong star. Vesper's
// lines are all on one side, and the ellipse that they give runs over a sound miss.
import ../rules/chord { Speed }
import ../rules/occultation { Occultation }
import ../text/sheet

const halloran_sheet: Str = embed "halloran.csv"
const vesper_sheet: Str = embed "vesper.csv"

pub fn halloran() -> Occultation {
  example("Halloran (an invented example)", 12_400, halloran_sheet)
}

pub fn vesper() -> Occultation { example("Vesper (an invented example)", 7800, vesper_sheet) }

fn example(name: Str, speed: Speed, rows: Str) -> Occultation {
  var night = Occultation(name, speed)
  reports = sheet.read(rows) catch _ { panic("an example has a bad row") }
  for seen in reports { night.add(seen) }
  night
}
