// Three invented nights to try the page on.
//
// Halloran's lines were cut from an ellipse of 148 by 102 km, tilted by 28°, with bumps added. Then
// Brandt's clock was set 2 s ahead, Petrie was given a cloud, and Dwyer the wrong star. Vesper's
// lines are all on one side, and the ellipse that they give runs over a sound miss. Meseta's
// reports give sites, and were cut from a bumpy ellipse of 64 by 40 km at a position angle of 115°.
import ../rules/occultation { Occultation }
import ../text/forecast { ForecastEntry, PointEntry }
import ../text/sheet

const halloran_sheet: Str = embed "halloran.csv"
const vesper_sheet: Str = embed "vesper.csv"
const meseta_sheet: Str = embed "meseta.csv"

const meseta_forecast = ForecastEntry {
  date: "2027-10-14",
  right_ascension: "03 52 18.4",
  declination: "+14 37 25",
  first: PointEntry { latitude: "41.2", longitude: "1.5", time: "01:47:10" },
  second: PointEntry { latitude: "40.1", longitude: "-4.2", time: "01:47:50" },
}

pub fn halloran() -> Occultation {
  example(Occultation("Halloran (an invented example)", 12_400), halloran_sheet)
}

pub fn vesper() -> Occultation {
  example(Occultation("Vesper (an invented example)", 7800), vesper_sheet)
}

pub fn meseta() -> Occultation {
  prediction = meseta_forecast.read() catch _ { panic("an example has a bad prediction") }
  example(Occultation.predicted("Meseta (an invented example)", prediction), meseta_sheet)
}

fn example(take night: Occultation, rows: Str) -> Occultation {
  reports = sheet.read(rows, night.prediction) catch _ { panic("an example has a bad row") }
  for seen in reports { night.add(seen) }
  night
}
