// A night's details, and how they're typed in its form.
import unicode
import ../rules/chord { Speed }
import ../rules/occultation { Occultation }
import ../rules/prediction { Prediction }
import ./forecast { ForecastEntry }
import ./mistake { Mistake }
import ./units

// A night's speed is either typed, or worked out from a prediction.
pub type Motion = typed(Speed) | predicted(Prediction)

// What the night's form can change.
pub data Details { name: Text, motion: Motion }

// `has_prediction` says which is read, the speed or the forecast.
pub data DetailsEntry {
  name: Text = "",
  has_prediction: Bool = false,
  speed: Text = "",
  forecast: ForecastEntry = ForecastEntry {},
}

const no_name = Mistake { advice: "Name the asteroid." }
const bad_speed = Mistake { advice: "Give the speed in km/s, from 0.001 to 100." }

// Fails with the first mistake.
pub fn DetailsEntry.read(self) -> Details fails Mistake {
  name = unicode.trim(@name)
  if name.is_empty() { fail no_name }
  if @has_prediction {
    return Details { name, motion: :predicted(@forecast.read_prediction()) }
  }

  meters_a_second = units.read_thousandths(@speed) else fail bad_speed
  Details { name, motion: :typed(Speed.of(meters_a_second) else fail bad_speed) }
}

// It has the speed even if a prediction gives that, since the speed stays when one is removed.
pub fn DetailsEntry.of(night: Occultation) -> DetailsEntry {
  DetailsEntry {
    name: night.name,
    has_prediction: night.prediction is not none,
    speed: units.thousandths(night.speed),
    forecast: night.prediction.map(it => ForecastEntry.of(it)) else ForecastEntry {},
  }
}
