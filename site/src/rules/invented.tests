// Invents nights of every size and speed, with off-center shadows, bad reports and mixed decisions.
import random
import ./occultation { Occultation }
import ./report { Decision, Observation, Sighting, Timing, day }

fn between(edit rng: random.Rng, low: F64, high: F64) -> F64 { low + (high - low) * rng.float() }

fn whole(number: F64) -> Int { number.round().to_int_clamped() }

// No two of its reports are on one track. Some of its blinks span midnight.
pub fn invented_night(seed: Int) -> Occultation {
  var rng = random.new(seed)
  var night = Occultation("Night {seed}", 2000 + rng.below(30_000))
  ms_per_km = 1e6 / F64(night.speed)
  height = between(edit rng, 5.0, 150.0)
  width = height * between(edit rng, 0.5, 2.0)
  lean = between(edit rng, -1.0, 1.0)
  (x, y) = (between(edit rng, -100.0, 100.0), height * between(edit rng, -1.0, 1.0))

  var lanes = List.filled_by(13, at => F64(at - 6) * 0.2)
  rng.shuffle(edit lanes)
  for at, lane in lanes[..3 + rng.below(11)] {
    // This is in half heights from the center, so the outermost lanes should be misses.
    north = lane + between(edit rng, -0.07, 0.07)
    var half = width * max(0.0, 1.0 - north * north).sqrt() * between(edit rng, 0.96, 1.04)
    var middle = x + lean * north * height + width * between(edit rng, -0.03, 0.03)
    match rng.below(14) {
      0 => half = 0.0
      1 => half = width * between(edit rng, 0.02, 1.5)
      2 | 3 => middle += width * between(edit rng, -0.6, 0.6)
      else => {}
    }

    predicted = (day - 5000 + rng.below(10_000)) % day
    sighting: Sighting = if half == 0.0 {
      :miss
    } else {
      :blink(Timing {
        predicted,
        vanished: (predicted + whole((middle - half) * ms_per_km)).floor_mod(day),
        duration: 1 + whole(2.0 * half * ms_per_km),
        margin: 1 + whole(width * ms_per_km * 0.15 * rng.float().powi(4)),
      })
    }

    track = whole((y + north * height) * 1000.0)
    id = night.add(Observation { observer: "Site {at}", track, sighting }) else panic("it's new")
    decision: Decision = match rng.below(10) {
      0 => :rejected
      1 if half > 0.0 => :offset
      2 if half > 0.0 => :accepted(whole(width * ms_per_km * between(edit rng, -0.1, 0.1)))
      3..=5 => :accepted(0)
      else => :waiting
    }

    night.decide(id, decision)
  }

  night
}
