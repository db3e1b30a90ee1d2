// The colors that the thinnest spot passes through on its way to a pop, and when it gets to each.
import ./bubble { Bubble, Spot }

// From thickest to thinnest. Seen face on, each color runs from `thickest` nanometers down to
// `thinnest`.
pub table Warning | title: Str | thickest: F64 | thinnest: F64 {
  magenta         | "Magenta"  | 410           | 385
  yellow          | "Yellow"   | 340           | 320
  blue            | "Blue"     | 245           | 220
  gold            | "Gold"     | 165           | 145
  silver          | "Silver"   | 90            | 50
}

pub data Sighting { warning: Warning, age: Duration, spot: Spot, thicknesses: List<F64> }

pub type Countdown { pub readonly sightings: List<Sighting> }

pub fn Countdown.new() -> Countdown { Countdown { sightings: [] } }

// Call this at every step. It keeps the first moment of each color.
pub fn Countdown.watch(edit self, bubble: Bubble) {
  spot = bubble.thinnest()
  warning = warning_for(spot.nanometers) else return
  if @sightings.last() is some(latest) and Int(latest.warning) >= Int(warning) { return }
  @sightings.push(Sighting { warning, age: bubble.age, spot, thicknesses: bubble.thicknesses() })
}

fn warning_for(nanometers: F64) -> Warning? {
  Warning.all.first_where(warning => warning.thinnest <= nanometers <= warning.thickest)
}
