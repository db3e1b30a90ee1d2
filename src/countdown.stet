// The colors that the watched spot passes through on its way to a pop, and when it gets to each.
import ./audience { Seat }
import ./bubble { Bubble, Spot }
import ./grid { Grid }
import ./words

// From thickest to thinnest. Seen face on, each color runs from `thickest` nanometers down to
// `thinnest`.
pub table Warning | title: Str | thickest: F64 | thinnest: F64 {
  magenta         | "Magenta"  | 410           | 385
  yellow          | "Yellow"   | 340           | 320
  blue            | "Blue"     | 245           | 220
  gold            | "Gold"     | 165           | 145
  silver          | "Silver"   | 90            | 50
}

pub data Sighting { warning: Warning, age: Duration, spot: Spot, thicknesses: List<F64> }

// How long the bubble had left, or how old it was if it never popped.
pub fn Sighting.when(self, ended: Bubble) -> Text {
  if ended.has_popped() {
    "{words.seconds(ended.age - @age)} left"
  } else {
    "at {words.seconds(@age)}"
  }
}

// The spot looked thinner than magenta before it first had that color, or thicker afterward.
//
// These spec functions write out the owner's 385 and 410, and don't read them from Warning as the
// code does. That way a slip in the table breaks a proof, and doesn't change the claims too.
pub spec fn thickens(looks: [F64]) -> Bool {
  looks.find_where(look => 385 <= look <= 410) is some(moment)
    and (goes_below_magenta(looks[..moment]) or looks[moment..].any(look => look > 410))
}

spec fn reaches_magenta(looks: [F64]) -> Bool { looks.any(look => 385 <= look <= 410) }
spec fn goes_below_magenta(looks: [F64]) -> Bool { looks.any(look => look < 385) }

// All that a run has to remember of the spot's looks, to tell whether it thickens.
type Course =
  | above_magenta    // It has only looked thicker.
  | missed_magenta   // It has looked thinner, and never magenta.
  | reached_magenta  // It has looked magenta, and neither thinner before nor thicker since.
  | thickens         // It has thickened into magenta, or later past it.

spec fn course_of(looks: [F64]) -> Course {
  if reaches_magenta(looks) {
    if thickens(looks) { :thickens } else { :reached_magenta }
  } else {
    if goes_below_magenta(looks) { :missed_magenta } else { :above_magenta }
  }
}

fn Course.next(self, look: F64) -> Course {
  (thinnest, thickest) = (Warning.magenta.thinnest, Warning.magenta.thickest)
  is_magenta = thinnest <= look <= thickest
  match self {
    :above_magenta if look < thinnest => :missed_magenta
    :above_magenta if is_magenta => :reached_magenta
    :missed_magenta if is_magenta => :thickens
    :reached_magenta if look > thickest => :thickens
    else => self
  }
}

pub type Countdown {
  pub readonly seat: Seat?,
  pub readonly sightings: List<Sighting>,
  course: Course = :above_magenta,
  pub readonly looks: ProofOnly<List<F64>> = proof_only([]),  // How thick it looked at each step.
}
  // The colors come from thickest to thinnest, and none comes twice.
  claim every at in 1..@sightings.size {
    Int(@sightings[at - 1].warning) < Int(@sightings[at].warning)
  }
  // Each is named for how thick its spot really looked.
  claim every seen in @sightings {
    seen.warning.thinnest <= seen.spot.apparent_thickness() <= seen.warning.thickest
  }
  // With no seat, that's how thick it was.
  claim every seen in @sightings {
    if @seat is none {
      seen.warning.thinnest <= seen.spot.nanometers <= seen.warning.thickest
    }
  }
  // Each spot is in clear sight.
  claim every seen in @sightings { audience.zone_at(seen.spot.facing) == :clear }
  // If the seat has a chosen cell, each spot is that one.
  claim if @seat?.chosen_cell is some(cell) {
    every seen in @sightings { seen.spot.cell == cell }
  }
  // The course takes every look into account.
  claim @course == course_of(@looks)
  // Magenta is only named if the spot had it, and a spot that had it gives some color.
  claim if @sightings.first()?.warning == :magenta { reaches_magenta(@looks) }
  claim if reaches_magenta(@looks) { not @sightings.is_empty() }

pub fn Countdown.new(seat: Seat? = none) -> Countdown { Countdown { seat, sightings: [] } }

pub fn Countdown.has_magenta(self) -> Bool { @sightings.first()?.warning == :magenta }

pub fn Countdown.spot_thickens(self) -> Bool {
  claim result == thickens(@looks)

  @course == :thickens
}

// Call this at every step. It follows the spot's course, and keeps the first moment of each color.
pub fn Countdown.watch(edit self, grid: Grid, bubble: Bubble) {
  claim identical(@seat, old @seat)

  // Every look is recorded.
  spec now = audience.watched_spot(grid, bubble, old @seat).apparent_thickness()
  claim identical(@looks, old @looks + [now])

  // What was seen before is kept, and anything that's added is of this bubble as it is now.
  spec kept = old @sightings.size
  claim kept <= @sightings.size and identical(@sightings[..kept], (old @sightings)[..])
  claim every seen in @sightings[kept..] {
    seen.age == bubble.age
      and identical(seen.spot, audience.watched_spot(grid, bubble, @seat))
      and identical(seen.thicknesses, bubble.thicknesses())
  }

  spot = audience.watched_spot(grid, bubble, @seat)
  look = spot.apparent_thickness()
  @course = @course.next(look)
  @looks = proof_only(@looks + [look])

  warning = warning_for(look) else return
  if @sightings.last() is some(latest) and Int(latest.warning) >= Int(warning) { return }
  @sightings.push(Sighting { warning, age: bubble.age, spot, thicknesses: bubble.thicknesses() })
}

fn warning_for(nanometers: F64) -> Warning? {
  Warning.all.first_where(warning => warning.thinnest <= nanometers <= warning.thickest)
}
