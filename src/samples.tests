import ./audience { Seat }
import ./recipe { Recipe }
import ./sphere { Place }

pub const ordinary = Recipe {
  diameter: 10,
  thickness: 800,
  syrupiness: 1,
  evaporation: 6,
  breaking: 15,
}

pub fn seat_at(latitude: F64, longitude: F64) -> Seat {
  Seat { place: Place { latitude, longitude } }
}

// The owner's words for the three lines that a chart may have about repeating colors.
pub const go_by_order = "Colors repeat, so go by their order."

pub const start_at_magenta = "Colors repeat, so go by their order. Start at the bright magenta that comes straight after a deep blue."

pub const can_mislead =
  "Colors repeat, and this spot thickens at times, so its countdown can mislead."

// The owner's words for the pictures' other lines.
pub const watch_the_arrow = "Watch the spot at the arrow. Each picture is from your seat."

pub const about_the_scale =
  "This scale is for the middle of each view. Toward the rim, the same color means a thicker film."

pub const about_the_arrows_scale =
  "This scale is for the spot at the arrow. Nearer the middle, the same color means a thinner film."

// No number takes more characters, since a smaller one is written with an exponent.
pub const wordiest_seat = seat_at(-0.0000012345678901234567, -0.0000012345678901234567)

pub const about_the_wordiest_seat =
  "Your seat faces latitude -0.0000012345678901234567°, longitude -0.0000012345678901234567°."
