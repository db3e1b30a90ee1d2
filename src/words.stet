// How times, places and thicknesses are put to the audience.
import ./audience { Seat }
import ./recipe { Recipe }
import ./sphere { Place, Vector }

pub fn seconds(time: Duration) -> Text { "{time.float_seconds().to_fixed(2)} s" }

// Rounds down, so that a film that has broken never reads as thick enough.
pub fn thickness(nanometers: F64) -> Text { "{nanometers.floor()} nm" }

pub fn place(point: Vector) -> Text {
  found = sphere.place_of(point)
  match whole_degrees(found.latitude) {
    90 => "at the very top"
    -90 => "at the very bottom"
    latitude => "at latitude {latitude}°, longitude {whole_degrees(found.longitude)}°"
  }
}

pub fn seat(faced: Place) -> Text {
  "Your seat faces latitude {faced.latitude}°, longitude {faced.longitude}°."
}

pub fn hole_zone(seen_from: Seat, hole: Vector) -> Text {
  "The hole opens {seen_from.zone_of(hole).phrase}."
}

pub fn recipe(made_by: Recipe) -> Text {
  "A {made_by.diameter} cm bubble, {made_by.thickness} nm thick at first, "
    + "with syrupiness {made_by.syrupiness}, evaporating {made_by.evaporation} nm a second"
}

fn whole_degrees(degrees: F64) -> Int { degrees.round().to_int() else panic("an angle is finite") }

expect seconds(1500ms) == "1.50 s"
expect thickness(14.99) == "14 nm"
expect place(Place { latitude: 90, longitude: 40 }.point()) == "at the very top"
expect place(Place { latitude: 71.6, longitude: -0.2 }.point()) == "at latitude 72°, longitude 0°"
expect place(Place { latitude: -9, longitude: -70 }.point()) == "at latitude -9°, longitude -70°"
