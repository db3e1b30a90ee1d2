// Points and directions on a sphere of radius 1. The y axis points up, and z to the front.
import vectors { vec3 }

pub type Vector = vectors.Vec3<F64>

pub type Latitude = F64 where -90 <= it <= 90
pub type Degrees = F64 where -360 <= it <= 360

// A place in degrees. Latitude 90 is the top. Longitude 0 is the bubble's front, and 90 is to the
// right of that. Places don't turn with the seat, which may face any of them.
pub data Place { latitude: Latitude, longitude: Degrees }

pub Place is Shown {
  fn text(self) -> Text { "{@latitude},{@longitude}" }
}

pub Place is FromText {
  misfit = "must be two numbers, as in -20,0: latitude (-90 to 90) and longitude (-360 to 360)"

  fn read(text: Str) -> Place? {
    [latitude, longitude] = text.split(',').list() else return none
    read_place(latitude, longitude)
  }
}

pub fn read_place(latitude: Str, longitude: Str) -> Place? {
  Place {
    latitude: try Latitude.of(try latitude.trim().to_float()),
    longitude: try Degrees.of(try longitude.trim().to_float()),
  }
}

pub fn unit(direction: Vector) -> Vector {
  direction.normalize() else panic("a direction has a length")
}

pub fn place_of(point: Vector) -> Place {
  Place {
    latitude: point.y.atan2(point.x.hypot(point.z)).to_degrees(),
    longitude: point.x.atan2(point.z).to_degrees(),
  }
}

pub fn Place.point(self) -> Vector {
  up = @latitude.to_radians()
  around = @longitude.to_radians()
  vec3(up.cos() * around.sin(), up.sin(), up.cos() * around.cos())
}

pub fn Place.opposite(self) -> Place {
  longitude = if @longitude > 0 { @longitude - 180 } else { @longitude + 180 }
  Place { latitude: -@latitude, longitude }
}

// The direction in which longitude grows.
pub fn Place.east(self) -> Vector {
  around = @longitude.to_radians()
  vec3(around.cos(), 0.0, -around.sin())
}

// The direction in which latitude grows.
pub fn Place.north(self) -> Vector { @point().cross(@east()) }

test "seen from the front, east is to the right and north is up" {
  front = Place { latitude: 0, longitude: 0 }
  expect front.point() == vec3(0.0, 0.0, 1.0)
  expect front.east() == vec3(1.0, 0.0, 0.0)
  expect front.north() == vec3(0.0, 1.0, 0.0)
}

test "a place is found again from its point" {
  place = Place { latitude: each(-89.0, 0.0, 35.0), longitude: each(-170.0, 0.0, 90.0) }
  found = place_of(place.point())
  expect found.latitude.is_near(place.latitude, 1e-9)
  expect found.longitude.is_near(place.longitude, 1e-9)
}

test "every place has an opposite, even at the ends of the ranges" {
  place = Place { latitude: each(-90.0, 0.0, 35.0), longitude: 90 * F64(each(-4..=4)) }
  expect (place.point() + place.opposite().point()).length() < 1e-12
}
