// A puff of air, written on the command line as SECONDS,LATITUDE,LONGITUDE,HEADING,STRENGTH.
import ./sphere { Degrees, Place, Vector }

// How far from its middle a puff is felt, in radii of the bubble.
const reach = 0.2

// The push in the middle of a puff of strength 1, in radians a second.
const push_per_strength = 0.5

type Seconds = F64 where it >= 0
pub type Strength = F64 where 0 <= it <= 10

pub data Puff {
  time: Duration,
  place: Place,
  heading: Degrees,  // 0 blows upward, and 90 to the right.
  strength: Strength,
}

pub Puff is Shown {
  fn text(self) -> Text {
    "{@time.float_seconds()},{@place.latitude},{@place.longitude},{@heading},{@strength}"
  }
}

pub Puff is FromText {
  misfit = "must be five numbers, as in 5,30,0,90,4: seconds (0 or more), latitude (-90 to 90), "
    + "longitude and heading (-360 to 360), and strength (0 to 10)"

  fn read(text: Str) -> Puff? {
    [seconds, latitude, longitude, heading, strength] = text.split(',').list() else return none
    Puff {
      time: try Duration.from_float_seconds(try Seconds.of(try number(seconds))),
      place: try sphere.read_place(latitude, longitude),
      heading: try Degrees.of(try number(heading)),
      strength: try Strength.of(try number(strength)),
    }
  }
}

// The velocity that the puff gives the film at a point.
pub fn Puff.push_at(self, point: Vector) -> Vector {
  angle = @heading.to_radians()
  direction = @place.north() * angle.cos() + @place.east() * angle.sin()
  fading = (-(point - @place.point()).length_squared() / (2 * reach * reach)).exp()
  direction * (@strength * push_per_strength * fading)
}

fn number(text: Str) -> F64? { text.trim().to_float() }

test "a puff is read from five numbers" {
  place = Place { latitude: -30, longitude: 45 }
  expect Puff.read("2.5,-30,45,90,4") == Puff { time: 2500ms, place, heading: 90, strength: 4 }
}

test "a puff with a missing, extra or impossible number is refused" {
  expect Puff.read(each("", "1,0,0,0", "1,0,0,0,1,1", "x,0,0,0,1", "1,0,nan,0,1")) is none
  expect Puff.read(each("-1,0,0,0,1", "1,91,0,0,1", "1,0,0,361,1", "1,0,0,0,11")) is none
}
