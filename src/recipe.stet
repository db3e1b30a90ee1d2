// What the performer chooses. The largest bubble with the thickest film still has few enough units
// of liquid to count in an Int.
import ./puff { Puff }

pub type Centimeters = F64 where 1 <= it <= 500, "must be from 1 to 500 centimeters"
pub type Nanometers = Int where 1 <= it <= 10_000, "must be from 1 to 10,000 nanometers"
pub type Syrupiness = F64 where 0.01 <= it <= 1000, "must be from 0.01 to 1,000"
pub type Evaporation = F64 where 0 <= it <= 10_000, "must be from 0 to 10,000 nanometers a second"

// Faster stirring needs shorter steps. Thousands of puffs at once would shrink them to nothing.
pub type Puffs = List<Puff> where it.size <= 100, "can be given at most 100 times"

pub data Recipe {
  diameter: Centimeters,
  thickness: Nanometers,
  syrupiness: Syrupiness,
  evaporation: Evaporation,
  breaking: Nanometers,
  puffs: Puffs = [],
}
