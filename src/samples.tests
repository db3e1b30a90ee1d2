import ./recipe { Recipe }

pub const ordinary = Recipe {
  diameter: 10,
  thickness: 800,
  syrupiness: 1,
  evaporation: 6,
  breaking: 15,
}
