fn face_on(nanometers: F64) -> (Int, Int, Int) {
  seen = color(Patch { nanometers, facing: 1 })
  (Int(seen.red()), Int(seen.green()), Int(seen.blue()))
}

test "the two reflections cancel at a half wave of film, and add up at a quarter wave" {
  quarter_wave = Patch { nanometers: 532 / 1.33 / 4, facing: 1 }
  half_wave = Patch { nanometers: 532 / 1.33 / 2, facing: 1 }
  expect reflectance(path_difference(quarter_wave), 532).is_near(0.080, 0.001)
  expect reflectance(path_difference(half_wave), 532).is_near(0, 1e-12)
}

// Airy's formula also counts the light that bounces inside the film again and again.
test "two reflections come close to Airy's exact formula" (nanometers: u16, above_violet: u8) {
  wavelength = 400 + F64(above_violet)
  wave = 0.0835 * (tau * 1.33 * F64(nanometers) / wavelength).sin().powi(2)
  path = path_difference(Patch { nanometers: F64(nanometers), facing: 1 })
  expect reflectance(path, wavelength).is_near(wave / (1 + wave), 0.004)
}

test "a slanted view shortens the path, by Snell's law" {
  angle = F64(each(0, 30, 60, 90)).to_radians()
  inside = (angle.sin() / 1.33).asin()
  path = path_difference(Patch { nanometers: 500, facing: angle.cos() })
  expect path.is_near(2 * 1.33 * 500 * inside.cos(), 1e-6)
}

test "a slanted film has the path of a face-on one that's as thick as it looks" (nanometers: u16) {
  slanted = Patch { nanometers: F64(nanometers), facing: each(1.0, 0.8, 0.342, 0.0) }
  alike = Patch { nanometers: apparent_thickness(slanted), facing: 1 }
  expect path_difference(alike).is_near(path_difference(slanted), 1e-6)
}

test "the colors come in Newton's order: black, silver, gold, purple, blue" {
  expect face_on(0) == (0, 0, 0)
  expect face_on(95) is (r, g, b) and r > 200 and g > 200 and b > 200
  expect face_on(160) is (r, g, b) and r > g > b + 80
  expect face_on(205) is (r, g, b) and b > r > g
  expect face_on(250) is (r, g, b) and b > g > r + 80
}

test "a thick film is plain gray" {
  (r, g, b) = face_on(each(2800.0, 3000.0, 1e6))
  expect [r, g, b].all(level => (level - 162).abs() <= 1)
}
