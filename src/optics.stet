// The one color calculation: daylight reflected by the front and the back of a soap film.
import colors { Color }
import math { pi, tau }
import vectors { vec3 }

// An amount of red, green and blue light, in x, y and z. White is 1 of each.
type Light = vectors.Vec3<F64>

const refractive_index = 1.33

// The share of the light's amplitude that one surface reflects, seen face on.
const face_on_amplitude = (refractive_index - 1) / (refractive_index + 1)

// A film reflects 8% of the light at most, so pictures are exposed as a photographer would.
const exposure = 9.0

// A real rim is many times brighter than the middle. A hint of that leaves its colors readable.
const rim_glow = 0.45

// Beyond this path difference in nanometers, the fringes are too close for the eye to tell apart.
const longest_path = 8000

// The light that comes back, for each whole nanometer of path difference.
const light_by_path: List<Light> = tabulate_light()

// A patch of film as it's seen. `facing` is the cosine of the viewing angle: 1 in the middle of the
// bubble, and 0 at its rim.
pub data Patch { nanometers: F64, facing: F64 }

pub fn color(patch: Patch) -> Color {
  path = path_difference(patch).round().to_int_clamped(0, longest_path)
  light = light_by_path[path] * exposure * (1 + rim_glow * (1 - patch.facing).powi(2))
  colors.rgb(channel(light.x), channel(light.y), channel(light.z))
}

// How thick a patch looks: the thickness that has the same hue when it's seen face on.
pub fn apparent_thickness(patch: Patch) -> F64 {
  // Face on, a film looks as thick as it is.
  claim if patch.facing == 1 and not patch.nanometers.is_nan() { result == patch.nanometers }

  sine_squared = 1 - patch.facing * patch.facing
  patch.nanometers * (1 - sine_squared / (refractive_index * refractive_index)).sqrt()
}

// How much further the light from the back of the film has gone than that from the front.
fn path_difference(patch: Patch) -> F64 {
  sine_squared = 1 - patch.facing * patch.facing
  2 * patch.nanometers * (refractive_index * refractive_index - sine_squared).sqrt()
}

// Adds the two reflected waves. The front one is turned over as it reflects and the back one isn't,
// so in a very thin film they cancel, and it looks black.
fn reflectance(path: F64, wavelength: F64) -> F64 {
  front_phase = pi
  back_phase = tau * path / wavelength
  2 * face_on_amplitude * face_on_amplitude * (1 + (back_phase - front_phase).cos())
}

fn tabulate_light() -> List<Light> {
  wavelengths = List.filled_by(71, band => F64(380 + 5 * band))
  bands = wavelengths.map(wavelength => seen_as(wavelength) * daylight(wavelength))
  var white: Light = vec3(0.0, 0.0, 0.0)
  for band in bands { white += band }

  List.filled_by(longest_path + 1, path => {
    var total: Light = vec3(0.0, 0.0, 0.0)
    for at, band in bands { total += band * reflectance(F64(path), wavelengths[at]) }
    total / white
  })
}

// The relative power of a black body at 6,500 K, by Planck's law.
fn daylight(wavelength: F64) -> F64 {
  (560 / wavelength).powi(5) / ((14_388_000 / (wavelength * 6500)).exp() - 1)
}

// How the eye sees one wavelength: Wyman, Sloan and Shirley's fit to the CIE 1931 observer, turned
// into linear sRGB.
fn seen_as(wavelength: F64) -> Light {
  x = 1.056 * lobe(wavelength, 599.8, 37.9, 31.0)
    + 0.362 * lobe(wavelength, 442.0, 16.0, 26.7)
    - 0.065 * lobe(wavelength, 501.1, 20.4, 26.2)
  y = 0.821 * lobe(wavelength, 568.8, 46.9, 40.5) + 0.286 * lobe(wavelength, 530.9, 16.3, 31.1)
  z = 1.217 * lobe(wavelength, 437.0, 11.8, 36.0) + 0.681 * lobe(wavelength, 459.0, 26.0, 13.8)
  vec3(
    3.2406 * x - 1.5372 * y - 0.4986 * z,
    -0.9689 * x + 1.8758 * y + 0.0415 * z,
    0.0557 * x - 0.2040 * y + 1.0570 * z,
  )
}

fn lobe(wavelength: F64, peak: F64, width_below: F64, width_above: F64) -> F64 {
  distance = (wavelength - peak) / if wavelength < peak { width_below } else { width_above }
  (-distance * distance / 2).exp()
}

// Some film colors are purer than a screen can show, and are clipped to it.
fn channel(light: F64) -> u8 {
  u8((255 * colors.linear_to_srgb(light.clamp(0, 1))).round().to_int_clamped(0, 255))
}
