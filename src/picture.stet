// Pictures of film. `paint` is the only way to make one, and it takes thicknesses and not colors,
// so the chart and the bubble can't be colored differently.
import codec
import colors { Color }
import ./optics { Patch }
import ./png

pub type Picture {
  pub readonly width: Int,
  pub readonly height: Int,
  pub readonly pixels: List<Color?>,  // Row by row, with none where there's no film.
}

pub fn paint(width: Int, height: Int, patches: [Patch?]) -> Picture {
  require patches.size == width * height

  // Every pixel of film has the color that the one calculation gives it.
  claim result.pixels.size == patches.size
  claim every at, patch in patches {
    if patch is some(film) { result.pixels[at] == optics.color(film) }
  }

  // Nothing else is painted, and the rows keep their length.
  claim every at, patch in patches {
    if patch is none { result.pixels[at] is none }
  }

  claim result.width == width and result.height == height

  Picture { width, height, pixels: patches.map(patch => patch.map(optics.color)) }
}

pub fn Picture.data_url(self) -> Text {
  var rgba = List<u8>()
  for pixel in @pixels {
    rgba.extend(if pixel is some(c) { [c.red(), c.green(), c.blue(), 255] } else { [0, 0, 0, 0] })
  }

  "data:image/png;base64,{codec.base64(png.encode(@width, @height, rgba))}"
}

test "black film is opaque, and the space around it is clear" {
  url = paint(2, 1, [Patch { nanometers: 0, facing: 1 }, none]).data_url()
  file = codec.from_base64(url.trim_prefix("data:image/png;base64,")) else panic("not base64")
  expect file.contains([0, 0, 0, 255, 0, 0, 0, 0])
}
