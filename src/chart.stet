// The color-to-thickness chart.
import ./recipe { Nanometers }
import ./scale
import ./svg { Page }

const band_top = 150
const band_height = 200

pub fn draw(breaking: Nanometers) -> Text {
  var page = Page(1200, 420)
  page.label(scale.left, 58, "How thick is the film?", size: 32, ink: :bright)
  page.label(
    scale.left,
    88,
    "A draining film moves from right to left. Toward the bubble's rim, the same color means a "
      + "thicker film.",
    size: 17,
  )

  draw_band(edit page, breaking)
  page.source()
}

// The top row is the middle of the bubble, and the bottom row is its rim.
fn draw_band(edit page: Page, breaking: Nanometers) {
  facings = List.filled_by(band_height, row => (1 - (F64(row) / (band_height - 1)).powi(2)).sqrt())
  scale.draw(edit page, band_top, facings, breaking)
  page.label(scale.left - 10, band_top + 12, "middle", anchor: :end)
  page.label(scale.left - 10, band_top + band_height / 2 + 5, "halfway", anchor: :end)
  page.label(scale.left - 10, band_top + band_height - 2, "rim", anchor: :end)
}
