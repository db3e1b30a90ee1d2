// The color-to-thickness scale, which runs across the chart and under each frame.
import ./optics { Patch }
import ./picture { Picture }
import ./svg { Page }

pub const left = 100
pub const width = 1000

// Any thicker film is the same gray, but for a faint tint toward the bubble's rim.
const thickest = 3000
const ticks: List<Int> = [0, 10, 25, 50, 100, 150, 200, 300, 400, 500, 600, 800, 1000, 1500, 2000]

// Where a thickness is on the page. The square root stretches the thin end, where the colors that
// warn of a pop are.
pub fn x_of(nanometers: F64) -> Int {
  left + ((nanometers / thickest).sqrt() * width).round().to_int_clamped(0, width)
}

fn thickness_at(column: Int) -> F64 { thickest * (F64(column) / width).powi(2) }

// Draws one row of pixels for each viewing angle, and numbers below them.
pub fn draw(edit page: Page, top: Int, facings: [F64], breaking: Int) {
  page.picture(left, top, band(facings))
  bottom = top + facings.size
  for tick in ticks + [thickest] {
    x = x_of(F64(tick))
    page.line((x, bottom), (x, bottom + 6), :quiet)
    words = if tick == thickest { "{tick}+ nm" } else { "{tick}" }
    page.label(x, bottom + 22, words, size: 14, anchor: :middle)
  }

  limit = x_of(F64(breaking))
  page.line((limit, top), (limit, bottom + 8), :alarm, width: 2)
  page.label(limit, bottom + 42, "breaks below {breaking} nm", ink: :alarm, anchor: :middle)
}

fn band(facings: [F64]) -> Picture {
  var patches = List<Patch?>()
  for facing in facings {
    for column in 0..width {
      patches.push(Patch { nanometers: thickness_at(column), facing })
    }
  }

  picture.paint(width, facings.size, patches)
}

test "each number stands under the column that's painted for it" {
  for column in 0..width { expect x_of(thickness_at(column)) == left + column }
  expect band([1]).pixels[x_of(750) - left] == optics.color(Patch { nanometers: 750, facing: 1 })
}

test "a film that's off the scale is shown at its end" { expect x_of(10_000) == left + width }
