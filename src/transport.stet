// Works out how much of something a flow carries across each border. A flow has a number for each
// border: the area of the unit sphere that crosses it in a second, from its `from` to its `to`.
import parallel
import ./grid { Mesh }

// With more than this share of a cell leaving at once, `carried` could invent thin spots.
const safe_share = 0.5

// The film slides at nearly full speed wherever the sine of its slope is more than this. So the top
// thins well ahead of the sides, and a small black cap forms above many bands, as on a real bubble.
const gentle_slope = 0.4

// The amount that crosses each border, as a value times an area.
pub fn carried(mesh: Mesh, flow: [F64], values: [F64], seconds: F64) -> List<F64> {
  parallel.filled_by(flow.size, at => {
    border = mesh.borders[at]
    value = if flow[at] > 0 {
      at_border(values[border.behind], values[border.from], values[border.to])
    } else {
      at_border(values[border.beyond], values[border.to], values[border.from])
    }

    value * flow[at] * seconds
  })
}

// The number of steps that it takes to follow the flow safely for so long.
pub fn steps_needed(mesh: Mesh, flow: [F64], seconds: F64) -> Int {
  var leaving = List.filled(mesh.areas.size, 0.0)
  for at, border in mesh.borders {
    leaving[if flow[at] > 0 { border.from } else { border.to }] += flow[at].abs()
  }

  var fastest = 0.0
  for cell, area in mesh.areas { fastest = max(fastest, leaving[cell] / area) }
  1 + ((fastest * seconds / safe_share).floor().to_int() else panic("the flow is finite"))
}

// Estimates the value on the border just downstream of `here`. Using `here` itself would blur the
// bands away. This is Koren's limiter, which keeps them sharp and never overshoots a neighbor.
fn at_border(upstream: F64, here: F64, downstream: F64) -> F64 {
  (before, after) = (here - upstream, downstream - here)
  if before * after <= 0 { return here }
  smooth = (before.abs() + 2 * after.abs()) / 6
  here + min(smooth, min(before.abs(), after.abs())).copysign(after)
}

// The flow of a film that slides down at one radian a second where it's upright.
pub fn downhill(mesh: Mesh) -> List<F64> {
  mesh.borders.map(border => {
    (from, to) = (mesh.centers[border.from].y, mesh.centers[border.to].y)
    height = (from + to) / 2
    easing = (1 - (1 - gentle_slope * gentle_slope) * height * height).sqrt()
    border.openness * (from - to) / easing
  })
}
