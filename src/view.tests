import ./drawing { Drawing, Image }

const front = Place { latitude: 0, longitude: 0 }

test "the top is drawn up, east is drawn right, and the back is hidden" {
  view = View(Grid(0), front, 10)
  expect view.offset_of(Place { latitude: 90, longitude: 0 }.point()) == (0, -10)
  expect view.offset_of(Place { latitude: 0, longitude: 30 }.point()) == (5, 0)
  expect view.offset_of(Place { latitude: 0, longitude: 120 }.point()) is none
}

test "a point on the rim is shown, and one just behind it isn't" {
  view = View(Grid(0), front, 10)
  side = each(-1, 1)
  expect view.offset_of(Place { latitude: 0, longitude: F64(side) * 90 }.point()) == (side * 10, 0)
  expect view.offset_of(Place { latitude: 0, longitude: F64(side) * 90.01 }.point()) is none
}

test "a cell is ringed just where it's painted" {
  grid = Grid(1)
  eye = Place { latitude: each(25.0, 90.0), longitude: each(0.0, 130.0) }
  view = View(grid, eye, 40, roll: eye.longitude)
  for cell, center in grid.finest().centers {
    if center.dot(eye.point()) < 0.4 { continue }
    var thicknesses = List.filled(42, 100.0)
    thicknesses[cell] = 0
    (across, down) = view.offset_of(center) else panic("it's on this side")
    pixel = view.paint(thicknesses).pixels[(40 + down) * 80 + 40 + across]
    expect pixel is some(color) and color.green() < 40
  }
}

test "an arrow points at its spot, stays on the bubble, and covers neither the spot nor the hole" {
  (grid, radius) = (Grid(2), each(75, 290))
  eye = each(front, Place { latitude: 90, longitude: 0 }, Place { latitude: 20, longitude: -270 })
  view = View(grid, eye, radius)
  image = Image { left: 0, top: 0, width: 2 * radius, height: 2 * radius, rows: [] }
  middle = image.position_of(eye.point(), eye)
  for spot in grid.finest().centers {
    if spot.dot(eye.point()) < 0.342 { continue }
    var holes: List<Vector?> = [none, spot]
    for away in grid.meshes[0].centers {
      for distance in [0.05, 0.15, 0.3] { holes.push(sphere.unit(spot + away * distance)) }
    }

    for hole in holes {
      var page = Page(image.width, image.height)
      view.point_at(edit page, radius, radius, spot, hole)
      [drawn] = Drawing(page.source()).arrows else panic("there's one arrow")
      target = image.position_of(spot, eye)
      expect drawn.points_at(target) and not drawn.covers(target)
      expect drawn.corners.all(corner => (corner - middle).length() < F64(radius - 1))
      if hole is some(point) { expect not drawn.covers(image.position_of(point, eye)) }
    }
  }
}
