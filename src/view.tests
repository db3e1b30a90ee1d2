const front = Place { latitude: 0, longitude: 0 }

test "the top is drawn up, east is drawn right, and the back is hidden" {
  view = View(Grid(0), front, 10)
  expect view.offset_of(Place { latitude: 90, longitude: 0 }.point()) == (0, -10)
  expect view.offset_of(Place { latitude: 0, longitude: 30 }.point()) == (5, 0)
  expect view.offset_of(Place { latitude: 0, longitude: 120 }.point()) is none
}

test "a point on the rim is shown, and one just behind it isn't" {
  view = View(Grid(0), front, 10)
  side = each(-1, 1)
  expect view.offset_of(Place { latitude: 0, longitude: F64(side) * 90 }.point()) == (side * 10, 0)
  expect view.offset_of(Place { latitude: 0, longitude: F64(side) * 90.01 }.point()) is none
}

test "a cell is ringed just where it's painted" {
  grid = Grid(1)
  eye = Place { latitude: each(25.0, 90.0), longitude: each(0.0, 130.0) }
  view = View(grid, eye, 40, roll: eye.longitude)
  for cell, center in grid.finest().centers {
    if center.dot(eye.point()) < 0.4 { continue }
    var thicknesses = List.filled(42, 100.0)
    thicknesses[cell] = 0
    (across, down) = view.offset_of(center) else panic("it's on this side")
    pixel = view.paint(thicknesses).pixels[(40 + down) * 80 + 40 + across]
    expect pixel is some(color) and color.green() < 40
  }
}
