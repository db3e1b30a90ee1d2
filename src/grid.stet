// The spherical grid: an icosahedron whose triangles are split in four, again and again. Each
// corner is the center of a cell. The cells are nearly equal in size, so the top of the bubble,
// where it usually pops, is no different from anywhere else.
import math { tau }
import vectors { vec3 }
import ./sphere { Vector, unit }

// How many times the triangles are split. Each split costs about eight times the work.
pub type Detail = Int where 0 <= it <= 7

// Three neighboring cells, counterclockwise as seen from outside.
pub type Triangle = [u32; 3]

// The border between two neighboring cells, and the cells around it, as seen from outside:
//
//                  left
//     behind   from  |  to   beyond
//                  right
pub data Border {
  from: u32,
  to: u32,
  left: u32,
  right: u32,
  behind: u32,
  beyond: u32,
  openness: F64,  // The border's length, divided by the distance between the two centers.
}

pub type Mesh {
  pub readonly centers: List<Vector>,
  pub readonly areas: List<F64>,
  pub readonly triangles: List<Triangle>,
  pub readonly borders: List<Border>,
}

// Every mesh from the icosahedron to the finest. Each keeps the cells of the one before it, and
// adds one for each of that one's borders, in order. Triangle t is split into 4t to 4t + 3.
pub type Grid { pub readonly meshes: List<Mesh> } where meshes.size > 0

// A point between three cells, and the share of each in the value there.
pub data Blend { cells: Triangle, shares: [F64; 3] }

pub fn Grid.new(detail: Detail) -> Grid {
  var meshes: List<Mesh> = [icosahedron()]
  for level in 0..detail { meshes.push(meshes[level].split()) }
  Grid { meshes }
}

pub fn Grid.finest(self) -> read Mesh { @meshes[@meshes.size - 1] }

pub fn Grid.locate(self, point: Vector) -> Blend {
  var found = @meshes[0].triangle_around(point, 0, 20)
  for mesh in @meshes[1..] { found = mesh.triangle_around(point, 4 * found, 4) }
  cells = @finest().triangles[found]
  [a, b, c] = @finest().weights(cells, point)
  Blend { cells, shares: [a / (a + b + c), b / (a + b + c), c / (a + b + c)] }
}

pub fn Blend.mix(self, values: [F64]) -> F64 {
  var mixed = 0.0
  for corner, cell in @cells { mixed += @shares[corner] * values[cell] }
  mixed
}

// Cell 0 is the top and cell 1 the bottom. The other ten zigzag around the equator.
fn icosahedron() -> Mesh {
  var centers: List<Vector> = [vec3(0.0, 1.0, 0.0), vec3(0.0, -1.0, 0.0)]
  var triangles = List<Triangle>()
  for turn in 0..10 {
    angle = tau * F64(turn) / 10
    is_upper = turn % 2 == 0
    centers.push(unit(vec3(angle.sin(), if is_upper { 0.5 } else { -0.5 }, angle.cos())))
    (a, b, c) = (u32(2 + turn), u32(2 + (turn + 1) % 10), u32(2 + (turn + 2) % 10))
    triangles.push(if is_upper { [a, b, c] } else { [a, c, b] })
    triangles.push(if is_upper { [0, a, c] } else { [1, c, a] })
  }

  Mesh(centers, triangles)
}

fn Mesh.new(take centers: List<Vector>, take triangles: List<Triangle>) -> Mesh {
  borders = borders_of(centers, triangles)
  var areas = List.filled(centers.size, 0.0)
  for border in borders {
    // A cell is made of one wedge for each border, with its tip at the center.
    wedge = border.openness * (centers[border.to] - centers[border.from]).length_squared() / 4
    areas[border.from] += wedge
    areas[border.to] += wedge
  }

  Mesh { centers, areas, triangles, borders }
}

fn borders_of(centers: [Vector], triangles: [Triangle]) -> List<Border> {
  var left_of = Map<(u32, u32), u32>()
  for [a, b, c] in triangles {
    left_of[(a, b)] = c
    left_of[(b, c)] = a
    left_of[(c, a)] = b
  }

  var borders = List<Border>()
  for (from, to), left in left_of {
    if from > to { continue }
    right = cell_for(left_of, to, from)
    behind = cell_for(left_of, from, cell_for(left_of, from, left))
    beyond = cell_for(left_of, to, cell_for(left_of, to, right))
    cotangents = cotangent(centers[left], centers[from], centers[to])
      + cotangent(centers[right], centers[from], centers[to])
    borders.push(Border { from, to, left, right, behind, beyond, openness: cotangents / 2 })
  }

  borders
}

fn cell_for(by_side: Map<(u32, u32), u32>, from: u32, to: u32) -> u32 {
  by_side.get((from, to)) else panic("a closed mesh has each side in both directions")
}

fn cotangent(corner: Vector, a: Vector, b: Vector) -> F64 {
  (a - corner).dot(b - corner) / (a - corner).cross(b - corner).length()
}

fn Mesh.split(self) -> Mesh {
  var centers = @centers, middles = Map<(u32, u32), u32>()
  for border in @borders {
    middles[(border.from, border.to)] = u32(centers.size)
    middles[(border.to, border.from)] = u32(centers.size)
    centers.push(unit(@centers[border.from] + @centers[border.to]))
  }

  var triangles = List<Triangle>()
  for [a, b, c] in @triangles {
    (ab, bc, ca) = (cell_for(middles, a, b), cell_for(middles, b, c), cell_for(middles, c, a))
    triangles.extend([[a, ab, ca], [b, bc, ab], [c, ca, bc], [ab, bc, ca]])
  }

  Mesh(centers, triangles)
}

// These are all positive if the point is inside the triangle.
fn Mesh.weights(self, cells: Triangle, point: Vector) -> [F64; 3] {
  (a, b, c) = (@centers[cells[0]], @centers[cells[1]], @centers[cells[2]])
  [point.dot(b.cross(c)), point.dot(c.cross(a)), point.dot(a.cross(b))]
}

// Takes the triangle that the point is deepest in, so that rounding can't lose a point on a side.
fn Mesh.triangle_around(self, point: Vector, first: Int, count: Int) -> Int {
  deepest = @triangles[first..first + count].find_max_by(cells => {
    [a, b, c] = @weights(cells, point)
    min(a, min(b, c))
  })

  first + (deepest else panic("there are triangles to choose from"))
}
