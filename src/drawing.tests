// Reads a saved page back, so that tests can look at what the audience sees.
import codec
import colors { Color }
import vectors { vec2 }
import ./optics { Patch }
import ./sphere { Place, Vector }
import ./svg { Ink }

pub type Point = vectors.Vec2<F64>

// `rows` is PNG's layout: each row has a filter byte, and then four bytes for each pixel.
pub data Image { left: Int, top: Int, width: Int, height: Int, rows: List<u8> }
pub data Label { x: Int, y: Int, size: Int, words: Text, area: Area }
pub data Upright { x: Int, stroke: Text }
pub data Arrow { corners: List<Point> }  // The first corner is its tip.
pub data Area { left: Int, top: Int, right: Int, bottom: Int }

pub data Drawing {
  width: Int,
  height: Int,
  areas: List<Area> = [],  // One for each thing that's drawn on the backdrop.
  images: List<Image> = [],
  labels: List<Label> = [],
  uprights: List<Upright> = [],
  hole_rings: List<(Int, Int)> = [],
  arrows: List<Arrow> = [],
}

pub fn Drawing.new(source: Str) -> Drawing {
  [width, height] = between(source, "viewBox='0 0 ", '\'').words().filter_map(word => word.to_int())
    else panic("the page has no size")
  var drawing = Drawing { width, height }
  for tag in source.lines() {
    area = area_of(tag) else continue
    drawing.areas.push(area)
    if tag.starts_with("<image") {
      drawing.images.push(image_in(tag))
    } else if tag.starts_with("<text") {
      (size, words) = (number(tag, "font-size"), between(tag, ">", '<'))
      drawing.labels.push(Label { x: number(tag, "x"), y: number(tag, "y"), size, words, area })
    } else if tag.starts_with("<line") and number(tag, "x1") == number(tag, "x2") {
      drawing.uprights.push(Upright { x: number(tag, "x1"), stroke: attribute(tag, "stroke") })
    } else if tag.starts_with("<polygon") {
      expect attribute(tag, "fill") == "#ffffff"
      drawing.arrows.push(Arrow { corners: corners_of(tag).map(((x, y)) => vec2(F64(x), F64(y))) })
    } else if tag.starts_with("<circle") {
      middle = (number(tag, "cx"), number(tag, "cy"))
      drawing.hole_rings.retain(ring => ring != middle)  // One that's drawn over doesn't count.
      if attribute(tag, "stroke") == Ink.alarm.code { drawing.hole_rings.push(middle) }
    }
  }

  for image in drawing.images {
    expect 0 <= image.left <= width - image.width and 0 <= image.top <= height - image.height
  }

  drawing
}

pub fn Drawing.label(self, words: Str) -> read Label {
  @labels.first_where(label => label.words == words) else panic("no label says {words}")
}

// The label has to be whole on the page, and touch nothing but itself.
pub fn Drawing.expect_clear(self, label: Label) {
  area = label.area
  expect 0 < area.left and area.right < @width and 0 < area.top and area.bottom < @height
  expect @areas.filter(other => other.touches(area)) == [area]
}

// The lines that are centered under a picture.
pub fn Drawing.caption_of(self, picture: Image) -> List<Text> {
  (x, y) = picture.middle()
  @labels.filter(label => label.x == x and label.y > y).map(label => label.words)
}

// The thicknesses that are printed under the scale, and where each stands.
pub fn Drawing.numbers(self) -> List<(Int, Int)> {
  @labels.filter_map(label => label.words.trim_suffix("+ nm").to_int().map(n => (n, label.x)))
}

// Where the upright lines of one ink stand.
pub fn Drawing.lines_in(self, ink: Ink) -> List<Int> {
  @uprights.filter(line => line.stroke == ink.code).map(line => line.x)
}

// Positions are on the page. It's none where the image is clear, and outside it.
pub fn Image.color_at(self, x: Int, y: Int) -> Color? {
  if not (0 <= x - @left < @width and 0 <= y - @top < @height) { return none }
  at = (y - @top) * (1 + 4 * @width) + 1 + 4 * (x - @left)
  if @rows[at + 3] == 0 { return none }
  colors.rgb(@rows[at], @rows[at + 1], @rows[at + 2])
}

pub fn Image.middle(self) -> (Int, Int) { (@left + @width / 2, @top + @height / 2) }

// Whether a pixel has exactly the color of some thickness within 1% of the patch's. A column of
// the scale is about that wide.
pub fn Image.shows(self, x: Int, y: Int, patch: Patch) -> Bool {
  seen = @color_at(x, y)
  for step in -100..=100 {
    nanometers = patch.nanometers * (1 + F64(step) / 10_000)
    if seen == optics.color(Patch { ..patch, nanometers }) { return true }
  }

  false
}

// Where a point of the bubble belongs on the page, if this is an upright view from `eye`. It's the
// mapmakers' formula for an orthographic projection.
pub fn Image.position_of(self, point: Vector, eye: Place) -> Point {
  place = sphere.place_of(point)
  (up, tilt) = (place.latitude.to_radians(), eye.latitude.to_radians())
  around = (place.longitude - eye.longitude).to_radians()
  above = tilt.cos() * up.sin() - tilt.sin() * up.cos() * around.cos()
  (x, y) = @middle()
  vec2(F64(x), F64(y)) + vec2(up.cos() * around.sin(), -above) * F64(@width / 2)
}

// Whether its tip is a little short of the target, and its shaft is in line with it.
pub fn Arrow.points_at(self, target: Point) -> Bool {
  tip = @corners[0]
  [a, b, ..] = @corners.sorted_by(corner => -(corner - tip).length()) else return false
  heading = (tip - (a + b) * 0.5).normalize() else return false
  3 < (target - tip).dot(heading) < 11 and (target - tip).cross(heading).abs() < 1.5
}

// Whether a point is inside it, or within 2 pixels of its edge.
pub fn Arrow.covers(self, point: Point) -> Bool {
  var turned = 0.0
  for at, corner in @corners {
    (from, to) = (corner - point, @corners[(at + 1) % @corners.size] - point)
    nearest = from.mix(to, (from.dot(from - to) / (to - from).length_squared()).clamp(0, 1))
    if nearest.length() < 2 { return true }
    turned += from.cross(to).atan2(from.dot(to))
  }

  turned.abs() > 1  // Its edge makes a whole turn around a point inside, and none around any other.
}

fn Area.touches(self, other: Area) -> Bool {
  @left <= other.right and other.left <= @right and @top <= other.bottom and other.top <= @bottom
}

// A box around all that a tag draws. It's none for the page itself and its backdrop.
fn area_of(tag: Str) -> Area? {
  match tag.cut(' ').0 {
    "<svg" | "<rect" | "</svg>" => none
    "<text" => area_of_words(tag)
    "<image" => {
      (left, top) = (number(tag, "x"), number(tag, "y"))
      Area { left, top, right: left + number(tag, "width"), bottom: top + number(tag, "height") }
    }
    "<line" => {
      from = (number(tag, "x1"), number(tag, "y1"))
      to = (number(tag, "x2"), number(tag, "y2"))
      area_around(from, to, number(tag, "stroke-width"))
    }
    "<circle" => {
      middle = (number(tag, "cx"), number(tag, "cy"))
      area_around(middle, middle, number(tag, "r") + number(tag, "stroke-width"))
    }
    "<polygon" => {
      corners = corners_of(tag)
      (xs, ys) =
        (corners.map(corner => corner.0).sorted(), corners.map(corner => corner.1).sorted())
      area_around((xs[0], ys[0]), (xs[xs.size - 1], ys[ys.size - 1]), number(tag, "stroke-width"))
    }
    else => panic("a tag is of an unknown kind")
  }
}

// The viewer chooses the font. DejaVu Sans is a wide one, and this is roomier than its sentences.
fn area_of_words(tag: Str) -> Area {
  (x, y, size) = (number(tag, "x"), number(tag, "y"), number(tag, "font-size"))
  width = between(tag, ">", '<').char_count() * size * 6 / 10
  left = match attribute(tag, "text-anchor") {
    "start" => x
    "middle" => x - width / 2
    "end" => x - width
    else => panic("a label has an unknown anchor")
  }

  Area { left, top: y - size, right: left + width, bottom: y + size / 3 }
}

fn area_around(a: (Int, Int), b: (Int, Int), margin: Int) -> Area {
  (left, top) = (min(a.0, b.0) - margin, min(a.1, b.1) - margin)
  Area { left, top, right: max(a.0, b.0) + margin, bottom: max(a.1, b.1) + margin }
}

// test/pictures.py checks the PNG's own structure, with Python's zlib.
fn image_in(tag: Str) -> Image {
  file = codec.from_base64(between(tag, "base64,", '\'')) else panic("it isn't base64")
  var at = (file.find_bytes("IDAT") else panic("it has no pixels")) + 6, rows = List<u8>()
  loop {
    size = Int(file.le16(at + 1) else panic("a block is cut short"))
    rows.extend(file[at + 5..at + 5 + size])
    if file[at] == 1 { break }
    at += 5 + size
  }

  (width, height) = (number(tag, "width"), number(tag, "height"))
  Image { left: number(tag, "x"), top: number(tag, "y"), width, height, rows }
}

fn corners_of(tag: Str) -> List<(Int, Int)> {
  attribute(tag, "points").words().map(pair => {
    [x, y] = pair.split(',').filter_map(word => word.to_int()) else panic("a corner isn't a pair")
    (x, y)
  })
}

fn number(tag: Str, name: Str) -> Int {
  attribute(tag, name).to_int() else panic("{name} isn't a number")
}

fn attribute(tag: Str, name: Str) -> Text { between(tag, " {name}='", '\'') }

fn between(tag: Str, opening: Str, closing: u8) -> Text {
  (_, some(rest)) = tag.cut_text(opening) else panic("a tag lacks {opening}")
  rest.cut(closing).0
}
