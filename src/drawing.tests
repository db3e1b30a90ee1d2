// Reads a saved page back, so that tests can look at what the audience sees.
import codec
import colors { Color }
import ./optics { Patch }
import ./svg { Ink }

// `rows` is PNG's layout: each row has a filter byte, and then four bytes for each pixel.
pub data Image { left: Int, top: Int, width: Int, height: Int, rows: List<u8> }
pub data Label { x: Int, y: Int, words: Text }
pub data Upright { x: Int, stroke: Text }

pub data Drawing {
  images: List<Image> = [],
  labels: List<Label> = [],
  uprights: List<Upright> = [],
  hole_rings: List<(Int, Int)> = [],
}

pub fn Drawing.new(source: Str) -> Drawing {
  var drawing = Drawing {}
  for tag in source.lines() {
    if tag.starts_with("<image") {
      drawing.images.push(image_in(tag))
    } else if tag.starts_with("<text") {
      words = between(tag, ">", '<')
      drawing.labels.push(Label { x: number(tag, "x"), y: number(tag, "y"), words })
    } else if tag.starts_with("<line") and number(tag, "x1") == number(tag, "x2") {
      drawing.uprights.push(Upright { x: number(tag, "x1"), stroke: attribute(tag, "stroke") })
    } else if tag.starts_with("<circle") {
      middle = (number(tag, "cx"), number(tag, "cy"))
      drawing.hole_rings.retain(ring => ring != middle)  // One that's drawn over doesn't count.
      if attribute(tag, "stroke") == Ink.alarm.code { drawing.hole_rings.push(middle) }
    }
  }

  [width, height] = between(source, "viewBox='0 0 ", '\'').words().filter_map(word => word.to_int())
    else panic("the page has no size")
  for image in drawing.images {
    expect 0 <= image.left <= width - image.width and 0 <= image.top <= height - image.height
  }

  drawing
}

pub fn Drawing.label(self, words: Str) -> read Label {
  @labels.first_where(label => label.words == words) else panic("no label says {words}")
}

// The thicknesses that are printed under the scale, and where each stands.
pub fn Drawing.numbers(self) -> List<(Int, Int)> {
  @labels.filter_map(label => label.words.trim_suffix("+ nm").to_int().map(n => (n, label.x)))
}

// Where the upright lines of one ink stand.
pub fn Drawing.lines_in(self, ink: Ink) -> List<Int> {
  @uprights.filter(line => line.stroke == ink.code).map(line => line.x)
}

// Positions are on the page. It's none where the image is clear, and outside it.
pub fn Image.color_at(self, x: Int, y: Int) -> Color? {
  if not (0 <= x - @left < @width and 0 <= y - @top < @height) { return none }
  at = (y - @top) * (1 + 4 * @width) + 1 + 4 * (x - @left)
  if @rows[at + 3] == 0 { return none }
  colors.rgb(@rows[at], @rows[at + 1], @rows[at + 2])
}

pub fn Image.middle(self) -> (Int, Int) { (@left + @width / 2, @top + @height / 2) }

// Whether a pixel has exactly the color of some thickness within 1% of the patch's. A column of
// the scale is about that wide.
pub fn Image.shows(self, x: Int, y: Int, patch: Patch) -> Bool {
  seen = @color_at(x, y)
  for step in -100..=100 {
    nanometers = patch.nanometers * (1 + F64(step) / 10_000)
    if seen == optics.color(Patch { ..patch, nanometers }) { return true }
  }

  false
}

// test/pictures.py checks the PNG's own structure, with Python's zlib.
fn image_in(tag: Str) -> Image {
  file = codec.from_base64(between(tag, "base64,", '\'')) else panic("it isn't base64")
  var at = (file.find_bytes("IDAT") else panic("it has no pixels")) + 6, rows = List<u8>()
  loop {
    size = Int(file.le16(at + 1) else panic("a block is cut short"))
    rows.extend(file[at + 5..at + 5 + size])
    if file[at] == 1 { break }
    at += 5 + size
  }

  (width, height) = (number(tag, "width"), number(tag, "height"))
  Image { left: number(tag, "x"), top: number(tag, "y"), width, height, rows }
}

fn number(tag: Str, name: Str) -> Int {
  attribute(tag, name).to_int() else panic("{name} isn't a number")
}

fn attribute(tag: Str, name: Str) -> Text { between(tag, " {name}='", '\'') }

fn between(tag: Str, opening: Str, closing: u8) -> Text {
  (_, some(rest)) = tag.cut_text(opening) else panic("a tag lacks {opening}")
  rest.cut(closing).0
}
