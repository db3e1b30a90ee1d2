// A page of SVG, in the style that all the pictures share. Positions are in pixels.
import markup
import ./picture { Picture }

// The bytes that it takes to know a page. The backdrop is within them, and any picture has more.
pub const opening_size = 200

pub table Ink | code: Str {
  white       | "#ffffff"
  bright      | "#f2f4f8"
  quiet       | "#9aa5b8"
  outline     | "#56627a"
  alarm       | "#ff5d52"
  backdrop    | "#131926"
}

pub type Anchor = start | middle | end

pub type Page { width: Int, height: Int, body: Text = "" }

pub fn Page.new(width: Int, height: Int) -> Page { Page { width, height } }

pub fn Page.label(
  edit self,
  x: Int,
  y: Int,
  words: Str,
  size: Int = 15,
  ink: Ink = :quiet,
  anchor: Anchor = :start,
) {
  escaped: Html = "{words}"
  @body.add("<text x='{x}' y='{y}' font-size='{size}' fill='{ink.code}' ")
  @body.add("text-anchor='{anchor.name}'>{escaped.xml()}</text>\n")
}

pub fn Page.line(edit self, from: (Int, Int), to: (Int, Int), ink: Ink, width: Int = 1) {
  @body.add("<line x1='{from.0}' y1='{from.1}' x2='{to.0}' y2='{to.1}' ")
  @body.add("stroke='{ink.code}' stroke-width='{width}'/>\n")
}

pub fn Page.ring(edit self, x: Int, y: Int, radius: Int, ink: Ink, width: Int = 2) {
  @body.add("<circle cx='{x}' cy='{y}' r='{radius}' fill='none' ")
  @body.add("stroke='{ink.code}' stroke-width='{width}'/>\n")
}

// It has a dark edge, so that it shows on a pale film too.
pub fn Page.polygon(edit self, corners: [(Int, Int)], ink: Ink) {
  points = corners.map(((x, y)) => "{x},{y}").join(" ")
  @body.add("<polygon points='{points}' fill='{ink.code}' ")
  @body.add("stroke='{Ink.backdrop.code}' stroke-width='1'/>\n")
}

pub fn Page.picture(edit self, left: Int, top: Int, picture: Picture) {
  @body.add("<image x='{left}' y='{top}' width='{picture.width}' height='{picture.height}' ")
  @body.add("href='{picture.data_url()}'/>\n")
}

pub fn Page.source(self) -> Text {
  """
    <svg xmlns='http://www.w3.org/2000/svg' viewBox='0 0 {@width} {@height}' font-family='sans-serif'>
    <rect width='{@width}' height='{@height}' fill='{Ink.backdrop.code}'/>
    {@body}</svg>

    """
}

// Whether a file's first bytes are those of a page in this style, which its backdrop gives away.
pub fn is_our_opening(opening: [u8]) -> Bool {
  opening.starts_with("<svg ") and opening.contains("fill='{Ink.backdrop.code}'/>")
}

test "a label's words can't become markup" {
  var page = Page(10, 10)
  page.label(0, 0, "a < b")
  expect page.source().contains(">a &lt; b</text>")
}
