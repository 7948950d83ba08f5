// A picture made of shapes, drawn at whatever size the terminal has, with two pixels to a cell.
//
// Shapes are placed in metres from the middle of the ring, with y upward.
import colors { ColorSupport }
import vectors { Vec2, vec2 }
import extra/tui { Color, Frame, Style }

pub type Point = Vec2<F64>

// Each ink has a color for a terminal with 256 and one for a terminal with 16. With no colors at
// all, only the inks that are lit are drawn.
pub table Ink  | numbered: u8 | basic: Color  | is_lit: Bool {
  hall         | 237          | :black        | false
  crowd_coat   | 238          | :black        | false
  crowd_cloak  | 239          | :black        | false
  crowd_face   | 240          | :black        | false
  curtain      | 54           | :magenta      | false
  crest        | 183          | :white        | false
  clay         | 137          | :yellow       | false
  clay_wall    | 94           | :black        | false
  sand         | 180          | :yellow       | false
  lost_ground  | 235          | :black        | false
  lost_speck   | 94           | :yellow       | true
  straw        | 229          | :green        | true
  straw_tie    | 100          | :green        | true
  chalk        | 231          | :white        | false
  shadow       | 137          | :yellow       | false
  pale_skin    | 223          | :numbered(15) | true
  warm_skin    | 216          | :white        | true
  tan_skin     | 173          | :numbered(8)  | true
  dark_skin    | 131          | :numbered(8)  | true
  outline      | 52           | :black        | false
  hair         | 16           | :numbered(8)  | true
  eye          | 16           | :black        | false
  red          | 196          | :red          | false
  blue         | 33           | :blue         | false
  plate        | 16           | :black        | false
  red_letters  | 203          | :numbered(9)  | true
  blue_letters | 75           | :numbered(12) | true
  spark        | 226          | :numbered(11) | true
  grasp        | 120          | :numbered(10) | true
}

// The part of the world that's always in view. A terminal of another shape shows more.
const scene_width = 6.0
const scene_bottom = -0.7
const scene_height = 2.9

pub type Picture {
  width: Size,
  height: Size,
  pixels_per_metre: F64,
  // The middle of the ring, in pixels from the top left.
  origin: Point,
  pixels: List<Ink>,
}

pub fn Picture.new(columns: Size, rows: Size) -> Picture {
  width = F64(columns)
  height = F64(rows * 2)
  pixels_per_metre = max(min(width / scene_width, height / scene_height), 1.0)
  spare = height - scene_height * pixels_per_metre
  Picture {
    width: columns,
    height: rows * 2,
    pixels_per_metre,
    origin: vec2(width / 2.0, (height - spare * 0.35 + scene_bottom * pixels_per_metre).round()),
    pixels: List.filled(columns * rows * 2, Ink.hall),
  }
}

// The width of a pixel, in metres.
pub fn Picture.pixel(self) -> F64 { 1.0 / @pixels_per_metre }

fn Picture.point_at(self, column: Int, row: Int) -> Point {
  vec2(F64(column) + 0.5 - @origin.x, @origin.y - F64(row) - 0.5).scale(@pixel())
}

// Asks `ink_at` about every pixel, and paints those that it has an ink for.
pub fn Picture.paint_all(edit self, ink_at: fn(Point) -> Ink?) {
  @paint(vec2(0.0, 0.0), vec2(F64(@width), F64(@height)), ink_at)
}

// The same, for the pixels within `reach` of `centre`.
pub fn Picture.paint(edit self, centre: Point, reach: Point, ink_at: fn(Point) -> Ink?) {
  middle = @origin + vec2(centre.x, -centre.y).scale(@pixels_per_metre)
  first = middle - reach.scale(@pixels_per_metre)
  last = middle + reach.scale(@pixels_per_metre)
  for row in first.y.to_int_clamped(0, @height)..last.y.ceil().to_int_clamped(0, @height) {
    for column in first.x.to_int_clamped(0, @width)..last.x.ceil().to_int_clamped(0, @width) {
      if ink_at(@point_at(column, row)) is some(ink) { @pixels[row * @width + column] = ink }
    }
  }
}

// A thick line with round ends. However thin it is, it leaves a mark.
pub fn Picture.stroke(edit self, from: Point, to: Point, radius: F64, ink: Ink) {
  shown = max(radius, @pixel() * 0.6)
  along = to - from
  reach = along.map(F64.abs).scale(0.5) + vec2(shown, shown)
  @paint((from + to).scale(0.5), reach, point => {
    share = ((point - from).dot(along) / max(along.length_squared(), 1e-9)).clamp(0.0, 1.0)
    if (point - from - along.scale(share)).length_squared() <= shown * shown { ink } else { none }
  })
}

pub fn Picture.disc(edit self, centre: Point, radius: F64, ink: Ink) {
  @stroke(centre, centre, radius, ink)
}

pub fn Picture.oval(edit self, centre: Point, radii: Point, ink: Ink) {
  @paint(centre, radii, point => if is_in_oval(point - centre, radii) { ink } else { none })
}

// An oval that has shrunk to no width has nothing in it.
pub fn is_in_oval(point: Point, radii: Point) -> Bool {
  radii.x > 0.0 and vec2(point.x / radii.x, point.y / radii.y).length_squared() <= 1.0
}

// Paints rows of large letters across the bottom, on a dark plate. They have to fit at this zoom.
pub fn Picture.paint_letters(edit self, rows: [Text], zoom: Int, ink: Ink) {
  left = (@width - rows[0].size * zoom) / 2
  top = @height - rows.size * zoom
  for row in 0..rows.size * zoom {
    for column in 0..rows[0].size * zoom {
      is_ink = rows[row / zoom][column / zoom] == '#'
      @pixels[(top + row) * @width + left + column] = if is_ink { ink } else { :plate }
    }
  }
}

// Moves the view to the right by this many metres, for whatever is painted next.
pub fn Picture.pan(edit self, distance: F64) { @origin.x -= (distance * @pixels_per_metre).round() }

// Puts the picture on a frame, starting at the row `top`.
pub fn Picture.show(self, edit frame: Frame, top: Int, palette: ColorSupport) {
  for row in 0..@height / 2 {
    for column in 0..@width {
      at = row * 2 * @width + column
      (glyph, style) = cell(@pixels[at], @pixels[at + @width], palette)
      frame.put(column, top + row, glyph, style)
    }
  }
}

fn cell(upper: Ink, lower: Ink, palette: ColorSupport) -> (Str, Style) {
  if palette is :plain | :no_color { return (silhouette(upper.is_lit, lower.is_lit), Style {}) }

  background = lower.color(palette)
  if upper == lower { return (" ", Style { background }) }
  ("▀", Style { color: upper.color(palette), background })
}

table silhouette(upper: Bool, lower: Bool) -> Str {
  true  | true  => "█"
  true  | false => "▀"
  false | true  => "▄"
  false | false => " "
}

pub fn Ink.color(self, palette: ColorSupport) -> Color {
  if palette is :ansi16 { @basic } else { :numbered(@numbered) }
}

// The style for text that stands in for large letters of this ink.
pub fn Ink.on_plate(self, palette: ColorSupport) -> Style { cell(self, :plate, palette).1 }

test "a disc in the middle is round, and one off the edge is cut off" {
  var picture = Picture.new(12, 3), frame = Frame.new((12, 3))
  picture.disc(vec2(0.0, 1.0), 1.0, :straw)
  picture.disc(vec2(40.0, -9.0), 1.0, :straw)
  picture.show(edit frame, 0, :no_color)
  expect frame.text().lines().map(line => "{line.trim()}") == ["▄▄", "████", "▀▀"]
}
