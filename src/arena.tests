import colors { ColorSupport }
import extra/tui { Frame, Style }

// Each cell of the bare mound at this age of a first bout, row by row.
fn cells(age: Size, columns: Size, palette: ColorSupport) -> List<List<(Char, Style)>> {
  var picture = Picture.new(columns, 20), frame = Frame.new((columns, 20))
  picture.paint_all(mound)
  draw_edge(edit picture, Ring { age })
  picture.show(edit frame, 0, palette)
  frame.runs()
    .map(row => row.flat_map(run => run.text.char_list().map(glyph => (glyph, run.style))))
}

test "the ground looks the same at both ends, down to a ring of nothing" {
  rows = cells(each(0, 751, 900, 1100, 1200, 1205), each(40, 80, 81), :ansi256)
  for row in rows[12..] { expect row == row.reversed() }
}

test "lost ground looks like neither the ring nor the mound, with any palette" {
  palette = each(ColorSupport.ansi256, :ansi16, :no_color)

  // The straw is at 1,025 mm, which is 14 columns from the middle.
  line = cells(1000, 80, palette)[15]
  (ring, lost, mound) = (line[30..34], line[16..20], line[1..5])
  expect lost != ring and lost != mound
  expect cells(750, 80, palette)[15][16..20] == ring
}
