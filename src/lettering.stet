// Large capitals for the announcements, five pixels tall.

const height = 5

// Only the letters that the announcements use are here.
table glyph(letter: Char) -> [Str; 5] {
  'A'  => [".##.", "#..#", "####", "#..#", "#..#"]
  'B'  => ["###.", "#..#", "###.", "#..#", "###."]
  'C'  => [".###", "#...", "#...", "#...", ".###"]
  'D'  => ["###.", "#..#", "#..#", "#..#", "###."]
  'E'  => ["####", "#...", "###.", "#...", "####"]
  'F'  => ["####", "#...", "###.", "#...", "#..."]
  'H'  => ["#..#", "#..#", "####", "#..#", "#..#"]
  'I'  => ["###", ".#.", ".#.", ".#.", "###"]
  'K'  => ["#..#", "#.#.", "##..", "#.#.", "#..#"]
  'L'  => ["#...", "#...", "#...", "#...", "####"]
  'M'  => ["#...#", "##.##", "#.#.#", "#...#", "#...#"]
  'N'  => ["#..#", "##.#", "#.##", "#..#", "#..#"]
  'O'  => [".##.", "#..#", "#..#", "#..#", ".##."]
  'P'  => ["###.", "#..#", "###.", "#...", "#..."]
  'R'  => ["###.", "#..#", "###.", "#.#.", "#..#"]
  'S'  => [".###", "#...", ".##.", "...#", "###."]
  'T'  => ["###", ".#.", ".#.", ".#.", ".#."]
  'U'  => ["#..#", "#..#", "#..#", "#..#", ".##."]
  'W'  => ["#...#", "#...#", "#.#.#", "##.##", "#...#"]
  'Y'  => ["#...#", ".#.#.", "..#..", "..#..", "..#.."]
  '!'  => ["#", "#", "#", ".", "#"]
  else => ["..", "..", "..", "..", ".."]
}

// The text as rows of equal length, in which # is ink. It has a blank border one pixel wide.
pub fn rows(text: Str) -> List<Text> {
  lines = List.filled_by(height, row => {
    var line = "."
    for letter in text.chars { line.add("{glyph(letter)[row]}.") }
    line
  })

  border = ".".repeat(lines[0].size)
  [border] + lines + [border]
}

expect rows("I!") == [".......", ".###.#.", "..#..#.", "..#..#.", "..#....", ".###.#.", "......."]
