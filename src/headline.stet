// Fits the headline to the picture: in large letters across its bottom, or else as plain text.
import ./commentary
import ./game { Game }
import ./lettering
import ./picture { Ink }
import ./side { Side }

// The letters grow by a step for each this many pixels of the picture's height. Their plate is 7
// pixels tall, so in a large window it stays near a seventh of the picture.
const height_per_zoom = 48

// The plate covers no more than a quarter of the picture's height, or it would hide the wrestlers.
const height_per_plate = 4

pub type Headline =
  // Rows of pixels from `lettering`, each to be drawn `zoom` times as wide and as tall.
  | large(letters: List<Text>, zoom: Int, ink: Ink)
  | plain(text: Text, ink: Ink)

// The headline that's up, if any, for a picture of this many cells.
pub fn fitted(state: Game, columns: Size, rows: Size) -> Headline? {
  (text, winner) = try commentary.headline(state)
  (letters, height) = (lettering.rows(text), rows * 2)
  zoom = min(max(height / height_per_zoom, 1), columns / letters[0].size)
  fits = zoom > 0 and letters.size * zoom * height_per_plate <= height
  if fits { :large(letters, zoom, ink_for(winner)) } else { :plain(text, ink_for(winner)) }
}

table ink_for(winner: Side?) -> Ink {
  some(:red)  => :red_letters
  some(:blue) => :blue_letters
  none        => :spark
}
