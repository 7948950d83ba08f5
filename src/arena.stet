// The hall, the crowd and the ring, seen from the side and a little above.
import vectors { vec2 }
import ./picture { Ink, Picture, Point, is_in_oval }
import ./ring { Ring }

// How deep the ring looks from here, from its middle to the near straw. It closes from the sides
// and keeps this depth, or a small ring would be hidden under the wrestlers' feet.
const ring_depth = 0.42

const whole_ring = vec2(radius_of(Ring {}), ring_depth)

const mound_back = 0.55
const mound_front = -0.56
const curtain_hem = 2.12
const seat = vec2(0.46, 0.5)

// How far the straw is from the centre, in metres.
pub fn radius_of(ring: Ring) -> F64 { F64(ring.radius()) / 1000.0 }

// All that stays put as the ring closes. `cheer` counts the ticks for which the crowd has been on
// its feet.
pub fn draw(edit picture: Picture, cheer: Int) {
  picture.paint_all(point => mound(point) else curtain(point) else crowd(point, cheer))
  for x in [-0.35, 0.35] {
    picture.stroke(vec2(x, -0.12), vec2(x * 0.94, 0.1), 0.02, :chalk)
  }
}

fn mound(point: Point) -> Ink? {
  if point.y > mound_back or point.y < mound_front - 0.6 { return none }
  if point.x.abs() > 3.3 - point.y * 0.3 { return none }
  if point.y < mound_front { return :clay_wall }
  if is_in_oval(point, whole_ring) { :sand } else { :clay }
}

// The straw, and the ground that's been lost outside it.
pub fn draw_edge(edit picture: Picture, ring: Ring) {
  (radius, pixel) = (radius_of(ring), picture.pixel())
  straw_width = max(0.06, pixel * 0.7)
  overhang = vec2(straw_width * 2.0, straw_width * 0.9)
  inner = vec2(radius - straw_width * 0.5, ring_depth - straw_width * 0.7)
  outer = vec2(radius, ring_depth) + overhang
  picture.paint(vec2(0.0, 0.0), whole_ring + overhang, point => {
    if is_in_oval(point, inner) { return none }
    if not is_in_oval(point, outer) { return lost_ground(point, pixel) }

    bale = (point.y * radius).atan2(point.x.abs() * ring_depth) * 4.0 + 0.6
    if bale - bale.floor() < 0.16 { :straw_tie } else { :straw }
  })
}

// It's speckled as well as dark, so that it shows on a terminal with no colors too.
fn lost_ground(point: Point, pixel: F64) -> Ink? {
  if not is_in_oval(point, whole_ring) { return none }

  row = ((point.y + ring_depth) / pixel).to_int_clamped(0, 1 << 20)
  column = (point.x.abs() / pixel + 0.25).to_int_clamped(0, 1 << 20)
  if row % 2 == 0 and (column + row) % 4 == 0 { :lost_speck } else { :lost_ground }
}

// The purple curtain that hangs from the roof, in swags with a crest on each.
fn curtain(point: Point) -> Ink? {
  if point.y < curtain_hem { return none }

  across = point.x / 1.5 - (point.x / 1.5).round()
  if point.y < curtain_hem + across * across * 0.7 { return none }
  if point.y > curtain_hem + 0.55 { return :hall }
  if is_in_oval(vec2(across * 1.5, point.y - curtain_hem - 0.28), vec2(0.11, 0.11)) {
    :crest
  } else {
    :curtain
  }
}

// Rows of dim heads and shoulders, which mustn't distract from the wrestlers.
fn crowd(point: Point, cheer: Int) -> Ink? {
  row = (point.y / seat.y).floor()
  across = point.x / seat.x + row * 0.5
  person = (across.floor() * 7.0 + row * 13.0).abs().to_int_clamped(0, 1 << 20)
  is_jumping = cheer > 0 and (cheer / 8 + person) % 2 == 0
  spot = vec2(
    (across - across.floor() - 0.5) * seat.x,
    point.y - row * seat.y - if is_jumping { 0.08 } else { 0.0 },
  )

  if is_in_oval(spot - vec2(0.0, 0.3), vec2(0.1, 0.11)) { return :crowd_face }
  if not is_in_oval(spot, vec2(0.2, 0.21)) { return none }
  if person % 3 == 0 { :crowd_cloak } else { :crowd_coat }
}
