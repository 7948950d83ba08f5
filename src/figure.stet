// Draws a wrestler in a pose.
import vectors { vec2 }
import ./picture { Ink, Picture, Point }
import ./pose { Pose }

// A wrestler's colors. The two differ in skin as well as belt, to tell them apart in a clinch.
pub data Look { belt: Ink, skin: Ink, near_arm: Ink, far_limbs: Ink }

pub data Figure {
  x: F64,
  // 1 if he faces right, and -1 if he faces left.
  facing: F64,
  pose: Pose,
  look: Look,
}

// Where a point of his pose is in the picture. A sidestep takes him up it, and makes him smaller.
fn Figure.place(self, point: Point) -> Point {
  vec2(@x, @pose.aside * 0.3) + vec2(point.x * @facing, point.y).scale(@size())
}

fn Figure.size(self) -> F64 { 1.0 - @pose.aside * 0.14 }

// The point that's `up` his spine from the hip, and `out` toward his belly.
fn Figure.on_trunk(self, out: F64, up: F64) -> Point {
  (sin, cos) = (@pose.tilt.sin(), @pose.tilt.cos())
  @pose.hip + vec2(out * cos + up * sin, up * cos - out * sin)
}

// He holds his head more nearly level than his back.
fn Figure.on_head(self, out: F64, up: F64) -> Point {
  (sin, cos) = ((@pose.tilt * 0.6).sin(), (@pose.tilt * 0.6).cos())
  @on_trunk(0.08, 0.92) + vec2(out * cos + up * sin, up * cos - out * sin)
}

data Part { from: Point, to: Point, radius: F64 }

fn ball(centre: Point, radius: F64) -> Part { Part { from: centre, to: centre, radius } }

fn Figure.fill(self, edit picture: Picture, parts: [Part], ink: Ink, margin: F64 = 0.0) {
  for part in parts {
    picture.stroke(@place(part.from), @place(part.to), part.radius * @size() + margin, ink)
  }
}

fn Figure.fill_outlined(self, edit picture: Picture, parts: [Part], ink: Ink) {
  @fill(edit picture, parts, :outline, margin: picture.pixel() * 0.8)
  @fill(edit picture, parts, ink)
}

// The knee or elbow of a limb whose halves have this length. `way` picks the side that it bends to.
fn joint(from: Point, to: Point, length: F64, way: F64) -> Point {
  along = to - from
  bulge = max(length * length - along.length_squared() / 4.0, 0.0).sqrt()
  (from + to).scale(0.5) + vec2(-along.y, along.x).normalize_or_zero().scale(bulge * way)
}

fn Figure.leg(self, foot: Point) -> [Part; 3] {
  ankle = foot + vec2(0.0, 0.07)
  knee = joint(@pose.hip, ankle, 0.38, 1.0)
  [
    Part { from: @pose.hip, to: knee, radius: 0.19 },
    Part { from: knee, to: ankle, radius: 0.115 },
    Part { from: ankle - vec2(0.0, 0.03), to: ankle + vec2(0.14, -0.03), radius: 0.06 },
  ]
}

fn Figure.arm(self, hand: Point) -> [Part; 3] {
  shoulder = @on_trunk(0.0, 0.6)
  elbow = joint(shoulder, hand, 0.32, -1.0)
  [
    Part { from: shoulder, to: elbow, radius: 0.125 },
    Part { from: elbow, to: hand, radius: 0.09 },
    ball(hand, 0.11),
  ]
}

pub fn Figure.draw_shadow(self, edit picture: Picture) {
  picture.oval(@place(vec2(@on_trunk(0.0, 0.3).x, -0.02)), vec2(0.6, 0.12), :shadow)
}

// Everything but his nearer arm, which goes over both bodies.
pub fn Figure.draw_body(self, edit picture: Picture) {
  @fill(edit picture, @arm(@pose.hand + vec2(0.1, 0.1)), @look.far_limbs)
  @fill(edit picture, @leg(@pose.front_foot), @look.far_limbs)

  trunk = [
    ball(@on_trunk(0.05, 0.24), 0.43),
    ball(@on_trunk(0.0, 0.53), 0.33),
    ball(@on_head(0.0, 0.0), 0.21),
  ]
  @fill_outlined(edit picture, trunk[..] + @leg(@pose.back_foot)[..], @look.skin)

  belt = [
    Part { from: @on_trunk(-0.29, 0.1), to: @on_trunk(0.31, 0.0), radius: 0.115 },
    Part { from: @on_trunk(0.28, 0.0), to: @on_trunk(0.26, -0.2), radius: 0.08 },
    ball(@on_trunk(-0.39, 0.2), 0.09),
  ]
  @fill(edit picture, belt, @look.belt)

  hair = [
    Part { from: @on_head(-0.14, 0.04), to: @on_head(-0.06, 0.15), radius: 0.1 },
    Part { from: @on_head(-0.06, 0.17), to: @on_head(0.08, 0.18), radius: 0.06 },
    Part { from: @on_head(-0.1, 0.3), to: @on_head(0.02, 0.33), radius: 0.055 },
  ]
  @fill(edit picture, hair, :hair)
  @fill(edit picture, [ball(@on_head(0.11, 0.03), 0.025)], :eye)
}

pub fn Figure.draw_arm(self, edit picture: Picture) {
  @fill(edit picture, @arm(@pose.hand), @look.near_arm)
}
