// The picture of a game at one moment: who stands where, in what pose.
import vectors { vec2 }
import ./arena
import ./bout { Bout }
import ./figure { Figure, Look }
import ./game { Game, Shot }
import ./picture { Picture }
import ./pose { Pose }
import ./ring { Ring }
import ./side { Side }
import ./wrestler { Wrestler }

// Each man is drawn this far behind his position, which leaves room between them for their arms.
const setback = 0.12

pub table look(side: Side) -> Look {
  :red  => Look { belt: :red, skin: :pale_skin, near_arm: :warm_skin, far_limbs: :tan_skin }
  :blue => Look { belt: :blue, skin: :warm_skin, near_arm: :tan_skin, far_limbs: :dark_skin }
}

// 1 if this player's opponent is on his right, and -1 if he's on his left.
pub fn heading(bout: Bout, side: Side) -> Int {
  if (side is :red) != bout.has_changed_ends { 1 } else { -1 }
}

pub fn draw(edit picture: Picture, state: Game) {
  shot = state.shot()
  figures = Side.all.map(side => figure(state, shot, side)).sorted_by(shown => -shown.pose.aside)
  middle = (figures[0].x + figures[1].x) / 2.0

  // The view follows a loser who goes over the edge, or he'd land out of sight.
  picture.pan(middle * 0.55 * F64(shot.tumble) / F64(game.tumble_ticks))
  arena.draw(edit picture, cheer: if state.scene is :finish { state.age } else { 0 })
  for shown in figures { shown.draw_shadow(edit picture) }

  // A man's shadow mustn't hide the straw, or make lost ground look like the ring.
  arena.draw_edge(edit picture, shot.bout.ring)
  draw_wrestlers(edit picture, figures)
  if shot.tumble == 0 and (has_just_hit(shot.bout.red) or has_just_hit(shot.bout.blue)) {
    draw_impact(edit picture, middle)
  }
}

// The figures come farthest first.
fn draw_wrestlers(edit picture: Picture, figures: [Figure]) {
  // Face to face, each man's arm is over the other's body. Otherwise the nearer man covers all.
  are_level = figures[0].pose.aside - figures[1].pose.aside < 0.3
  for shown in figures {
    shown.draw_body(edit picture)
    if not are_level { shown.draw_arm(edit picture) }
  }

  if are_level {
    for shown in figures { shown.draw_arm(edit picture) }
  }
}

fn has_just_hit(man: Wrestler) -> Bool {
  has_landed_shove =
    man.action.stance == :active(:shove) and man.forward_blow is not some(:made(:missed_shove))
  man.action.age < 5 and (has_landed_shove or man.action.stance is :rebound)
}

fn draw_impact(edit picture: Picture, x: F64) {
  centre = vec2(x, 1.15)
  for ray in 0..8 {
    way = vec2((F64(ray) * 0.785).cos(), (F64(ray) * 0.785).sin())
    picture.stroke(
      centre + way.scale(0.14),
      centre + way.scale(if ray % 2 == 0 { 0.42 } else { 0.28 }),
      0.025,
      :chalk,
    )
  }
}

// An arm lights up while it winds up an attack.
fn look_at(shot: Shot, side: Side) -> Look {
  match shot.bout.wrestler(side).action.stance {
    :windup(:shove) if shot.tumble == 0 => Look { ..look(side), near_arm: :spark }
    :windup(:pull) if shot.tumble == 0 => Look { ..look(side), near_arm: :grasp }
    else => look(side)
  }
}

fn figure(state: Game, shot: Shot, side: Side) -> Figure {
  man = shot.bout.wrestler(side)
  body = man.as_he_faces()
  facing = F64(heading(shot.bout, side) * if man.has_back_turned() { -1 } else { 1 })
  position = F64(body.position) / 1000.0 - setback

  // A wrestler who's in is never drawn with a foot out.
  radius = arena.radius_of(shot.bout.ring)
  fighting = pose.in_action(body)
    .leaning(F64(body.lean) / F64(wrestler.falling_lean))
    .with_feet_within(-radius - position, radius - position)

  tumble = F64(shot.tumble) / F64(game.tumble_ticks)
  overrun = if body.is_out(shot.bout.ring) {
    F64(body.position.sign()) * 0.25 * tumble
  } else {
    0.0
  }

  shown = match state.scene {
    :title => pose.squat
    :crouch => ritual(F64(state.age) / F64(game.crouch_ticks))
    else => fighting.toward(last_pose(body, shot.bout.ring), tumble * tumble)
  }

  Figure { x: (position + overrun) * facing, facing, pose: shown, look: look_at(shot, side) }
}

// Before the charge, he raises a leg, stamps, and puts his fists to the clay.
fn ritual(done: F64) -> Pose {
  pose.squat
    .toward(pose.stamp, done / 0.25)
    .toward(pose.squat, (done - 0.35) / 0.06)
    .toward(pose.crouch, (done - 0.5) / 0.2)
}

fn last_pose(man: Wrestler, ring: Ring) -> Pose {
  if man.has_fallen() {
    return if man.lean > 0 { pose.on_his_face } else { pose.on_his_back }
  }

  if man.is_out(ring) {
    return if man.position > 0 { pose.on_his_face } else { pose.on_his_seat }
  }

  Pose { ..pose.triumph, aside: 0.7 }
}
