// How a wrestler's body is arranged at any moment. It's all for show, and no rule depends on it.
import vectors { vec2 }
import ./action { Move }
import ./picture { Point }
import ./wrestler { Wrestler }

// Points are in metres from the ground below him, with x in the direction that he faces.
pub data Pose {
  hip: Point = vec2(-0.08, 0.68),
  // The angle of his back from upright, in radians. Forward is positive.
  tilt: F64 = 0.18,
  hand: Point = vec2(0.42, 0.92),
  front_foot: Point = vec2(0.26, 0.0),
  back_foot: Point = vec2(-0.4, 0.0),
  // How far he is from the line of the fight, where 1 is a whole sidestep toward the back.
  aside: F64 = 0.0,
}

pub const guard = Pose {}

pub const squat = Pose {
  hip: vec2(-0.1, 0.5),
  tilt: 0.0,
  hand: vec2(0.4, 0.6),
  back_foot: vec2(-0.3, 0.0),
}

pub const stamp = Pose {
  hip: vec2(-0.15, 0.8),
  tilt: -0.4,
  hand: vec2(0.3, 1.0),
  front_foot: vec2(0.62, 1.05),
  back_foot: vec2(-0.2, 0.0),
}

pub const crouch = Pose {
  hip: vec2(-0.3, 0.6),
  tilt: 1.1,
  hand: vec2(0.45, 0.05),
  front_foot: vec2(0.0, 0.0),
  back_foot: vec2(-0.55, 0.0),
}

pub const triumph = Pose {
  hip: vec2(0.0, 0.76),
  tilt: -0.05,
  hand: vec2(-0.38, 1.95),
  back_foot: vec2(-0.28, 0.0),
}

pub const on_his_face = Pose {
  hip: vec2(0.1, 0.3),
  tilt: 1.62,
  hand: vec2(1.3, 0.05),
  front_foot: vec2(-0.65, 0.05),
  back_foot: vec2(-0.6, 0.4),
}

pub const on_his_back = Pose {
  hip: vec2(-0.05, 0.26),
  tilt: -1.4,
  hand: vec2(-0.45, 1.0),
  front_foot: vec2(0.65, 0.45),
  back_foot: vec2(0.3, 0.85),
}

pub const on_his_seat = Pose {
  hip: vec2(-0.05, 0.2),
  tilt: -0.2,
  hand: vec2(-0.5, 0.1),
  front_foot: vec2(0.7, 0.1),
  back_foot: vec2(0.6, 0.25),
}

const charging = Pose {
  hip: vec2(-0.25, 0.7),
  tilt: 0.65,
  hand: vec2(0.55, 0.85),
  back_foot: vec2(-0.75, 0.1),
}

const reeling = Pose { tilt: 0.0, hand: vec2(0.3, 1.55), front_foot: vec2(0.36, 0.14) }

const running = Pose {
  tilt: 0.55,
  hand: vec2(0.9, 1.05),
  front_foot: vec2(0.3, 0.0),
  back_foot: vec2(-0.65, 0.35),
}

const recovering = Pose { hip: vec2(-0.08, 0.62), tilt: 0.25, hand: vec2(0.22, 0.45) }

// Each windup has its own outline, so that a player can read it at a glance.
table wound_up(move: Move) -> Pose {
  :shove    => Pose { hip: vec2(-0.2, 0.58), hand: vec2(-0.68, 1.2), back_foot: vec2(-0.55, 0.0) }
  :pull     => Pose { hip: vec2(-0.05, 0.76), hand: vec2(0.55, 1.85) }
  :brace    => Pose { hip: vec2(-0.16, 0.55), hand: vec2(0.45, 1.0) }
  :sidestep => Pose { hip: vec2(-0.08, 0.8), front_foot: vec2(0.2, 0.35), aside: 0.5 }
}

table delivered(move: Move) -> Pose {
  :shove    => Pose { hip: vec2(0.0, 0.66), tilt: 0.35, hand: vec2(1.0, 1.15), front_foot: vec2(0.42, 0.0), back_foot: vec2(-0.62, 0.0) }
  :pull     => Pose { hip: vec2(-0.15, 0.6), hand: vec2(0.62, 0.62), front_foot: vec2(0.4, 0.0) }
  :brace    => Pose { hip: vec2(-0.22, 0.45), hand: vec2(0.56, 1.2), front_foot: vec2(0.36, 0.0), back_foot: vec2(-0.85, 0.0) }
  :sidestep => Pose { hip: vec2(0.0, 0.76), tilt: 0.0, hand: vec2(-0.6, 0.85), front_foot: vec2(0.12, 0.0), back_foot: vec2(-0.16, 0.0), aside: 1.0 }
}

// The pose that's this share of the way to another. Past 1, it stays at the other.
pub fn Pose.toward(self, other: Pose, share: F64) -> Pose {
  t = share.clamp(0.0, 1.0)
  Pose {
    hip: @hip + (other.hip - @hip).scale(t),
    tilt: @tilt + (other.tilt - @tilt) * t,
    hand: @hand + (other.hand - @hand).scale(t),
    front_foot: @front_foot + (other.front_foot - @front_foot).scale(t),
    back_foot: @back_foot + (other.back_foot - @back_foot).scale(t),
    aside: @aside + (other.aside - @aside) * t,
  }
}

// What he's doing, before his lean is added.
pub fn in_action(man: Wrestler) -> Pose {
  done = F64(man.action.age + 1) / F64(man.action.length())
  match man.action.stance {
    :ready => guard.stepping(man.position)
    :windup(move) => guard.toward(wound_up(move), done * 2.0)
    :active(move) => wound_up(move).toward(delivered(move), F64(man.action.age + 1) / 2.0)
    :recovery(move) =>
      delivered(move).toward(recovering, done * 2.5 - 0.5).toward(guard, done * 5.0 - 4.0)
    :charge => crouch.toward(charging, done * 2.0)
    :rebound => charging.toward(reeling, done * 4.0 - 0.5).toward(guard, done * 3.0 - 2.0)
    :stumble => running.stepping(man.position).toward(recovering, done * 3.0 - 2.0)
  }
}

// His feet shuffle as he covers ground.
fn Pose.stepping(self, position: Int) -> Pose {
  swing = (F64(position + 450) / 70.0).sin()
  Pose {
    ..self,
    front_foot: @front_foot + vec2(0.08, 0.1).scale(max(swing, 0.0)),
    back_foot: @back_foot + vec2(0.08, 0.1).scale(max(-swing, 0.0)),
  }
}

// Tips him by `lean`, where 1 is the point of falling. Near that point, a foot leaves the ground.
pub fn Pose.leaning(self, lean: F64) -> Pose {
  lift = vec2(0.0, max(lean.abs() - 0.5, 0.0) * 0.7)
  Pose {
    ..self,
    hip: @hip + vec2(lean * 0.1, 0.0),
    tilt: @tilt + lean * 0.8,
    hand: @hand + vec2(lean * 0.35, -lean * 0.25),
    front_foot: if lean < 0.0 { @front_foot + lift } else { @front_foot },
    back_foot: if lean > 0.0 { @back_foot + lift } else { @back_foot },
  }
}

// Keeps both feet between these two values of x.
pub fn Pose.with_feet_within(self, low: F64, high: F64) -> Pose {
  Pose {
    ..self,
    front_foot: vec2(@front_foot.x.clamp(low, high), @front_foot.y),
    back_foot: vec2(@back_foot.x.clamp(low, high), @back_foot.y),
  }
}
