// What happens when a shove or a pull comes out of its windup.
//
// A shove beats a pull, a pull beats a brace, and a brace or a sidestep beats a shove. Balance and
// footing decide by how much.
import ./ring { Ring }
import ./wrestler { Blow, Wrestler, gap }

pub const reach = 1350

// Two men who stand chest to chest are in reach, or the claims about blows would say nothing.
claim reach >= wrestler.contact_gap

// How far a shove tips the shover forward. One shove after another adds up to overcommitting.
const shove_commitment = 300

// How much further a man stumbles for each earlier shove that he hasn't got his breath back from.
const winded_stumble = 500

pub type Strike =
  | shove(force: Int)
  | pull(force: Int)
  | blocked_shove(force: Int)
  | dodged_shove
  | missed_shove
  | missed_pull

// What the attacker's move does at this tick, if it has just come out of its windup.
pub fn strike(attacker: Wrestler, target: Wrestler) -> Strike? {
  :active(move) = attacker.action.stance else return none
  if attacker.action.age > 0 { return none }

  is_in_reach = gap(attacker, target) <= reach
  match (move, target.action.stance) {
    (:brace | :sidestep, _) => none
    (:shove, _) if not is_in_reach => :missed_shove
    (:shove, :active(:sidestep)) => :dodged_shove
    (:shove, :active(:brace)) => :blocked_shove(shove_force(attacker, target))
    (:shove, _) => :shove(shove_force(attacker, target))
    (:pull, _) if not is_in_reach => :missed_pull
    (:pull, :active(:sidestep)) => :missed_pull
    (:pull, _) => :pull(pull_force(attacker, target))
  }
}

// A shove is harder with weight behind it, and against a man who's on his heels or helpless.
fn shove_force(attacker: Wrestler, target: Wrestler) -> Int {
  force = max(440 + attacker.lean * 3 / 10 - target.lean / 5, 100)
  is_exposed = target.action.is_helpless() or target.action.is_making(:pull)
  if is_exposed { force * 5 / 4 } else { force }
}

// A pull uses the target's own lean against him, and is weak from a man who's on his heels.
fn pull_force(attacker: Wrestler, target: Wrestler) -> Int {
  // However weak it is, a pull never tips a man backward.
  claim result >= 0

  force = 220 + max(target.lean, 0) * 3 / 4 + min(attacker.lean, 0) / 3
  max(if target.action.stance == :active(:brace) { force + 200 } else { force }, 0)
}

// How far a shove drives a wrestler. With his heels on the straw he gives half the ground.
fn ground_given(target: Wrestler, force: Int, ring: Ring) -> Int {
  if target.has_heels_on_straw(ring) { force / 2 } else { force }
}

// The wrestler after both his own strike and his opponent's, if either lands at this tick.
pub fn settled(man: Wrestler, opponent: Wrestler, ring: Ring) -> Wrestler {
  var next = man
  if strike(man, opponent) is some(made) {
    next = noted(:made(made), next, after_making(next, made, opponent, ring))
  }

  if strike(opponent, man) is some(taken) and taken is not :missed_shove | :missed_pull {
    next = noted(:taken(taken), next, after_taking(next, taken, opponent, ring))
  }

  next
}

// The wrestler after a blow, with a note of which way it sent him.
fn noted(blow: Blow, before: Wrestler, after: Wrestler) -> Wrestler {
  if after.slide < before.slide {
    Wrestler { ..after, backward_blow: blow }
  } else {
    Wrestler { ..after, forward_blow: blow }
  }
}

fn after_making(man: Wrestler, made: Strike, target: Wrestler, ring: Ring) -> Wrestler {
  match made {
    :shove(force) =>
      man.jolted(slide: ground_given(target, force, ring) * 3 / 4, sway: shove_commitment)
    :missed_shove => man.jolted(slide: 300, sway: shove_commitment + 100)
    :pull(_) => man.jolted(slide: -300, sway: -240)
    :missed_pull => man.jolted(slide: -300, sway: -400)
    :blocked_shove(force) => Wrestler {
      ..man.jolted(slide: -300, sway: -force),
      action: man.action.rebounding(),
    }
    // The further forward he was leaning, and the more shoves he has strung together, the further
    // he runs.
    :dodged_shove => Wrestler {
      ..man.jolted(
        slide: gap(man, target) / 3
          + 800
          + max(man.lean, 0) * 2
          + (man.action.breath.shoves - 1) * winded_stumble,
        sway: shove_commitment,
      ),
      action: man.action.stumbling(),
      has_run_past: false,
    }
  }
}

fn after_taking(man: Wrestler, taken: Strike, attacker: Wrestler, ring: Ring) -> Wrestler {
  match taken {
    // What the straw saves him in ground, he pays for in balance.
    :shove(force) => {
      ground = ground_given(man, force, ring)
      man.jolted(slide: -ground, sway: -force * 3 / 5 - (force - ground))
    }
    :pull(force) => man.jolted(slide: 300, sway: force)
    :blocked_shove(force) => Wrestler {
      ..man.jolted(slide: -ground_given(man, force, ring) / 5, sway: -force / 4),
      action: man.action.spent(),
    }
    // He pivots into the place that the shover has left.
    :dodged_shove => Wrestler {
      ..man.jolted(slide: gap(man, attacker) * 2 / 3, sway: 0),
      action: man.action.spent(),
    }
    :missed_shove | :missed_pull => man
  }
}
