// What's proved about a tick, one rule at a time, and that a bout favours neither side. None of
// this runs in the game.
//
// Each rule holds for any bout. `next` is that bout after the tick, and `untouched` is where the
// tick would leave the wrestlers if nobody struck.
part of bout

// The queue

pub proof fn a_waiting_move_starts_once(bout: Bout, next: Bout) {
  require next == bout.stepped()

  // No clash loses a tap: a queued move either starts or goes on waiting.
  claim every side: Side {
    if bout.wrestler(side).action.queued is some(move) {
      next.wrestler(side).action.queued == some(move) or next.wrestler(side).action.starts(move)
    }
  }

  // A move starts only from the queue, and empties it.
  claim every side: Side {
    every move: Move {
      if next.wrestler(side).action.starts(move) { bout.wrestler(side).action.queued == some(move) }
    }
  }

  claim every side: Side {
    if next.wrestler(side).action.queued is some(move) {
      bout.wrestler(side).action.queued == some(move)
        and not next.wrestler(side).action.starts(move)
    }
  }
}

// Timing

pub proof fn every_stance_runs_its_course(bout: Bout, next: Bout) {
  require next == bout.stepped()

  // No clash cuts a windup or a recovery short, or makes one last longer.
  claim every side: Side {
    runs_its_course(bout.wrestler(side).action, next.wrestler(side).action)
  }
}

// Every way that a stance may go on from one tick to the next.
spec fn runs_its_course(before: Action, after: Action) -> Bool {
  if before.age + 1 < before.length() {
    goes_on = after.stance == before.stance
      and after.age == before.age + 1
      and after.length() == before.length()
    return match before.stance {
      // A defence that has stopped a shove is over early, but still has its whole recovery.
      :active(move) if move is :brace | :sidestep =>
        goes_on or (after.stance == :recovery(move) and after.age == 0)
      else => goes_on
    }
  }

  after.age == 0 and match before.stance {
    :charge => after.stance is :rebound
    :windup(:shove) => after.stance is :active(:shove) | :rebound | :stumble
    :windup(:pull) => after.stance is :active(:pull)
    // A defence may stop a shove at its very first tick.
    :windup(move) => after.stance == :active(move) or after.stance == :recovery(move)
    :active(move) => after.stance == :recovery(move)
    // He's free, so a move that's waiting starts at this very tick.
    :ready | :recovery(_) | :rebound | :stumble => if before.queued is some(move) {
      after.stance == :windup(move)
    } else {
      after.stance is :ready
    }
  }
}

// Blows

pub proof fn only_a_blow_that_reaches_him_jolts_a_man(bout: Bout, next: Bout) {
  require next == bout.stepped()

  spec untouched = bout.moved().facing_each_other().kept_apart()
  spec is_in_reach = gap(untouched.red, untouched.blue) <= clash.reach

  // Nobody is jolted, except at the tick when a shove or a pull has had its whole windup.
  claim if not is_striking(bout.red.action) and not is_striking(bout.blue.action) {
    every side: Side {
      next.wrestler(side)
          == Wrestler { ..untouched.wrestler(side), action: bout.wrestler(side).action.advanced() }
        and next.wrestler(side).slide.abs() <= bout.wrestler(side).slide.abs()
        and next.wrestler(side).sway.abs() <= bout.wrestler(side).sway.abs()
    }
  }

  // A blow from out of reach doesn't touch him, and nor does a pull that he has sidestepped.
  claim every side: Side {
    if not is_striking(bout.wrestler(side).action)
        and (not is_in_reach
          or (ends_windup(bout.wrestler(side.other()).action, :pull)
            and is_up(bout.wrestler(side).action, :sidestep))) {
      next.wrestler(side)
        == Wrestler { ..untouched.wrestler(side), action: bout.wrestler(side).action.advanced() }
    }
  }
}

pub proof fn a_defence_stops_one_shove(bout: Bout, next: Bout) {
  require next == bout.stepped()

  spec untouched = bout.moved().facing_each_other().kept_apart()
  spec is_in_reach = gap(untouched.red, untouched.blue) <= clash.reach

  // A shove is stopped by a brace or a sidestep that's up at that tick, and by nothing else.
  claim every side: Side {
    if ends_windup(bout.wrestler(side).action, :shove) {
      (next.wrestler(side).action.stance is :rebound)
          == (is_in_reach and is_up(bout.wrestler(side.other()).action, :brace))
        and (next.wrestler(side).action.stance is :stumble)
          == (is_in_reach and is_up(bout.wrestler(side.other()).action, :sidestep))
    }
  }

  // Stopping a shove uses the defence up, and a man who sidesteps is neither driven back nor
  // tipped.
  claim every side: Side {
    if is_in_reach and ends_windup(bout.wrestler(side.other()).action, :shove) {
      if is_up(bout.wrestler(side).action, :brace) {
        next.wrestler(side).action.stance == :recovery(:brace)
      } else if is_up(bout.wrestler(side).action, :sidestep) {
        next.wrestler(side).action.stance == :recovery(:sidestep)
          and next.wrestler(side).slide >= untouched.wrestler(side).slide
          and next.wrestler(side).sway == untouched.wrestler(side).sway
      }
    }
  }
}

pub proof fn a_blow_that_is_not_stopped_lands(bout: Bout, next: Bout) {
  require next == bout.stepped()

  spec untouched = bout.moved().facing_each_other().kept_apart()
  spec is_in_reach = gap(untouched.red, untouched.blue) <= clash.reach

  // A blow lands on a man in reach who neither stops it nor strikes at the same tick.
  claim every side: Side {
    every blow: Move {
      if is_in_reach
          and ends_windup(bout.wrestler(side.other()).action, blow)
          and is_open_to(bout.wrestler(side).action, blow) {
        has_taken(blow, untouched.wrestler(side), next.wrestler(side))
      }
    }
  }

  // A jolt really acts. A man who's being driven back loses ground, and what he has yet to sway
  // goes into his lean, apart from the little that he can right in a tick.
  claim every side: Side {
    if next.has_changed_ends == bout.has_changed_ends {
      is_acted_on(bout.wrestler(side), untouched.wrestler(side))
    }
  }
}

// A man who's recovering is helpless up to his last tick, whatever he has tapped. So by the rule
// above, any blow in reach lands on him.
pub proof fn a_recovering_man_is_open(action: Action) {
  claim if action.stance is :recovery(_) | :rebound | :stumble {
    is_open_to(action, :shove) and is_open_to(action, :pull)
  }
}

// Whether the coming tick completes this move's windup.
spec fn ends_windup(action: Action, move: Move) -> Bool {
  action.stance == :windup(move) and action.age + 1 == action.length()
}

spec fn is_striking(action: Action) -> Bool {
  ends_windup(action, :shove) or ends_windup(action, :pull)
}

// Whether this defence is in force at the coming tick.
spec fn is_up(action: Action, defence: Move) -> Bool {
  ends_windup(action, defence)
    or (action.stance == :active(defence) and action.age + 1 < defence.active)
}

spec fn is_open_to(action: Action, blow: Move) -> Bool {
  not is_striking(action)
    and not is_up(action, :sidestep)
    and (blow is :pull or (blow is :shove and not is_up(action, :brace)))
}

// A shove drives and tips a man backward. A pull drags him forward, but may be too weak to tip him.
spec fn has_taken(blow: Move, before: Wrestler, after: Wrestler) -> Bool {
  if blow is :shove {
    after.slide < before.slide and after.sway < before.sway
  } else {
    after.slide > before.slide and after.sway >= before.sway
  }
}

spec fn is_acted_on(before: Wrestler, after: Wrestler) -> Bool {
  is_driven_back = before.slide < 0 and before.action.stance is not :charge
  (not is_driven_back or after.position < before.position)
    and (before.sway == 0 or after.sway.abs() < before.sway.abs())
    and (after.lean + after.sway - before.lean - before.sway).abs() <= 20
}

// The straw. The rules for parting two men are on `Bout.kept_apart`.

pub proof fn the_straw_keeps_time_and_pushes_nobody(bout: Bout, next: Bout) {
  require next == bout.stepped()

  spec untouched = bout.moved().facing_each_other().kept_apart()

  // No move slows or hastens the ring.
  claim next.ring.age == bout.ring.age + 1 and next.ring.is_refought == bout.ring.is_refought

  // The straw never pushes or tips a man who's standing still, chest to chest with another.
  claim if gap(bout.red, bout.blue) == wrestler.contact_gap
      and is_still(bout.red)
      and is_still(bout.blue) {
    every side: Side {
      is_still(untouched.wrestler(side))
        and next.wrestler(side).position == bout.wrestler(side).position
    }
  }
}

pub proof fn nobody_goes_out_to_make_room(bout: Bout, next: Bout) {
  require next == bout.stepped()

  spec untouched = bout.moved().facing_each_other().kept_apart()

  // A man is out just when his own slide and footwork leave him past the straw, and never to make
  // room.
  claim every side: Side {
    next.wrestler(side).is_out(next.ring) == bout.moved().wrestler(side).is_out(next.ring)
  }

  // After the charge, a man who'd stop inside the straw stays in unless it comes past him, and
  // nothing but a new blow uses up the ground that he needs behind him.
  claim every side: Side {
    if bout.verdict() is none
        and bout.wrestler(side).action.stance is not :charge
        and stopping_point(bout.wrestler(side)).abs() <= next.ring.radius()
        and not bout.wrestler(side).is_out(next.ring) {
      not next.wrestler(side).is_out(next.ring)
        and stopping_point(untouched.wrestler(side)) >= -next.ring.radius()
    }
  }
}

spec fn is_still(man: Wrestler) -> Bool {
  man.action.stance is :ready and man.lean == 0 and man.slide == 0 and man.sway == 0
}

// Sides

// The same bout with each player in the other's place.
pub spec fn mirrored(bout: Bout) -> Bout { Bout { ..bout, red: bout.blue, blue: bout.red } }

// A bout starts as its own mirror image, and every tap, tick and verdict respects the mirror. So
// swapping the players' taps gives the mirrored result, however long the bout.
pub proof fn neither_side_is_favoured(bout: Bout, side: Side, move: Move) {
  claim mirrored(Bout { ring: bout.ring }) == Bout { ring: bout.ring }
  claim mirrored(bout).tapped(side.other(), move) == mirrored(bout.tapped(side, move))
  claim if bout.stepped() returns next { mirrored(bout).stepped() == mirrored(next) }
  claim (mirrored(bout).verdict() == some(:won(side.other())))
    == (bout.verdict() == some(:won(side)))
  claim (mirrored(bout).verdict() == some(:dead_heat)) == (bout.verdict() == some(:dead_heat))
}

pub proof fn order_of_taps_is_ignored(bout: Bout, red_move: Move, blue_move: Move) {
  claim bout.tapped(:red, red_move).tapped(:blue, blue_move)
    == bout.tapped(:blue, blue_move).tapped(:red, red_move)
}
