// One bout, from the opening charge until somebody loses.
//
// Each stage of a tick works out both wrestlers from the same earlier state, by the same function.
// That's what keeps it fair, so never update one of them from the other's new state.
import ./action { Action, Move }
import ./clash
import ./side { Side }
import ./wrestler { Wrestler, gap }

pub data Bout {
  red: Wrestler = Wrestler {},
  blue: Wrestler = Wrestler {},
  // Whether they have passed each other, which puts Red on the right.
  has_changed_ends: Bool = false,
}

pub type Verdict = won(Side) | dead_heat

pub fn Bout.wrestler(self, side: Side) -> Wrestler {
  if side is :red { @red } else { @blue }
}

pub fn Bout.tapped(self, side: Side, move: Move) -> Bout {
  // A tap always reaches its own wrestler, and changes nothing but his action.
  claim result.wrestler(side)
    == Wrestler { ..@wrestler(side), action: @wrestler(side).action.tapped(move) }
  claim result.wrestler(side.other()) == @wrestler(side.other())

  match side {
    :red => Bout { ..self, red: Wrestler { ..@red, action: @red.action.tapped(move) } }
    :blue => Bout { ..self, blue: Wrestler { ..@blue, action: @blue.action.tapped(move) } }
  }
}

// The bout one tick later.
pub fn Bout.stepped(self) -> Bout {
  // No clash loses a tap: a queued move either starts or goes on waiting.
  claim every side: Side {
    if @wrestler(side).action.queued is some(move) {
      result.wrestler(side).action.queued == some(move) or result.wrestler(side).action.starts(move)
    }
  }

  // A move starts only from the queue, and empties it.
  claim every side: Side {
    every move: Move {
      if result.wrestler(side).action.starts(move) { @wrestler(side).action.queued == some(move) }
    }
  }

  claim every side: Side {
    if result.wrestler(side).action.queued is some(move) {
      @wrestler(side).action.queued == some(move) and not result.wrestler(side).action.starts(move)
    }
  }

  // No clash cuts a windup or a recovery short, or makes one last longer.
  claim every side: Side {
    runs_its_course(@wrestler(side).action, result.wrestler(side).action)
  }

  @moved().facing_each_other().kept_apart().advanced().clashed()
}

// Every way that a stance may go on from one tick to the next.
spec fn runs_its_course(before: Action, after: Action) -> Bool {
  if before.age + 1 < before.stance.length() {
    goes_on = after.stance == before.stance and after.age == before.age + 1
    return match before.stance {
      // A defence that has stopped a shove is over early, but still has its whole recovery.
      :active(move) if move is :brace | :sidestep =>
        goes_on or (after.stance == :recovery(move) and after.age == 0)
      else => goes_on
    }
  }

  after.age == 0 and match before.stance {
    :charge => after.stance is :rebound
    :windup(:shove) => after.stance is :active(:shove) | :rebound | :stumble
    :windup(:pull) => after.stance is :active(:pull)
    // A defence may stop a shove at its very first tick.
    :windup(move) => after.stance == :active(move) or after.stance == :recovery(move)
    :active(move) => after.stance == :recovery(move)
    // He's free, so a move that's waiting starts at this very tick.
    :ready | :recovery(_) | :rebound | :stumble => if before.queued is some(move) {
      after.stance == :windup(move)
    } else {
      after.stance is :ready
    }
  }
}

fn Bout.moved(self) -> Bout {
  distance = gap(@red, @blue)
  Bout { ..self, red: @red.moved(distance), blue: @blue.moved(distance) }
}

fn Bout.facing_each_other(self) -> Bout {
  if gap(@red, @blue) >= 0 { return self }
  Bout { red: @red.turned(), blue: @blue.turned(), has_changed_ends: not @has_changed_ends }
}

fn Bout.kept_apart(self) -> Bout {
  Bout { ..self, red: @red.kept_apart(@blue), blue: @blue.kept_apart(@red) }
}

fn Bout.advanced(self) -> Bout {
  Bout {
    ..self,
    red: Wrestler { ..@red, action: @red.action.advanced() },
    blue: Wrestler { ..@blue, action: @blue.action.advanced() },
  }
}

fn Bout.clashed(self) -> Bout {
  Bout { ..self, red: clash.settled(@red, @blue), blue: clash.settled(@blue, @red) }
}

// This is none while both wrestlers are on their feet in the ring.
pub fn Bout.verdict(self) -> Verdict? {
  claim (result is none) == (is_standing_in_ring(@red) and is_standing_in_ring(@blue))
  claim every side: Side {
    (result == some(:won(side)))
      == (is_standing_in_ring(@wrestler(side)) and not is_standing_in_ring(@wrestler(side.other())))
  }

  match (@red.has_lost(), @blue.has_lost()) {
    (false, false) => none
    (false, true) => :won(:red)
    (true, false) => :won(:blue)
    (true, true) => :dead_heat
  }
}

pub spec fn is_standing_in_ring(man: Wrestler) -> Bool {
  -wrestler.ring_radius <= man.position <= wrestler.ring_radius
    and -wrestler.falling_lean < man.lean < wrestler.falling_lean
}

// The same bout with each player in the other's place.
pub spec fn mirrored(bout: Bout) -> Bout { Bout { ..bout, red: bout.blue, blue: bout.red } }

// A bout starts as its own mirror image, and every tap, tick and verdict respects the mirror. So
// swapping the players' taps gives the mirrored result, however long the bout.
pub proof fn neither_side_is_favoured(bout: Bout, side: Side, move: Move) {
  claim mirrored(Bout {}) == Bout {}
  claim mirrored(bout).tapped(side.other(), move) == mirrored(bout.tapped(side, move))
  claim mirrored(bout).stepped() == mirrored(bout.stepped())
  claim (mirrored(bout).verdict() == some(:won(side.other())))
    == (bout.verdict() == some(:won(side)))
  claim (mirrored(bout).verdict() == some(:dead_heat)) == (bout.verdict() == some(:dead_heat))
}

pub proof fn order_of_taps_is_ignored(bout: Bout, red_move: Move, blue_move: Move) {
  claim bout.tapped(:red, red_move).tapped(:blue, blue_move)
    == bout.tapped(:blue, blue_move).tapped(:red, red_move)
}
