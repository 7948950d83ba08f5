// One bout, from the opening charge until somebody loses.
//
// Each stage of a tick works out both wrestlers from the same earlier state, by the same function.
// That's what keeps it fair, so never update one of them from the other's new state.
import ./action { Action, Move }
import ./clash
import ./ring { Ring }
import ./side { Side }
import ./wrestler { Wrestler, gap }

pub data Bout {
  red: Wrestler = Wrestler {},
  blue: Wrestler = Wrestler {},
  // Whether they have passed each other, which puts Red on the right.
  has_changed_ends: Bool = false,
  ring: Ring = Ring {},
}

pub type Verdict = won(Side) | dead_heat

pub fn Bout.wrestler(self, side: Side) -> Wrestler {
  if side is :red { @red } else { @blue }
}

pub fn Bout.tapped(self, side: Side, move: Move) -> Bout {
  // A tap always reaches its own wrestler, and changes nothing but his action.
  claim result.wrestler(side)
    == Wrestler { ..@wrestler(side), action: @wrestler(side).action.tapped(move) }
  claim result.wrestler(side.other()) == @wrestler(side.other())
  claim result.has_changed_ends == @has_changed_ends and result.ring == @ring

  match side {
    :red => Bout { ..self, red: Wrestler { ..@red, action: @red.action.tapped(move) } }
    :blue => Bout { ..self, blue: Wrestler { ..@blue, action: @blue.action.tapped(move) } }
  }
}

// The bout one tick later.
pub fn Bout.stepped(self) -> Bout {
  // No move slows or hastens the ring.
  claim result.ring.age == @ring.age + 1 and result.ring.is_refought == @ring.is_refought

  // No clash loses a tap: a queued move either starts or goes on waiting.
  claim every side: Side {
    if @wrestler(side).action.queued is some(move) {
      result.wrestler(side).action.queued == some(move) or result.wrestler(side).action.starts(move)
    }
  }

  // A move starts only from the queue, and empties it.
  claim every side: Side {
    every move: Move {
      if result.wrestler(side).action.starts(move) { @wrestler(side).action.queued == some(move) }
    }
  }

  claim every side: Side {
    if result.wrestler(side).action.queued is some(move) {
      @wrestler(side).action.queued == some(move) and not result.wrestler(side).action.starts(move)
    }
  }

  // No clash cuts a windup or a recovery short, or makes one last longer.
  claim every side: Side {
    runs_its_course(@wrestler(side).action, result.wrestler(side).action)
  }

  // Where this tick would leave them if nobody struck.
  spec untouched = @moved().facing_each_other().kept_apart()
  spec is_in_reach = gap(untouched.red, untouched.blue) <= clash.reach

  // Nobody is jolted, except at the tick when a shove or a pull has had its whole windup.
  claim if not is_striking(@red.action) and not is_striking(@blue.action) {
    every side: Side {
      result.wrestler(side)
          == Wrestler { ..untouched.wrestler(side), action: @wrestler(side).action.advanced() }
        and result.wrestler(side).slide.abs() <= @wrestler(side).slide.abs()
        and result.wrestler(side).sway.abs() <= @wrestler(side).sway.abs()
    }
  }

  // A shove is stopped by a brace or a sidestep that's up at that tick, and by nothing else.
  claim every side: Side {
    if ends_windup(@wrestler(side).action, :shove) {
      (result.wrestler(side).action.stance is :rebound)
          == (is_in_reach and is_up(@wrestler(side.other()).action, :brace))
        and (result.wrestler(side).action.stance is :stumble)
          == (is_in_reach and is_up(@wrestler(side.other()).action, :sidestep))
    }
  }

  // Stopping a shove uses the defence up, and a man who sidesteps is neither driven back nor
  // tipped.
  claim every side: Side {
    if is_in_reach and ends_windup(@wrestler(side.other()).action, :shove) {
      if is_up(@wrestler(side).action, :brace) {
        result.wrestler(side).action.stance == :recovery(:brace)
      } else if is_up(@wrestler(side).action, :sidestep) {
        result.wrestler(side).action.stance == :recovery(:sidestep)
          and result.wrestler(side).slide >= untouched.wrestler(side).slide
          and result.wrestler(side).sway == untouched.wrestler(side).sway
      }
    }
  }

  // A jolt really acts. A man who's being driven back loses ground, and what he has yet to sway
  // goes into his lean, apart from the little that he can right in a tick.
  claim every side: Side {
    if result.has_changed_ends == @has_changed_ends {
      is_acted_on(@wrestler(side), untouched.wrestler(side))
    }
  }

  // A man is out just when his own slide and footwork leave him past the straw, and never to make
  // room.
  claim every side: Side {
    result.wrestler(side).is_out(result.ring) == @moved().wrestler(side).is_out(result.ring)
  }

  // After the charge, a man who'd stop inside the straw stays in unless it comes past him, and
  // nothing but a new blow uses up the ground that he needs behind him.
  claim every side: Side {
    if @verdict() is none
        and @wrestler(side).action.stance is not :charge
        and stopping_point(@wrestler(side)).abs() <= result.ring.radius()
        and not @wrestler(side).is_out(result.ring) {
      not result.wrestler(side).is_out(result.ring)
        and stopping_point(untouched.wrestler(side)) >= -result.ring.radius()
    }
  }

  // The straw never pushes or tips a man who's standing still, chest to chest with another.
  claim if gap(@red, @blue) == wrestler.contact_gap and is_still(@red) and is_still(@blue) {
    every side: Side {
      is_still(untouched.wrestler(side))
        and result.wrestler(side).position == @wrestler(side).position
    }
  }

  // A blow lands on a man in reach who neither stops it nor strikes at the same tick.
  claim every side: Side {
    every blow: Move {
      if is_in_reach
          and ends_windup(@wrestler(side.other()).action, blow)
          and is_open_to(@wrestler(side).action, blow) {
        has_taken(blow, untouched.wrestler(side), result.wrestler(side))
      }
    }
  }

  // A blow from out of reach doesn't touch him, and nor does a pull that he has sidestepped.
  claim every side: Side {
    if not is_striking(@wrestler(side).action)
        and (not is_in_reach
          or (ends_windup(@wrestler(side.other()).action, :pull)
            and is_up(@wrestler(side).action, :sidestep))) {
      result.wrestler(side)
        == Wrestler { ..untouched.wrestler(side), action: @wrestler(side).action.advanced() }
    }
  }

  // A man who's recovering is helpless up to his last tick, whatever he has tapped.
  claim every side: Side {
    every blow in [Move.shove, Move.pull] {
      if is_in_reach
          and ends_windup(@wrestler(side.other()).action, blow)
          and @wrestler(side).action.stance is :recovery(_) | :rebound | :stumble {
        has_taken(blow, untouched.wrestler(side), result.wrestler(side))
      }
    }
  }

  @moved().facing_each_other().kept_apart().advanced().clashed()
}

// Whether the coming tick completes this move's windup.
spec fn ends_windup(action: Action, move: Move) -> Bool {
  action.stance == :windup(move) and action.age + 1 == action.length()
}

spec fn is_striking(action: Action) -> Bool {
  ends_windup(action, :shove) or ends_windup(action, :pull)
}

// Whether this defence is in force at the coming tick.
spec fn is_up(action: Action, defence: Move) -> Bool {
  ends_windup(action, defence)
    or (action.stance == :active(defence) and action.age + 1 < defence.active)
}

spec fn is_open_to(action: Action, blow: Move) -> Bool {
  not is_striking(action)
    and not is_up(action, :sidestep)
    and (blow is :pull or (blow is :shove and not is_up(action, :brace)))
}

// A shove drives and tips a man backward. A pull drags him forward, but may be too weak to tip him.
spec fn has_taken(blow: Move, before: Wrestler, after: Wrestler) -> Bool {
  if blow is :shove {
    after.slide < before.slide and after.sway < before.sway
  } else {
    after.slide > before.slide and after.sway >= before.sway
  }
}

// Where the blows so far would leave him.
spec fn stopping_point(man: Wrestler) -> Int { man.position + man.slide }

spec fn is_still(man: Wrestler) -> Bool {
  man.action.stance is :ready and man.lean == 0 and man.slide == 0 and man.sway == 0
}

spec fn is_acted_on(before: Wrestler, after: Wrestler) -> Bool {
  is_driven_back = before.slide < 0 and before.action.stance is not :charge
  (not is_driven_back or after.position < before.position)
    and (before.sway == 0 or after.sway.abs() < before.sway.abs())
    and (after.lean + after.sway - before.lean - before.sway).abs() <= 20
}

// Every way that a stance may go on from one tick to the next.
spec fn runs_its_course(before: Action, after: Action) -> Bool {
  if before.age + 1 < before.length() {
    goes_on = after.stance == before.stance
      and after.age == before.age + 1
      and after.length() == before.length()
    return match before.stance {
      // A defence that has stopped a shove is over early, but still has its whole recovery.
      :active(move) if move is :brace | :sidestep =>
        goes_on or (after.stance == :recovery(move) and after.age == 0)
      else => goes_on
    }
  }

  after.age == 0 and match before.stance {
    :charge => after.stance is :rebound
    :windup(:shove) => after.stance is :active(:shove) | :rebound | :stumble
    :windup(:pull) => after.stance is :active(:pull)
    // A defence may stop a shove at its very first tick.
    :windup(move) => after.stance == :active(move) or after.stance == :recovery(move)
    :active(move) => after.stance == :recovery(move)
    // He's free, so a move that's waiting starts at this very tick.
    :ready | :recovery(_) | :rebound | :stumble => if before.queued is some(move) {
      after.stance == :windup(move)
    } else {
      after.stance is :ready
    }
  }
}

// The straw moves in this first stage, so that the whole tick goes by where it now is.
fn Bout.moved(self) -> Bout {
  distance = gap(@red, @blue)
  Bout { ..self, ring: @ring.advanced(), red: @red.moved(distance), blue: @blue.moved(distance) }
}

fn Bout.facing_each_other(self) -> Bout {
  if gap(@red, @blue) >= 0 { return self }
  Bout { ..self, red: @red.turned(), blue: @blue.turned(), has_changed_ends: not @has_changed_ends }
}

fn Bout.kept_apart(self) -> Bout {
  // One man with room is enough to part them, at 200 mm a tick and to within the odd millimetre.
  claim every side: Side {
    if @verdict() is none
        and @red.action.stance is not :stumble
        and @blue.action.stance is not :stumble
        and min(@wrestler(side).position, stopping_point(@wrestler(side))) >= 200 - @ring.room() {
      gap(result.red, result.blue) >= min(gap(@red, @blue) + 200, wrestler.contact_gap - 1)
    }
  }

  // Nobody is handed to the oncoming straw: a man who gives ground still stops 250 mm inside it.
  claim every side: Side {
    if @ring.is_closing() and result.wrestler(side) != @wrestler(side) {
      min(result.wrestler(side).position, stopping_point(result.wrestler(side)))
        >= 250 - @ring.radius()
    }
  }

  Bout { ..self, red: @red.kept_apart(@blue, @ring), blue: @blue.kept_apart(@red, @ring) }
}

fn Bout.advanced(self) -> Bout {
  Bout {
    ..self,
    red: Wrestler { ..@red, action: @red.action.advanced() },
    blue: Wrestler { ..@blue, action: @blue.action.advanced() },
  }
}

fn Bout.clashed(self) -> Bout {
  Bout { ..self, red: clash.settled(@red, @blue, @ring), blue: clash.settled(@blue, @red, @ring) }
}

// This is none while both wrestlers are on their feet in the ring.
pub fn Bout.verdict(self) -> Verdict? {
  claim (result is none) == (is_standing_in_ring(@red, @ring) and is_standing_in_ring(@blue, @ring))
  claim every side: Side {
    (result == some(:won(side)))
      == (is_standing_in_ring(@wrestler(side), @ring)
        and not is_standing_in_ring(@wrestler(side.other()), @ring))
  }

  match (@red.has_lost(@ring), @blue.has_lost(@ring)) {
    (false, false) => none
    (false, true) => :won(:red)
    (true, false) => :won(:blue)
    (true, true) => :dead_heat
  }
}

pub spec fn is_standing_in_ring(man: Wrestler, ring: Ring) -> Bool {
  ring.radius() > 0
    and -ring.radius() <= man.position <= ring.radius()
    and -wrestler.falling_lean < man.lean < wrestler.falling_lean
}

// The same bout with each player in the other's place.
pub spec fn mirrored(bout: Bout) -> Bout { Bout { ..bout, red: bout.blue, blue: bout.red } }

// A bout starts as its own mirror image, and every tap, tick and verdict respects the mirror. So
// swapping the players' taps gives the mirrored result, however long the bout.
pub proof fn neither_side_is_favoured(bout: Bout, side: Side, move: Move) {
  claim mirrored(Bout { ring: bout.ring }) == Bout { ring: bout.ring }
  claim mirrored(bout).tapped(side.other(), move) == mirrored(bout.tapped(side, move))
  claim if bout.stepped() returns next { mirrored(bout).stepped() == mirrored(next) }
  claim (mirrored(bout).verdict() == some(:won(side.other())))
    == (bout.verdict() == some(:won(side)))
  claim (mirrored(bout).verdict() == some(:dead_heat)) == (bout.verdict() == some(:dead_heat))
}

pub proof fn order_of_taps_is_ignored(bout: Bout, red_move: Move, blue_move: Move) {
  claim bout.tapped(:red, red_move).tapped(:blue, blue_move)
    == bout.tapped(:blue, blue_move).tapped(:red, red_move)
}
