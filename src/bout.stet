// One bout, from the opening charge until somebody loses.
//
// Each stage of a tick works out both wrestlers from the same earlier state, by the same function.
// That's what keeps it fair, so never update one of them from the other's new state.
import ./action { Action, Move }
import ./clash
import ./ring { Ring }
import ./side { Side }
import ./wrestler { Wrestler, gap }

part bout_proofs

pub data Bout {
  red: Wrestler = Wrestler {},
  blue: Wrestler = Wrestler {},
  // Whether they have passed each other, which puts Red on the right.
  has_changed_ends: Bool = false,
  ring: Ring = Ring {},
}

pub type Verdict = won(Side) | dead_heat

pub fn Bout.wrestler(self, side: Side) -> Wrestler {
  if side is :red { @red } else { @blue }
}

pub fn Bout.tapped(self, side: Side, move: Move) -> Bout {
  // A tap always reaches its own wrestler, and changes nothing but his action.
  claim result.wrestler(side)
    == Wrestler { ..@wrestler(side), action: @wrestler(side).action.tapped(move) }
  claim result.wrestler(side.other()) == @wrestler(side.other())
  claim result.has_changed_ends == @has_changed_ends and result.ring == @ring

  match side {
    :red => Bout { ..self, red: Wrestler { ..@red, action: @red.action.tapped(move) } }
    :blue => Bout { ..self, blue: Wrestler { ..@blue, action: @blue.action.tapped(move) } }
  }
}

// The bout one tick later. The stages follow in order, and bout_proofs.stet has the rules.
pub fn Bout.stepped(self) -> Bout {
  @moved().facing_each_other().kept_apart().advanced().clashed()
}

// The straw moves in this first stage, so that the whole tick goes by where it now is.
fn Bout.moved(self) -> Bout {
  distance = gap(@red, @blue)
  Bout { ..self, ring: @ring.advanced(), red: @red.moved(distance), blue: @blue.moved(distance) }
}

fn Bout.facing_each_other(self) -> Bout {
  if gap(@red, @blue) >= 0 { return self }
  Bout { ..self, red: @red.turned(), blue: @blue.turned(), has_changed_ends: not @has_changed_ends }
}

fn Bout.kept_apart(self) -> Bout {
  // One man with room is enough to part them, at 200 mm a tick and to within the odd millimetre.
  claim every side: Side {
    if @verdict() is none
        and @red.action.stance is not :stumble
        and @blue.action.stance is not :stumble
        and min(@wrestler(side).position, stopping_point(@wrestler(side))) >= 200 - @ring.room() {
      gap(result.red, result.blue) >= min(gap(@red, @blue) + 200, wrestler.contact_gap - 1)
    }
  }

  // Nobody is handed to the oncoming straw: a man who gives ground still stops 250 mm inside it.
  claim every side: Side {
    if @ring.is_closing() and result.wrestler(side) != @wrestler(side) {
      min(result.wrestler(side).position, stopping_point(result.wrestler(side)))
        >= 250 - @ring.radius()
    }
  }

  Bout { ..self, red: @red.kept_apart(@blue, @ring), blue: @blue.kept_apart(@red, @ring) }
}

// Where the blows so far would leave him.
spec fn stopping_point(man: Wrestler) -> Int { man.position + man.slide }

fn Bout.advanced(self) -> Bout {
  Bout {
    ..self,
    red: Wrestler { ..@red, action: @red.action.advanced() },
    blue: Wrestler { ..@blue, action: @blue.action.advanced() },
  }
}

fn Bout.clashed(self) -> Bout {
  Bout { ..self, red: clash.settled(@red, @blue, @ring), blue: clash.settled(@blue, @red, @ring) }
}

// This is none while both wrestlers are on their feet in the ring.
pub fn Bout.verdict(self) -> Verdict? {
  claim (result is none) == (is_standing_in_ring(@red, @ring) and is_standing_in_ring(@blue, @ring))
  claim every side: Side {
    (result == some(:won(side)))
      == (is_standing_in_ring(@wrestler(side), @ring)
        and not is_standing_in_ring(@wrestler(side.other()), @ring))
  }

  match (@red.has_lost(@ring), @blue.has_lost(@ring)) {
    (false, false) => none
    (false, true) => :won(:red)
    (true, false) => :won(:blue)
    (true, true) => :dead_heat
  }
}

pub spec fn is_standing_in_ring(man: Wrestler, ring: Ring) -> Bool {
  ring.radius() > 0
    and -ring.radius() <= man.position <= ring.radius()
    and -wrestler.falling_lean < man.lean < wrestler.falling_lean
}
