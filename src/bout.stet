// One bout, from the opening charge until somebody loses.
//
// Each stage of a tick works out both wrestlers from the same earlier state, by the same function.
// That's what keeps it fair, so never update one of them from the other's new state.
import ./action { Move }
import ./side { Side }
import ./wrestler { Wrestler, gap }

pub data Bout { red: Wrestler = Wrestler {}, blue: Wrestler = Wrestler {} }

pub type Verdict = won(Side) | dead_heat

pub fn Bout.wrestler(self, side: Side) -> Wrestler {
  if side is :red { @red } else { @blue }
}

pub fn Bout.tapped(self, side: Side, move: Move) -> Bout {
  // A tap always reaches its own wrestler, and changes nothing but his action.
  claim result.wrestler(side)
    == Wrestler { ..@wrestler(side), action: @wrestler(side).action.tapped(move) }
  claim result.wrestler(side.other()) == @wrestler(side.other())

  match side {
    :red => Bout { ..self, red: Wrestler { ..@red, action: @red.action.tapped(move) } }
    :blue => Bout { ..self, blue: Wrestler { ..@blue, action: @blue.action.tapped(move) } }
  }
}

// The bout one tick later.
pub fn Bout.stepped(self) -> Bout { @moved().kept_apart().advanced() }

fn Bout.moved(self) -> Bout {
  distance = gap(@red, @blue)
  Bout { ..self, red: @red.moved(distance), blue: @blue.moved(distance) }
}

fn Bout.kept_apart(self) -> Bout {
  Bout { ..self, red: @red.kept_apart(@blue), blue: @blue.kept_apart(@red) }
}

fn Bout.advanced(self) -> Bout {
  Bout {
    ..self,
    red: Wrestler { ..@red, action: @red.action.advanced() },
    blue: Wrestler { ..@blue, action: @blue.action.advanced() },
  }
}

// This is none while both wrestlers are on their feet in the ring.
pub fn Bout.verdict(self) -> Verdict? {
  claim (result is none) == (is_standing_in_ring(@red) and is_standing_in_ring(@blue))
  claim every side: Side {
    (result == some(:won(side)))
      == (is_standing_in_ring(@wrestler(side)) and not is_standing_in_ring(@wrestler(side.other())))
  }

  match (@red.has_lost(), @blue.has_lost()) {
    (false, false) => none
    (false, true) => :won(:red)
    (true, false) => :won(:blue)
    (true, true) => :dead_heat
  }
}

pub spec fn is_standing_in_ring(man: Wrestler) -> Bool {
  -wrestler.ring_radius <= man.position <= wrestler.ring_radius
    and -wrestler.falling_lean < man.lean < wrestler.falling_lean
}
