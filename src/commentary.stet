// What the screen says in words.
import ./action { Stance }
import ./bout { Bout }
import ./game { Game }
import ./ring { Ring }
import ./side { Side }
import ./wrestler { Blow, Wrestler }

const advice = "Brace or sidestep a shove. Pull a man who leans in. Shove one who pulls."
const short_advice = "Shove beats pull beats brace beats shove"

// How long the referee's call is up, from the start of the charge. It's gone before the wrestlers
// are free to move, so that it covers none of the fighting.
const call_ticks = 28

const countdown_seconds = 3

// The announcement in front of the ring, and whose win it announces, if anyone's.
pub fn headline(state: Game) -> (Text, Side?)? {
  if state.is_paused() { return ("PAUSED", none) }

  match (state.scene, state.bout.verdict()) {
    (:title, _) => ("SUMO FOR TWO", none)
    (:crouch, _) if state.age >= game.crouch_ticks / 2 => ("READY", none)
    (:fight, _) if state.age < call_ticks => ("HAKKEYOI!", none)
    (:replay, _) => ("REPLAY", none)
    (:score, _) if state.champion() is some(side) => ("{side.title.upper_ascii()} CHAMPION", side)
    (:finish | :score, some(:won(side))) => ("{side.title.upper_ascii()} WINS", side)
    (:finish | :score, some(:dead_heat)) => ("DEAD HEAT", none)
    else => none
  }
}

// The line under the ring. If it wouldn't fit in `columns`, it has a wording that fits in 40.
pub fn caption(state: Game, columns: Int) -> Text {
  match state.scene {
    :title | :crouch => if advice.size <= columns { advice } else { short_advice }
    :fight => warning(state.bout.ring)
    :finish | :replay | :score => {
      full = ending(state.bout)
      if full.size <= columns { full } else { ending(state.bout, is_short: true) }
    }
  }
}

fn warning(ring: Ring) -> Text {
  if ring.is_closing() { return "The ring is closing!" }

  seconds = (action.tick * ring.open_ticks_left()).seconds() + 1
  if seconds <= countdown_seconds { "The ring closes in {seconds}" } else { "" }
}

// The line under the caption, on the screens where the length can be chosen.
pub fn match_length(state: Game) -> Text {
  if not state.scene.is_between_bouts() { return "" }

  offer = if state.can_choose_any_length() { " (keys 1-5)" } else { "" }
  "First to {state.wins_needed}{offer}"
}

// What Space would do, or what else is going on.
pub fn prompt(state: Game) -> Str {
  if state.is_paused() {
    return if state.can_quit() { "Space: go on   Q: quit" } else { "Space: go on" }
  }

  match state.scene {
    :title => "Space: start   Q: quit"
    :crouch | :fight => "Esc: pause"
    :finish => ""
    :replay => "Slow replay   Space: skip"
    :score if not state.can_proceed() => "Esc: pause"
    :score if state.champion() is not none => "Space: new match   Esc: pause"
    :score if state.bout.verdict() == :dead_heat => "Space: fight it again"
    :score => "Space: next bout   Esc: pause"
  }
}

pub table doing(stance: Stance) -> Str {
  :ready             => "ready"
  :charge            => "charging"
  :rebound           => "reeling"
  :stumble           => "stumbling"
  :windup(_)         => "winding up"
  :active(:shove)    => "SHOVE!"
  :active(:pull)     => "PULL!"
  :active(:brace)    => "BRACED"
  :active(:sidestep) => "ASIDE"
  :recovery(_)       => "recovering"
}

fn ending(bout: Bout, is_short: Bool = false) -> Text {
  verdict = bout.verdict() else panic("a bout with no verdict has no ending")
  :won(winner) = verdict else return "They went together, so nobody scores."

  loser = bout.wrestler(winner.other())
  if bout.ring.is_closing() and loser.is_out(bout.ring) and not loser.has_moved_outward {
    return "{winner.other().title} is caught by the closing ring."
  }

  blow = deciding_blow(loser, bout.ring)
  "{winner.other().title} {cause(blow)} and {fate(loser.as_he_faces(), bout.ring, is_short)}."
}

// A blow that went the other way can't be why he lost, even if it came later.
fn deciding_blow(loser: Wrestler, ring: Ring) -> Blow? {
  went_forward = if loser.is_out(ring) { loser.position > 0 } else { loser.lean > 0 }
  if went_forward { loser.forward_blow } else { loser.backward_blow }
}

fn cause(blow: Blow?) -> Str {
  match blow {
    some(:taken(:shove(_))) => "takes a shove"
    some(:taken(:pull(_))) => "is pulled off balance"
    some(:made(:dodged_shove)) => "shoves into a sidestep"
    some(:made(:blocked_shove(_))) => "bounces off a brace"
    some(:made(:shove(_) | :missed_shove)) => "overreaches"
    some(:made(:pull(_) | :missed_pull)) => "pulls once too often"
    some(:taken(_)) | none => "loses his footing"
  }
}

fn fate(man: Wrestler, ring: Ring, is_short: Bool) -> Str {
  if is_short {
    return if man.is_out(ring) { "is out" } else { "falls" }
  }

  if man.is_out(ring) { return "goes over the straw" }
  if man.lean > 0 { "falls on his face" } else { "lands on his back" }
}
