// What a wrestler is doing and what he'll do next. This is the timing of moves, and nothing else.
import ./breath { Breath }

// The rules advance in ticks, and every length of time in them is a number of ticks.
pub const tick = 20ms

pub table Move | windup: Size | active: Size | recovery: Size {
  shove        | 16           | 5            | 18
  pull         | 13           | 5            | 18
  brace        | 4            | 22           | 10
  sidestep     | 6            | 15           | 18
}

// A winded man's shove has this windup. It leaves time to sidestep after a reaction of 340 ms.
pub const winded_windup = 25

claim winded_windup >= Move.shove.windup

pub const charge_ticks = 10
pub const rebound_ticks = 28
const stumble_ticks = 48

pub type Stance =
  | ready
  | windup(Move)
  | active(Move)
  | recovery(Move)
  // The opening charge.
  | charge
  // Helpless after running into something solid.
  | rebound
  // Helpless after shoving into a sidestep.
  | stumble

pub type Action {
  pub readonly stance: Stance = :ready,
  // How many ticks the stance has lasted.
  pub readonly age: Size = 0,
  // There's room for one move, so that mashing or holding a key can't build a backlog.
  pub readonly queued: Move? = none,
  pub readonly breath: Breath = Breath.new(),
}
  claim @age < @length()
  // A tap never waits while the wrestler is free to act on it.
  claim if @stance is :ready { @queued is none }

pub fn Action.new() -> Action { Action {} }

pub fn Action.charge() -> Action { Action { stance: :charge } }

// How many ticks his stance lasts. A wrestler who's ready is free again at every tick.
pub fn Action.length(self) -> Size {
  // The claims about timing count by this function, so these tie it to the table of moves.
  claim if @stance is :windup(move) {
    result == if move is :shove and @breath.is_winded() { winded_windup } else { move.windup }
  }

  claim if @stance is :recovery(move) { result == move.recovery }

  // A shove that's stopped never leaves a man free sooner than one that lands.
  claim if @stance is :rebound | :stumble { result >= Move.shove.active + Move.shove.recovery }

  match @stance {
    :ready => 1
    :windup(:shove) if @breath.is_winded() => winded_windup
    :windup(move) => move.windup
    :active(move) => move.active
    :recovery(move) => move.recovery
    :charge => charge_ticks
    :rebound => rebound_ticks
    :stumble => stumble_ticks
  }
}

// Starts the move if the wrestler is free, and otherwise makes it the one that goes next.
pub fn Action.tapped(self, move: Move) -> Action {
  claim if @stance is :ready {
    result.stance == :windup(move) and result.age == 0 and result.queued is none
  } else {
    result.stance == @stance and result.age == @age and result.queued == some(move)
  }

  claim result.breath == @breath

  if @stance is :ready {
    Action { ..self, stance: :windup(move) }
  } else {
    Action { ..self, queued: move }
  }
}

// The action one tick later.
pub fn Action.advanced(self) -> Action {
  // Time never cuts a stance short.
  claim if @age + 1 < @length() { result.stance == @stance and result.age == @age + 1 }

  // A queued move waits until it starts, and is then used up. No other move starts.
  claim result.queued == @queued or (@queued is some(move) and result.starts(move))
  claim every move: Move {
    if result.starts(move) { @queued == some(move) and result.queued is none }
  }

  // A move takes effect only after its whole windup, and leads only to its recovery.
  claim every move: Move {
    if result.stance == :active(move) and @stance != :active(move) {
      @stance == :windup(move) and @age + 1 == @length()
    }
  }

  claim if @stance is :active(move) { result.stance == @stance or result.stance == :recovery(move) }

  // His breath stands still while he winds up a shove, so its length is settled when it starts.
  breath = if @stance == :windup(:shove) { @breath } else { @breath.advanced() }
  if @age + 1 < @length() { return Action { ..self, age: @age + 1, breath } }

  match @stance {
    :windup(:shove) => Action {
      stance: :active(:shove),
      queued: @queued,
      breath: breath.after_shove(),
    }
    :windup(move) => Action { stance: :active(move), queued: @queued, breath }
    :active(move) => Action { stance: :recovery(move), queued: @queued, breath }
    :charge => Action { stance: :rebound, queued: @queued, breath }
    :ready | :recovery(_) | :rebound | :stumble => {
      if @queued is some(move) { Action { breath }.tapped(move) } else { Action { breath } }
    }
  }
}

pub spec fn Action.starts(self, move: Move) -> Bool { @stance == :windup(move) and @age == 0 }

pub fn Action.rebounding(self) -> Action { Action { ..self, stance: :rebound, age: 0 } }

pub fn Action.stumbling(self) -> Action { Action { ..self, stance: :stumble, age: 0 } }

// A defence stops one shove. Its recovery starts at once, which leaves time for a counterattack.
pub fn Action.spent(self) -> Action {
  :active(move) = @stance else return self
  Action { ..self, stance: :recovery(move), age: 0 }
}

pub fn Action.is_helpless(self) -> Bool { @stance is :recovery(_) | :rebound | :stumble }

pub fn Action.is_making(self, move: Move) -> Bool {
  @stance == :windup(move) or @stance == :active(move)
}
