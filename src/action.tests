fn Action.after(self, ticks: Int) -> Action {
  var action = self
  for _ in 0..ticks { action = action.advanced() }
  action
}

// The moves that start if nothing more is tapped.
fn moves_to_come(action: Action) -> List<Move> {
  var moves = List<Move>()
  for ticks in 1..200 {
    later = action.after(ticks)
    if later.stance is :windup(move) and later.age == 0 { moves.push(move) }
  }

  moves
}

test "a move winds up, takes effect and recovers" {
  move = each(Move.all)
  action = Action.new().tapped(move)
  expect action.after(move.windup - 1).stance == :windup(move)
  expect action.after(move.windup).stance == :active(move)
  expect action.after(move.windup + move.active).stance == :recovery(move)
  expect action.after(move.windup + move.active + move.recovery - 1).stance == :recovery(move)
  expect action.after(move.windup + move.active + move.recovery).stance == :ready
}

test "every windup lasts long enough to be seen, and so does every recovery" {
  move = each(Move.all)
  expect tick * move.windup >= 80ms and tick * move.recovery >= 200ms
}

test "a tap during recovery starts as the recovery ends" {
  recovering = Action.new().tapped(:shove).after(Move.shove.windup + Move.shove.active)
  expect recovering.tapped(:pull).after(Move.shove.recovery - 1).stance == :recovery(:shove)
  expect recovering.tapped(:pull).after(Move.shove.recovery).stance == :windup(:pull)
}

test "after any mashing, only the last tap is still to come" (taps: List<Move>, last: Move) {
  var action = Action.new().tapped(:brace)
  for move in taps { action = action.tapped(move).advanced() }
  expect moves_to_come(action.tapped(last)) == [last]
}
