fn Action.after(self, ticks: Int) -> Action {
  var action = self
  for _ in 0..ticks { action = action.advanced() }
  action
}

// The moves that start if nothing more is tapped.
fn moves_to_come(action: Action) -> List<Move> {
  var moves = List<Move>()
  for ticks in 1..200 {
    later = action.after(ticks)
    if later.stance is :windup(move) and later.age == 0 { moves.push(move) }
  }

  moves
}

test "a move winds up, takes effect and recovers" {
  move = each(Move.all)
  action = Action.new().tapped(move)
  expect action.after(move.windup - 1).stance == :windup(move)
  expect action.after(move.windup).stance == :active(move)
  expect action.after(move.windup + move.active).stance == :recovery(move)
  expect action.after(move.windup + move.active + move.recovery - 1).stance == :recovery(move)
  expect action.after(move.windup + move.active + move.recovery).stance == :ready
}

test "every windup lasts long enough to be seen, and so does every recovery" {
  move = each(Move.all)
  expect tick * move.windup >= 80ms and tick * move.recovery >= 200ms
}

test "a tap during recovery starts as the recovery ends" {
  recovering = Action.new().tapped(:shove).after(Move.shove.windup + Move.shove.active)
  expect recovering.tapped(:pull).after(Move.shove.recovery - 1).stance == :recovery(:shove)
  expect recovering.tapped(:pull).after(Move.shove.recovery).stance == :windup(:pull)
}

test "after any mashing, only the last tap is still to come" (taps: List<Move>, last: Move) {
  var action = Action.new().tapped(:brace)
  for move in taps { action = action.tapped(move).advanced() }
  expect moves_to_come(action.tapped(last)) == [last]
}

// How many ticks it is from now until his shove comes out of its windup.
fn ticks_to_shove(action: Action) -> Int {
  var ticks = 0
  while action.after(ticks).stance != :active(:shove) { ticks += 1 }
  ticks
}

const just_shoved = Action.new().tapped(:shove).after(Move.shove.windup)

test "a shove that starts within 1.2 seconds of the last one has a windup of 500 ms" {
  rest = each(23..100)
  windup = tick * ticks_to_shove(just_shoved.after(rest).tapped(:shove))
  expect windup == if tick * rest < 1200ms { 500ms } else { 320ms }
}

test "a shove that's queued behind another is slow, however that one ended" {
  var action = each(just_shoved, just_shoved.rebounding(), just_shoved.stumbling()).tapped(:shove)
  while action.stance is not :windup(_) { action = action.advanced() }
  expect tick * ticks_to_shove(action) == 500ms
}

test "only shoves wind a man, and only his shoves are slower for it" {
  move = each(Move.pull, Move.brace, Move.sidestep)
  expect just_shoved.after(23).tapped(move).after(move.windup).stance == :active(move)

  moved = Action.new().tapped(move).after(move.windup + move.active + move.recovery)
  expect tick * ticks_to_shove(moved.tapped(:shove)) == 320ms
}

test "a man who has got his breath back starts afresh" {
  shoved_twice = just_shoved.after(23).tapped(:shove).after(winded_windup)
  expect shoved_twice.breath.shoves == 2 and shoved_twice.after(60) == Action.new()
}
