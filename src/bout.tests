import ./action { Action }

// A wrestler who's free to move.
fn standing(position: Int, lean: Int = 0) -> Wrestler {
  Wrestler { position, lean, action: Action.new() }
}

// The bout after this many ticks, or as it was when it ended.
fn Bout.after(self, ticks: Int) -> Bout {
  var bout = self
  for _ in 0..ticks {
    if bout.verdict() is none { bout = bout.stepped() }
  }

  bout
}

test "the opening charge ends chest to chest in the middle, where they stay" {
  bout = Bout {}.after(each(100, 5000))
  expect bout.red.position == -450 and bout.red.lean == 0 and bout.red.action.stance is :ready
  expect bout.blue == bout.red
}

test "a tap during the charge is the first move after it" {
  bout = Bout {}.tapped(:blue, :pull).after(action.charge_ticks + action.rebound_ticks)
  expect bout.blue.action.stance == :windup(:pull) and bout.red.action.stance == :ready
}

test "wrestlers who are left alone close in and stand up straight" {
  bout = Bout { red: standing(-2000, lean: -900), blue: standing(-1000, lean: 900) }.after(100)
  expect gap(bout.red, bout.blue) == wrestler.contact_gap
  expect bout.red.lean == 0 and bout.blue.lean == 0
}

test "standing on the straw is still in, and a step past it is out" {
  expect Bout { red: standing(-2275) }.verdict() is none
  expect Bout { red: standing(-2276) }.verdict() == :won(:blue)
  expect Bout { blue: standing(2276) }.verdict() == :won(:red)
}

test "a wrestler can fall either way" {
  way = each(-1, 1)
  expect Bout { red: standing(0, lean: 999 * way) }.verdict() is none
  expect Bout { red: standing(0, lean: 1000 * way) }.verdict() == :won(:blue)
}

test "it's a dead heat if one falls as the other steps out" {
  expect Bout { red: standing(1400, lean: 1000), blue: standing(-2300) }.verdict() == :dead_heat
}
