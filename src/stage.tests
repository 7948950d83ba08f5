import ./action { Action, Move }

fn standing(position: Int, lean: Int = 0) -> Wrestler {
  Wrestler { position, lean, action: Action.new() }
}

fn figure_in(bout: Bout, side: Side) -> Figure {
  var state = Game.new()
  state.proceed()
  for _ in 0..game.crouch_ticks { state.tick() }
  figure(state, Shot { bout }, side)
}

test "Red is on the left until they change ends" {
  expect figure_in(Bout {}, :red).x < 0.0 and figure_in(Bout {}, :red).facing == 1.0
  expect figure_in(Bout {}, :blue).x == -figure_in(Bout {}, :red).x
  expect figure_in(Bout { has_changed_ends: true }, :red).x > 0.0
}

test "a wrestler tips the way that he leans" {
  tilts = [-800, -200, 0, 200, 800].map(
    lean => figure_in(Bout { red: standing(0, lean) }, :red).pose.tilt
  )
  for at in 1..tilts.size { expect tilts[at] > tilts[at - 1] + 0.1 }
}

test "a wrestler who's still in has both feet inside the straw" {
  shown = figure_in(Bout { red: standing(-wrestler.ring_radius) }, :red)
  expect shown.x + shown.pose.back_foot.x >= -arena.ring_radius - 0.001
}

test "a stumbler keeps running the same way as he passes his opponent" {
  var bout = Bout { red: standing(-450), blue: standing(-450) }.tapped(:red, :shove), x = -1.0
  for ticks in 0..60 {
    bout = if ticks == 8 { bout.tapped(:blue, :sidestep).stepped() } else { bout.stepped() }
    shown = figure_in(bout, :red)
    expect shown.facing == 1.0 and shown.x >= x
    x = shown.x
  }

  expect bout.has_changed_ends
}

test "no two moves look alike halfway through their windups" {
  poses = Move.all.map(move => {
    var bout = Bout { red: standing(-450) }.tapped(:red, move)
    for _ in 0..move.windup / 2 { bout = bout.stepped() }
    figure_in(bout, :red).pose
  })

  for at, one in poses { expect one != pose.guard and not poses[..at].has(one) }
}
