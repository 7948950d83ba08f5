import extra/tui
import ./action { Move }
import ./bout { squared_up, standing }
import ./picture { Ink }
import ./screen { fighting, pixels_in }

fn figure_in(bout: Bout, side: Side) -> Figure {
  figure(fighting(0s).app.game, Shot { bout }, side)
}

test "Red is on the left until they change ends" {
  expect figure_in(Bout {}, :red).x < 0.0 and figure_in(Bout {}, :red).facing == 1.0
  expect figure_in(Bout {}, :blue).x == -figure_in(Bout {}, :red).x
  expect figure_in(Bout { has_changed_ends: true }, :red).x > 0.0
}

test "a wrestler tips the way that he leans" {
  tilts = [-800, -200, 0, 200, 800].map(
    lean => figure_in(Bout { red: standing(0, lean) }, :red).pose.tilt
  )
  for at in 1..tilts.size { expect tilts[at] > tilts[at - 1] + 0.1 }
}

test "a wrestler who's still in has both feet inside the straw" {
  (age, radius) = each((0, 2275), (1000, 1025), (1204, 5))
  shown = figure_in(Bout { red: standing(-radius), ring: Ring { age } }, :red)
  for foot in [shown.pose.back_foot, shown.pose.front_foot] {
    expect (shown.x + foot.x).abs() <= F64(radius + 1) / 1000.0
  }
}

test "a stumbler keeps running the same way as he passes his opponent" {
  var bout = squared_up().tapped(:red, :shove), x = -1.0
  for ticks in 0..60 {
    bout = if ticks == 8 { bout.tapped(:blue, :sidestep).stepped() } else { bout.stepped() }
    shown = figure_in(bout, :red)
    expect shown.facing == 1.0 and shown.x >= x
    x = shown.x
  }

  expect bout.has_changed_ends
}

test "no two moves look alike halfway through their windups" {
  poses = Move.all.map(move => {
    var bout = Bout { red: standing(-450) }.tapped(:red, move)
    for _ in 0..move.windup / 2 { bout = bout.stepped() }
    figure_in(bout, :red).pose
  })

  for at, one in poses { expect one != pose.guard and not poses[..at].has(one) }
}

test "an arm is lit through the whole windup of an attack, and only then" {
  (move, ink) = each((Move.shove, Ink.spark), (:pull, :grasp))
  side = each(Side.all)
  var bout = squared_up().tapped(side, move)
  for _ in 0..move.windup {
    expect figure_in(bout, side).look.near_arm == ink
    expect figure_in(bout, side.other()).look == look(side.other())
    bout = bout.stepped()
  }

  expect figure_in(bout, side).look == look(side)
}

test "a white burst shows for a tenth of a second as a shove lands, unless it's sidestepped" {
  (answer, has_burst) = each(("", true), ("j", true), ("l", false))
  var screen = fighting(2s), burst_at = List<Duration>()
  screen.press("w")
  screen.wait(150ms)
  screen.press(answer)
  for _ in 0..20 {
    screen.wait(action.tick)

    // The starting lines are white too, so this looks only above the ground.
    var above = tui.Frame.new((160, 28))
    above.put_frame(0, 0, screen.app.frame((160, 45), :ansi256))
    if pixels_in(above, Ink.chalk.color(:ansi256)) > 0 {
      burst_at.push(action.tick * screen.app.game.age)
    }
  }

  expect burst_at == if has_burst { [2.32s, 2.34s, 2.36s, 2.38s, 2.4s] } else { [] }
}

// The leftmost column in which this wrestler's hair is drawn.
fn head_column(bout: Bout, side: Side) -> Int {
  var picture = Picture.new(120, 30), frame = tui.Frame.new((120, 30)), columns = List<Int>()
  figure_in(bout, side).draw_body(edit picture)
  picture.show(edit frame, 0, :ansi256)
  for row in frame.runs() {
    at = row.find_where(run => run.style.background == Ink.hair.color(:ansi256)) else continue
    columns.push(row[..at].sum(run => run.text.char_count()))
  }

  columns.min() else panic("he has no hair")
}

test "on the screen, a man's head goes toward his opponent as he leans in" {
  (side, has_changed_ends, rightward) = each<(Side, Bool, Int)>(
    (:red, false, 1),
    (:blue, false, -1),
    (:red, true, -1),
    (:blue, true, 1),
  )
  columns = [-600, 0, 600].map(lean => {
    man = standing(-450, lean)
    head_column(Bout { red: man, blue: man, has_changed_ends }, side) * rightward
  })

  expect columns[0] < columns[1] < columns[2]
}

test "the loser lands the way that he was going, and the winner stays up" {
  expect last_pose(standing(0, 1000), Ring {}) == pose.on_his_face
  expect last_pose(standing(0, -1000), Ring {}) == pose.on_his_back
  expect last_pose(standing(2300), Ring {}) == pose.on_his_face
  expect last_pose(standing(-2300), Ring {}) == pose.on_his_seat
  expect last_pose(standing(0), Ring {}).hand == pose.triumph.hand
}

test "each player's belt is in his own color" {
  expect figure_in(Bout {}, :red).look.belt == :red and figure_in(Bout {}, :blue).look.belt == :blue
}
