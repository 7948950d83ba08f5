import ./action { Action, Move }
import ./bout { standing }

// A wrestler in the middle of the ring, this many ticks after he began a move.
fn making(move: Move, ticks: Int) -> Wrestler {
  var doing = Action.new().tapped(move)
  for _ in 0..ticks { doing = doing.advanced() }
  Wrestler { position: -450, action: doing }
}

// The same, just as the move comes out of its windup.
fn delivering(move: Move) -> Wrestler { making(move, move.windup) }

const idle = standing(-450)

test "a shove is harder on a man who's pulling or helpless" {
  exposed = each(
    making(:pull, 5),
    making(:shove, 25),
    making(:brace, 30),
    Wrestler { ..idle, action: idle.action.rebounding() },
    Wrestler { ..idle, action: idle.action.stumbling() },
  )

  expect settled(exposed, delivering(:shove), Ring {}).slide
    < settled(idle, delivering(:shove), Ring {}).slide - 100
}

test "a pull is stronger on a man who's bracing" {
  expect settled(delivering(:brace), delivering(:pull), Ring {}).sway
    > settled(idle, delivering(:pull), Ring {}).sway + 100
}

test "a miss tips a man further than a blow that lands" {
  distant = Wrestler { ..idle, position: -1500 }
  expect settled(delivering(:shove), distant, Ring {}).sway
    > settled(delivering(:shove), idle, Ring {}).sway
    > 0
  expect settled(delivering(:pull), distant, Ring {}).sway
    < settled(delivering(:pull), idle, Ring {}).sway
    < 0
}

test "a man who trades shoves feels both his own and the other's" {
  shover = delivering(:shove)
  (traded, made, taken) = (
    settled(shover, shover, Ring {}),
    settled(shover, idle, Ring {}),
    settled(idle, shover, Ring {}),
  )
  expect traded.slide == made.slide + taken.slide and traded.sway == made.sway + taken.sway
}

test "a second stumble starts face to face, as the first did" {
  shover = Wrestler { ..delivering(:shove), has_run_past: true }
  stumbler = settled(shover, delivering(:sidestep), Ring {})
  expect stumbler.action.stance is :stumble and not stumbler.has_back_turned()
}
