// Red shoves with this lean and from this position, and Blue taps this move 8 ticks later.
fn ending_of(position: Int, lean: Int, answer: action.Move) -> Text {
  var bout = Bout {
    red: Wrestler { position, lean, action: action.Action.new() },
    blue: Wrestler { position: -900 - position, action: action.Action.new() },
  }.tapped(:red, :shove)

  for ticks in 0..100 {
    if ticks == 8 { bout = bout.tapped(:blue, answer) }
    if bout.verdict() is none { bout = bout.stepped() }
  }

  ending(bout)
}

test "the caption says how the bout was lost" {
  expect ending_of(900, 400, :sidestep) == "Red shoves into a sidestep and goes over the straw."
  expect ending_of(-900, 850, :sidestep) == "Red shoves into a sidestep and falls on his face."
  expect ending_of(-450, -970, :brace) == "Red bounces off a brace and lands on his back."
  expect ending_of(-450, 600, :pull) == "Red is pulled off balance and falls on his face."
  expect ending_of(1300, 0, :shove) == "Blue takes a shove and goes over the straw."
}

test "a match's headlines name the winner of each bout, and then the champion" {
  var state = Game.new(), seen = List<Text>()
  for _ in 0..3000 {
    if headline(state) is some((text, _)) { seen.push_unique(text) }
    if state.scene is :title | :score { state.proceed() }
    state.tap(:blue, :shove)
    state.tick()
  }

  expect seen == ["SUMO FOR TWO", "READY", "HAKKEYOI!", "BLUE WINS", "REPLAY", "BLUE CHAMPION"]
}
