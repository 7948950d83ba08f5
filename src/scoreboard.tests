import ./screen { fighting }
import ./wrestler { Wrestler }

// How many cells the bead is to the right of the meter's middle.
fn bead(bout: Bout, side: Side) -> Int {
  cells = balance_meter(bout, side).text.char_list()
  (cells.find('●') else panic("the meter has no bead")) - cells.size / 2
}

test "the bead moves toward the opponent as a man leans in, at either end of the ring" {
  (lean, cells) = each((0, 0), (200, 1), (500, 3), (999, 5), (1400, 5), (-200, -1), (-999, -5))
  red_leans = Bout { red: Wrestler { lean } }
  blue_leans = Bout { blue: Wrestler { lean } }
  expect bead(red_leans, :red) == cells and bead(red_leans, :blue) == 0
  expect bead(blue_leans, :blue) == -cells and bead(blue_leans, :red) == 0
  expect bead(Bout { ..red_leans, has_changed_ends: true }, :red) == -cells
  expect bead(Bout { ..blue_leans, has_changed_ends: true }, :blue) == cells
}

test "the meter turns yellow and then red before a man falls" {
  way = each(-1, 1)
  (lean, expected) = each((300, tui.Color.green), (350, :yellow), (650, :yellow), (700, :red))
  expect balance_meter(Bout { red: Wrestler { lean: lean * way } }, :red).style.color == expected
}

test "the key of the move under way is lit, and that of the next is underlined" {
  runs = key_list(:blue, Action.new().tapped(:pull).tapped(:brace), true)
  expect runs.filter(run => run.style.reverse).map(run => run.text) == ["K pull "]
  expect runs.filter(run => run.style.underline).map(run => run.text) == ["J brace "]
}

test "each player's meter and lit key are at his own end" {
  (shover, meters, lit) = each<(Side, [Str; 2], Str)>(
    (:red, ["├──────●────┤", "├─────●─────┤"], "W shove"),
    (:blue, ["├─────●─────┤", "├────●──────┤"], "I shove"),
  )

  var state = fighting(2.4s).app.game
  state.tap(shover, :shove)
  expect drawn(state).runs()[23].filter(run => run.style.reverse).map(run => "{run.text.trim()}")
    == ["{lit}"]

  // By now the shover is still tipped forward, and the other man has nearly righted himself.
  for _ in 0..35 { state.tick() }
  text = drawn(state).text()
  row = text.lines()[22].trim()
  expect row.starts_with(meters[0]) and row.ends_with(meters[1])
}

fn drawn(state: Game, columns: Int = 80) -> Frame {
  var frame = Frame.new((columns, 24))
  draw(edit frame, state)
  frame
}

test "a man is marked as winded exactly while a shove of his would be slow, or is" {
  shover = each(Side.all)
  var state = fighting(2.4s).app.game, marked_ticks = 0
  state.tap(shover, :shove)
  for _ in 0..each(39, 75, 76, 100) { state.tick() }

  was_marked = drawn(state).text().contains("WINDED")
  state.tap(shover, :shove)
  started = state.age
  while state.bout.wrestler(shover).action.stance == :windup(:shove) {
    if drawn(state).text().contains("WINDED") { marked_ticks += 1 }
    state.tick()
  }

  expect (state.age - started, marked_ticks) == if was_marked { (25, 25) } else { (16, 0) }
}

// These players hold their keys to shove, until they've strung this many together.
fn after_shoves(shovers: [Side], count: Int) -> Game {
  var state = fighting(0s).app.game
  while state.bout.wrestler(shovers[0]).action.breath.shoves < count {
    expect state.bout.verdict() is none
    for side in shovers { state.tap(side, :shove) }
    state.tick()
  }

  state
}

test "the mark is right above the winded man's meter, and counts his shoves" {
  (shover, indent) = each((Side.red, 2), (:blue, 69))
  text = drawn(after_shoves([shover], 2)).text()
  expect text.lines()[21].trim_end() == " ".repeat(indent) + "WINDED ×2"
  expect text.count("WINDED") == 1
}

test "on a narrow screen, the mark is beside his meter" {
  shover = each(Side.all)
  (columns, mark) = each((79, " WINDED ×2 "), (55, " WINDED ×2 "), (44, "W×2"), (40, "W×2"))
  text = drawn(after_shoves([shover], 2), columns).text()
  expect text.contains(if shover is :red { "┤ {mark}" } else { "{mark} ├" })
  expect text.count("×") == 1
}

test "two long marks don't touch each other, or cover the warning" {
  state = after_shoves(Side.all, 14)
  for columns in 40..=90 {
    text = drawn(state, columns).text()
    expect text.replace("\n", " ").count("×14 ") == 2 and text.contains("The ring closes in 2")
  }
}

test "from 40 columns up, no words are cut off and the lists of keys don't touch" {
  var state = Game.new(), seen = List<Text>()
  state.choose_length(each(1, 2, 3, 4, 5))

  // A dead heat, a bout that the ring decides, and as many more as Red needs, won by shoving.
  while state.champion() is none or state.scene is not :score or state.age < 200 {
    words = commentary.prompt(state) + commentary.caption(state, 80)
    if not seen.has(words) {
      seen.push(words)
      for columns in 40..=90 { expect_whole_words(state, columns) }
    }

    if state.scene.is_between_bouts() and state.age == 200 { state.proceed() }
    if state.wins.red > 0 or (state.bout.ring.is_refought and state.age == 100) {
      state.tap(:red, :shove)
    }

    state.tick()
  }

  expect seen.has("Blue is caught by the closing ring.")
  state.pause()
  for columns in 40..=90 { expect_whole_words(state, columns) }
  while not state.can_quit() { state.tick() }
  for columns in 40..=90 { expect_whole_words(state, columns) }
}

fn expect_whole_words(state: Game, columns: Int) {
  text = drawn(state, columns).text()
  rows = text.lines()
  expect rows[0].contains(" RED ") and rows[0].contains(" BLUE")
  expect rows[0].count("●") + rows[0].count("○") == 2 * state.wins_needed
  offer = if text.contains("Space") and not state.is_paused() { " (keys 1-5)" } else { "" }
  expect if state.scene is :title | :score {
    rows[22].trim() == "First to {state.wins_needed}{offer}"
  } else {
    not text.contains("First to")
  }

  expect rows[..2].join("\n").contains(commentary.prompt(state))
  expect rows[21].contains(commentary.caption(state, columns))
  expect rows[23].trim().starts_with("W sh") and rows[23].contains("I sh")
  expect rows[23].contains("D si") and rows[23].contains("  L si")
}
