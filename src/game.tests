import random
import ./clash

fn Game.wait_for(edit self, scene: Scene) {
  for _ in 0..1000 {
    if @scene != scene { @tick() }
  }

  expect @scene == scene
}

// Holds Space until this scene begins.
fn Game.proceed_to(edit self, scene: Scene) {
  for _ in 0..1000 {
    if @scene != scene { @proceed() }
    if @scene != scene { @tick() }
  }

  expect @scene == scene
}

// Starts a bout, in which this player holds the key to shove until it's decided.
fn Game.play(edit self, side: Side) {
  @proceed_to(:crouch)
  @wait_for(:fight)
  for _ in 0..3000 {
    if @scene is not :fight { return }
    @tap(side, :shove)
    @tick()
  }
}

test "a bout goes from the crouch to the replay, and then waits" {
  var game = Game.new()
  game.play(:red)
  expect game.scene is :finish and game.wins == Wins { red: 1 }
  game.wait_for(:replay)
  game.wait_for(:score)
  for _ in 0..1000 { game.tick() }
  expect game.scene is :score and game.wins == Wins { red: 1 }
}

test "a dead heat is fought again" {
  var game = Game.new()
  game.proceed()
  game.wait_for(:fight)

  // Both lean into a brace, and then pull each other down.
  for ticks in 0..1000 {
    for side in Side.all {
      game.tap(side, if ticks < 50 { :brace } else { :pull })
    }

    game.tick()
  }

  expect game.bout.verdict() == :dead_heat
  game.proceed()
  expect game.scene is :crouch and game.wins == Wins {}
  expect game.bout == Bout { ring: Ring { is_refought: true } }
}

test "three wins take the match, and the next starts from nothing" {
  var game = Game.new()
  for winner in [Side.blue, :red, :blue, :red, :blue] {
    expect game.champion() is none
    game.play(winner)
    game.proceed_to(:score)
  }

  expect game.champion() == :blue and game.wins == Wins { red: 2, blue: 3 }
  game.proceed_to(:crouch)
  expect game.wins == Wins {}
}

test "taps before the charge and during a pause are dropped" {
  var game = Game.new()
  game.proceed()
  game.tap(:red, :shove)
  game.wait_for(:fight)
  game.pause()
  game.tap(:blue, :shove)
  game.tick()
  game.proceed()
  expect game.scene is :fight and not game.is_paused and game.bout == Bout {}
}

test "Space is no escape from a bout" {
  var game = Game.new()
  game.proceed()
  for _ in 0..1000 {
    if game.scene is :crouch | :fight { game.proceed() }
    game.tap(:red, :shove)
    game.tick()
  }

  expect game.scene is :score and game.wins == Wins { red: 1 }
}

// Plays a bout of random taps, and returns it as it was after each tick.
fn Game.play_at_random(edit self, seed: u64) -> List<Bout> {
  var rng = random.new(seed), seen = List<Bout>()
  @proceed_to(:crouch)
  @wait_for(:fight)
  while @scene is :fight {
    for side in Side.all {
      if rng.below(30) == 0 { @tap(side, Move.all[rng.below(4)]) }
    }

    @tick()
    seen.push(@bout)
  }

  seen
}

test "the replay is the end of the bout, at a third of the speed" (seed: u64, is_rematch: Bool) {
  var game = Game.new(), replayed = List<Bout>()
  if is_rematch {
    game.play(:red)
    game.wait_for(:score)
  }

  seen = game.play_at_random(seed)
  game.wait_for(:replay)
  while game.scene is :replay {
    replayed.push(game.shot().bout)
    game.tick()
  }

  expected = seen.last_items(75) + List.filled(20, game.bout)
  expect replayed == expected.flat_map(bout => List.filled(3, bout))
}

test "the replay ends with the loser's fall" {
  var game = Game.new(), tumbles = List<Int>()
  game.play(:red)
  game.wait_for(:replay)
  while game.scene is :replay {
    tumbles.push(game.shot().tumble)
    game.tick()
  }

  expect tumbles == List.filled(75 * 3, 0) + List.filled_by(20 * 3, at => at / 3)
}

// Real bouts outlast the tape, so this one is cut short by starting Red off his feet.
test "the replay of a very short bout has nothing of the bout before" {
  var game = Game.new()
  game.play(:red)
  game.proceed_to(:crouch)
  game.wait_for(:fight)
  game.bout.red.sway = 3000
  opening = game.bout.stepped()
  game.wait_for(:replay)
  expect game.shot().bout == opening
}

fn has_strike(bout: Bout) -> Bool {
  clash.strike(bout.red, bout.blue) is not none or clash.strike(bout.blue, bout.red) is not none
}

test "the replay has the deciding blow, with its windup" (seed: u64) {
  var game = Game.new()
  seen = game.play_at_random(seed)

  // No blow decides a bout that's lost only because the straw came past.
  (before, end) = (seen[seen.size - 2], game.bout)
  is_decided_by_blow = Side.all.any(side => {
    man = end.wrestler(side)
    man.has_fallen()
      or (man.is_out(end.ring) and man.position.abs() > before.wrestler(side).position.abs())
  })

  if end.ring.is_closing() and not is_decided_by_blow { return }

  // A shove that's blocked or dodged has already become a rebound or a stumble.
  last_blow = game.tape.find_last_where(bout => {
    has_strike(bout) or [bout.red, bout.blue].any(man => {
      man.action.age == 0 and man.action.stance is :rebound | :stumble
    })
  })

  expect last_blow is some(at) and at >= Move.shove.windup
}

// Plays a bout with no tap but this player's shove at 2 s, if any. Returns how long it lasted.
fn Game.play_quietly(edit self, shover: Side? = none) -> Duration {
  @proceed_to(:fight)
  expect @bout.ring.radius() == 2275

  var time = 0s
  while @scene is :fight {
    if time == 2s and shover is some(side) { @tap(side, :shove) }
    @tick()
    time += 20ms
  }

  time
}

test "the ring closes ten seconds sooner after each dead heat, and not after a win" {
  side = each(Side.all)
  var game = Game.new()
  expect game.play_quietly() == 22.32s and game.bout.verdict() == :dead_heat
  expect game.play_quietly() == 12.32s and game.bout.verdict() == :dead_heat
  expect game.play_quietly(side) == 10.58s and game.bout.verdict() == :won(side)

  // The last of these is the first bout of a new match.
  for wins in [2, 3, 1] {
    expect game.play_quietly(side) == 20.58s and game.wins.of(side) == wins
  }
}

// Leaves the score up for three seconds.
fn Game.linger(edit self) {
  @wait_for(:score)
  for _ in 0..150 { @tick() }
}

// A match to 3 in which these players have won a bout each, and the score has been seen.
fn after_wins(winners: [Side]) -> Game {
  var game = Game.new()
  for winner in winners { game.play(winner) }
  game.linger()
  game
}

test "if a shorter match leaves both with enough wins, the leader is champion" {
  (leader, other) = each((Side.red, Side.blue), (:blue, :red))
  var game = after_wins(each([other, leader, leader], [leader, leader, other]))
  game.choose_length(1)
  expect game.champion() == leader and game.wins.of(leader) == 2 and game.wins.of(other) == 1
}

test "if a shorter match leaves them level, the next win takes it" {
  (winner, length) = (each(Side.all), each(1, 2))
  var game = after_wins([:red, :red, :blue, :blue])
  game.choose_length(length)
  expect game.champion() is none and game.wins_needed == length
  game.play(winner)
  expect game.champion() == winner
  expect game.wins.of(winner) == 3 and game.wins.of(winner.other()) == 2
}

test "a dead heat is fought again only if its match goes on" {
  side = each(Side.all)
  var game = after_wins([side])
  expect game.play_quietly() == 22.32s and game.bout.verdict() == :dead_heat
  game.linger()
  game.choose_length(1)
  expect game.champion() == side

  (length, time, wins) = each((1, 22.32s, 0), (2, 12.32s, 1))
  game.linger()
  game.choose_length(length)
  expect game.play_quietly() == time and game.wins.of(side) == wins
}

test "a champion who's made by a shorter match has two seconds, whatever is pressed" {
  side = each(Side.all)
  var game = after_wins([side, side])
  game.choose_length(2)
  for _ in 0..100 {
    for length in 1..=5 { game.choose_length(length) }
    game.proceed()
    expect game.scene is :score and game.champion() == side and game.wins_needed == 2
    game.tick()
  }

  game.proceed()
  expect game.scene is :crouch and game.wins == Wins {} and game.wins_needed == 2
}

test "a length is refused only while it would change a headline that has yet to be seen" {
  (wins, length, wait) = each((2, 5, 0s), (2, 2, 500ms), (3, 1, 0s), (3, 5, 2s))
  side = each(Side.all)
  var game = Game.new()
  for _ in 0..wins { game.play(side) }
  game.wait_for(:score)
  for _ in 0..wait.ms() / 20 {
    game.choose_length(length)
    game.tick()
  }

  expect game.wins_needed == 3
  game.choose_length(length)
  expect game.wins_needed == length
}
