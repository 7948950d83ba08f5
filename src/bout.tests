import random

const refought = Bout { ring: Ring { is_refought: true } }

// A wrestler who's free to move.
pub fn standing(position: Int, lean: Int = 0) -> Wrestler {
  Wrestler { position, lean, action: Action.new() }
}

// Two wrestlers chest to chest, with Red at this position.
pub fn squared_up(position: Int = -450, red_lean: Int = 0, blue_lean: Int = 0) -> Bout {
  Bout { red: standing(position, red_lean), blue: standing(-900 - position, blue_lean) }
}

// One tick's taps, with each player tapping at one tick in `odds`.
pub fn random_taps(edit rng: random.Rng, odds: Int) -> List<(Side, Move)> {
  var taps = List<(Side, Move)>()
  for side in Side.all {
    if rng.below(odds) == 0 { taps.push((side, Move.all[rng.below(4)])) }
  }

  taps
}

// The bout after this many ticks, or as it was when it ended.
fn Bout.after(self, ticks: Int) -> Bout {
  var bout = self
  for _ in 0..ticks {
    if bout.verdict() is none { bout = bout.stepped() }
  }

  bout
}

test "the opening charge ends chest to chest in the middle, where they stay" {
  bout = Bout {}.after(each(100, 5000))
  expect bout.red.position == -450 and bout.red.lean == 0 and bout.red.action.stance is :ready
  expect bout.blue == bout.red
}

test "a tap during the charge is the first move after it" {
  bout = Bout {}.tapped(:blue, :pull).after(action.charge_ticks + action.rebound_ticks)
  expect bout.blue.action.stance == :windup(:pull) and bout.red.action.stance == :ready
}

test "wrestlers who are left alone close in and stand up straight" {
  bout = Bout { red: standing(-2000, lean: -900), blue: standing(-1000, lean: 900) }.after(100)
  expect gap(bout.red, bout.blue) == wrestler.contact_gap
  expect bout.red.lean == 0 and bout.blue.lean == 0
}

test "standing on the straw is still in, and a step past it is out" {
  expect Bout { red: standing(-2275) }.verdict() is none
  expect Bout { red: standing(-2276) }.verdict() == :won(:blue)
  expect Bout { blue: standing(2276) }.verdict() == :won(:red)
}

test "a wrestler can fall either way" {
  way = each(-1, 1)
  expect Bout { red: standing(0, lean: 999 * way) }.verdict() is none
  expect Bout { red: standing(0, lean: 1000 * way) }.verdict() == :won(:blue)
}

test "it's a dead heat if one falls as the other steps out" {
  expect Bout { red: standing(1400, lean: 1000), blue: standing(-2300) }.verdict() == :dead_heat
}

// Red shoves, and Blue answers this many ticks later. Returns the bout once the blows have acted.
fn Bout.shove_answered(self, answer: Move, delay: Int) -> Bout {
  @tapped(:red, :shove).after(delay).tapped(:blue, answer).after(38 - delay)
}

test "a shove drives a man back onto his heels, and tips the shover forward" {
  bout = squared_up().tapped(:red, :shove).after(28)
  expect bout.blue.position < -750 and bout.blue.lean < -50
  expect bout.red.position > -250 and bout.red.lean > 200
}

test "a shove is harder with more weight behind it" {
  light = squared_up().tapped(:red, :shove).after(38)
  heavy = squared_up(red_lean: 500).tapped(:red, :shove).after(38)
  expect heavy.blue.position < light.blue.position - 100
}

test "heels on the straw give less ground and lose more balance" {
  middle = squared_up().tapped(:red, :shove).after(28)
  edge = squared_up(1050).tapped(:red, :shove).after(28)
  expect edge.verdict() is none and edge.blue.position + 1950 > middle.blue.position + 450
  expect edge.blue.lean < middle.blue.lean
}

test "a shove from too far away touches nobody" {
  bout = Bout { red: standing(-1500), blue: standing(-1500) }.tapped(:red, :shove).after(30)
  expect bout.blue.lean == 0 and bout.red.lean > 300
}

test "a brace in time rocks the shover back, and one that's a tick late does nothing" {
  held = squared_up().shove_answered(:brace, 12)
  expect held.blue.position > -560 and held.red.lean < -300
  expect squared_up().shove_answered(:brace, 13).blue.position < -800
}

test "a defence that works leaves time to shove a helpless man" {
  defence = each(Move.brace, Move.sidestep)
  bout = squared_up().tapped(:red, :shove).after(8).tapped(:blue, defence).after(8)
  countered = bout.tapped(:blue, :shove).after(defence.recovery + Move.shove.windup)
  expect countered.red.action.is_helpless()
  expect clash.strike(countered.blue, countered.red) is some(:shove(_))
}

test "a shove into a sidestep stumbles past, and they change ends" {
  bout = squared_up().shove_answered(:sidestep, 8).after(30)
  expect bout.verdict() is none and bout.has_changed_ends
  expect bout.red.position < -500 and gap(bout.red, bout.blue) >= 899
}

test "a hard shove into a sidestep goes over the straw, where a light one stops short" {
  expect squared_up(500).shove_answered(:sidestep, 8).after(50).verdict() is none
  bout = squared_up(500, red_lean: 450).shove_answered(:sidestep, 8).after(50)
  expect bout.verdict() == :won(:blue) and bout.red.is_out(bout.ring)
}

test "a sidestep that's too early is caught in its recovery" {
  bout = squared_up().tapped(:blue, :sidestep).after(8).tapped(:red, :shove).after(38)
  expect not bout.has_changed_ends and bout.blue.position < -950
}

test "a pull topples a man who's leaning in, and not one who's upright" {
  expect squared_up().tapped(:red, :pull).after(60).verdict() is none
  bout = squared_up(blue_lean: 700).tapped(:red, :pull).after(60)
  expect bout.verdict() == :won(:red) and bout.blue.has_fallen()
}

test "a pull from a man who's far back on his heels doesn't push the other over" {
  pulling = squared_up().tapped(:red, :pull).after(Move.pull.windup - 1).tapped(:blue, :shove)
  bout = Bout {
    red: Wrestler { ..pulling.red, lean: -790 },
    blue: Wrestler { ..pulling.blue, lean: -998 },
  }

  expect bout.after(10).verdict() is none and bout.after(10).blue.lean > -998
}

test "a pull with no room behind steps out" {
  bout = squared_up(-2100).tapped(:red, :pull).after(60)
  expect bout.verdict() == :won(:blue) and bout.red.is_out(bout.ring)
}

test "of two shoves, the earlier or the better balanced gains ground" {
  even = squared_up().shove_answered(:shove, 0)
  expect even.red == even.blue
  earlier = squared_up().shove_answered(:shove, each(2..5))
  expect earlier.red.position > earlier.blue.position
  balanced = squared_up(blue_lean: -400).shove_answered(:shove, 0)
  expect balanced.red.position > balanced.blue.position
}

test "two men who overcommit together fall together" {
  bout = squared_up(red_lean: 800, blue_lean: 800).tapped(:red, :pull).tapped(:blue, :pull)
  expect bout.after(60).verdict() == :dead_heat
}

type Step { side: Side, move: Move, wait: u8 }

test "whatever is tapped, the two never pass each other without a stumble" (steps: List<Step>) {
  var bout = Bout {}
  for step in steps {
    bout = bout.tapped(step.side, step.move)
    for _ in 0..Int(step.wait) % 40 {
      next = bout.after(1)
      if next.has_changed_ends != bout.has_changed_ends {
        expect bout.red.action.stance is :stumble or bout.blue.action.stance is :stumble
      }

      bout = next
    }
  }
}

// Ways to play. `answers_shoves` taps a fifth of a second after it sees one wind up, and shoves
// a man who stumbles.
type Player = idles | mashes(Move) | answers_shoves(Move) | waits_out_sidesteps

fn Player.choice(self, opponent: Wrestler) -> Move? {
  sees_shove = opponent.action.stance == :windup(:shove) and opponent.action.age == 10
  match self {
    :idles => none
    :mashes(move) => move
    :waits_out_sidesteps => if opponent.action.stance == :active(:sidestep) { :shove } else { none }
    :answers_shoves(_) if opponent.action.stance is :stumble => :shove
    :answers_shoves(move) => if sees_shove { move } else { none }
  }
}

// The verdict after at most twenty seconds.
fn fight(red: Player, blue: Player) -> Verdict? {
  var bout = Bout {}
  for _ in 0..1000 {
    if red.choice(bout.blue) is some(move) { bout = bout.tapped(:red, move) }
    if blue.choice(bout.red) is some(move) { bout = bout.tapped(:blue, move) }
    bout = bout.after(1)
  }

  bout.verdict()
}

test "no one key wins by being held down" {
  expect fight(:mashes(:shove), :idles) == :won(:red)
  expect fight(:mashes(:shove), :answers_shoves(each(Move.brace, Move.sidestep))) == :won(:blue)
  expect fight(:mashes(:pull), :mashes(:shove)) == :won(:blue)
  expect fight(:mashes(:brace), :mashes(:pull)) == :won(:blue)
  expect fight(:mashes(:sidestep), :waits_out_sidesteps) == :won(:blue)
}

// One player holds a key, which repeats `per_second` times a second. The other taps `answer` once
// for each windup that he sees, `delay()` ticks after it began, unless that's none. Returns the
// verdict after at most twenty seconds.
fn fight_held_key(
  holder: Side,
  held: Move,
  answer: Move,
  delay: fn() -> Int?,
  per_second: Int = 25,
  start: Bout = Bout {},
) -> Verdict? {
  var bout = start, answers_at: Int? = none
  for now in 0..1000 {
    if now * per_second % 50 < per_second { bout = bout.tapped(holder, held) }

    seen = bout.wrestler(holder).action
    if seen.stance == :windup(held) and seen.age == 0 {
      answers_at = delay().map(ticks => now + ticks)
    }

    if answers_at == now { bout = bout.tapped(holder.other(), answer) }
    bout = bout.after(1)
  }

  bout.verdict()
}

// What beats a key that's held from the charge, and how many ticks into its windup the tap may
// come.
table Counter | held: Move | answer: Move | quickest: Int | slowest: Int {
  block_shove | :shove     | :brace       | 0             | 18
  dodge_shove | :shove     | :sidestep    | 6             | 18
  to_pull     | :pull      | :shove       | 6             | 20
  to_brace    | :brace     | :pull        | 6             | 20
  to_sidestep | :sidestep  | :pull        | 8             | 20
}

test "each held key loses to a player whose timing varies from tap to tap" (seed: u64) {
  start = each(Bout {}, refought)
  var rng = random.new(seed)
  for counter in Counter.all {
    holder = Side.all[rng.below(2)]
    spread = counter.slowest - counter.quickest + 1
    verdict = fight_held_key(
      holder,
      counter.held,
      counter.answer,
      () => counter.quickest + rng.below(spread),
      start: start,
    )
    expect verdict == :won(holder.other())
  }
}

test "each held key loses to a player who swings between any two timings" {
  counter = each(Counter.all)
  for early in counter.quickest..=counter.slowest {
    for late in early..=counter.slowest {
      var taps = 0
      verdict = fight_held_key(:red, counter.held, counter.answer, () => {
        taps += 1
        if taps % 2 == 0 { early } else { late }
      })

      expect verdict == :won(:blue)
    }
  }
}

test "one late brace doesn't lose the bout to a held shove" {
  late_tap = each(1..=6)
  var taps = 0
  verdict = fight_held_key(:red, :shove, :brace, () => {
    taps += 1
    if taps == late_tap { 24 } else { 10 }
  })

  expect verdict == :won(:blue)
}

test "a held shove loses to a brace or a sidestep that comes 200 to 340 ms into each windup" {
  holder = each(Side.all)
  answer = each(Move.brace, Move.sidestep)
  per_second = each(25, 6)
  start = each(Bout {}, refought)
  var rng = random.new(1), wins = 0
  for _ in 0..100 {
    verdict = fight_held_key(holder, :shove, answer, () => 10 + rng.below(8), per_second, start)
    if verdict == :won(holder.other()) { wins += 1 }
  }

  expect wins == 100
}

test "a held shove beats a man who does nothing, within ten seconds" {
  holder = each(Side.all)
  var bout = Bout {}
  for _ in 0..500 { bout = bout.tapped(holder, :shove).after(1) }
  expect bout.verdict() == :won(holder)
}

test "one shove from a rested man lands after 320 ms, and drives the other 440 mm" {
  shoving = Bout {}.after(150).tapped(:red, :shove)
  expect shoving.after(15).blue == standing(-450)

  landed = shoving.after(16)
  expect landed.blue.slide == -440 and landed.blue.sway == -264
  expect landed.red.slide == 330 and landed.red.sway == 300
}

type TapsPerSecond = Int where 5 <= it <= 50

// This takes its pace from people, and not from the game: they answer in 200 to 340 ms.
test "whichever key is held or mashed, some one answer at an ordinary pace keeps beating it" (
  holder: Side,
  per_second: TapsPerSecond,
  seed: u64,
) {
  set_time_limit(120s)
  start = each(Bout {}, refought)
  var rng = random.new(seed)
  for held in Move.all {
    answers = Move.all.filter(answer => {
      verdicts = List.filled_by(5, _ => {
        fight_held_key(holder, held, answer, () => 10 + rng.below(8), per_second, start)
      })

      verdicts.all(verdict => verdict == :won(holder.other()))
    })

    expect not answers.is_empty()
    if held is :shove { expect answers.has(:brace) and answers.has(:sidestep) }
  }
}

test "a man stumbles further for each shove that he has strung together" {
  var bout = squared_up(), runs = List<Int>()
  for _ in 0..3 {
    // Each shove is from the same spot, but he keeps his breath as it is.
    bout = Bout { ..squared_up(), red: Wrestler { ..standing(-450), action: bout.red.action } }
    bout = bout.tapped(:red, :shove).after(10).tapped(:blue, :sidestep)
    while bout.red.action.stance is not :stumble { bout = bout.stepped() }
    runs.push(bout.red.slide)
    while bout.red.action.stance is :stumble { bout = bout.stepped() }
  }

  expect runs == [1100, 1600, 2100]
}

test "a held sidestep loses to a shove at every second windup, even from the straw" (seed: u64) {
  var rng = random.new(seed), windups = 0
  start = Bout { ..squared_up(rng.below(1376)), ring: each(Ring {}, refought.ring) }
  verdict = fight_held_key(:red, :sidestep, :shove, () => {
    windups += 1
    if windups % 2 == 1 { 10 + rng.below(8) } else { none }
  }, start: start)

  expect verdict == :won(:blue)
}

// This player's stumble has 200 ms to go, with his middle 4 mm inside the straw behind him and the
// other's 799 mm away.
fn stumbled_to_the_straw(side: Side) -> Bout {
  var doing = Action.new().stumbling()
  while doing.age + 10 < doing.length() { doing = doing.advanced() }

  stumbler = Wrestler { position: -2271, action: doing, has_run_past: true }
  other = standing(2271 - 799)
  if side is :red {
    Bout { red: stumbler, blue: other }
  } else {
    Bout { red: other, blue: stumbler }
  }
}

test "a man who stumbles to a stop inside the straw stays in, and the other gives ground" {
  side = each(Side.all)
  bout = stumbled_to_the_straw(side).after(each(11, 500))
  expect bout.verdict() is none and bout.wrestler(side).position == -2275
  expect gap(bout.red, bout.blue) == wrestler.contact_gap
}

test "a man who was left on the straw is put out by a shove" {
  side = each(Side.all)
  shoving = stumbled_to_the_straw(side).after(50).tapped(side.other(), :shove)
  expect shoving.after(Move.shove.windup).verdict() is none

  bout = shoving.after(Move.shove.windup + 1)
  expect bout.verdict() == :won(side.other()) and bout.wrestler(side).is_out(bout.ring)
}

test "a shove into a sidestep loses the bout just when the stumble itself passes the straw" {
  // A rested, upright man runs 1,100 mm.
  position = each(1100..1200)
  bout = squared_up(position).shove_answered(:sidestep, 8).after(100)
  expect bout.verdict() == if position + 1100 > 2275 { some(:won(:blue)) } else { none }
}

test "making room doesn't use up the ground that a man needs to stop in" {
  (slide, verdict) = each<(Int, Verdict?)>((-4, none), (-5, :won(:blue)))
  parting = stumbled_to_the_straw(:red).after(10)
  expect Bout { ..parting, red: Wrestler { ..parting.red, slide } }.after(50).verdict() == verdict
}

// The checksums were recorded from the game as it was before the ring could close.
test "until the straw moves, bouts of random taps go as they always have" {
  (start, ticks, expected) =
    each((Bout {}, 750, -5881963861327381470), (refought, 250, -1722758951455526197))
  var rng = random.new(1), checksum = 0
  for round in 0..300 {
    var bout = start
    for _ in 0..ticks {
      for (side, move) in random_taps(edit rng, 10 + round) { bout = bout.tapped(side, move) }
      bout = bout.after(1)
      for number in [bout.red.position, bout.red.lean, bout.blue.position, bout.blue.lean] {
        checksum = checksum *% 31 +% number
      }
    }
  }

  expect checksum == expected
}

// The bout this long after the start of the charge, or as it was when it ended.
fn Bout.at(self, time: Duration) -> Bout { @after(time.ms() / 20 - @ring.age) }

fn Bout.clock(self) -> Duration { 20ms * @ring.age }

test "two men who never tap are still in when the straw reaches them, and then go out together" {
  bout = Bout {}.at(22.3s)
  expect bout.ring.radius() == 450 and bout.verdict() is none
  expect bout.red == standing(-450) and bout.blue == standing(-450)
  expect bout.stepped().verdict() == :dead_heat
}

test "the ground that one shove wins decides a bout in which nobody taps again" {
  side = each(Side.all)
  bout = Bout {}.at(2s).tapped(side, :shove).at(1m)
  expect bout.wrestler(side).position == -17 and bout.wrestler(side.other()).position == -883
  expect bout.verdict() == :won(side) and bout.clock() == 20.58s
}

test "the ring catches the man who's further out after they've changed ends" {
  side = each(Side.all)
  bout = Bout {}.at(2s).tapped(side, :shove).at(2.1s).tapped(side.other(), :sidestep).at(1m)
  expect bout.has_changed_ends
  expect bout.wrestler(side).position == -700 and bout.wrestler(side.other()).position == -200
  expect bout.verdict() == :won(side.other()) and bout.clock() == 21.32s
}

test "a man digs his heels into the straw that has come up behind him" {
  side = each(Side.all)
  landed = Bout {}.at(21s).tapped(side, :shove).at(21.32s)
  expect landed.ring.radius() == 695 and landed.wrestler(side.other()).slide == -220
  expect landed.at(1m).verdict() == :won(side) and landed.at(1m).clock() == 21.56s
}

test "a shove goes by where the straw is at the very tick when it lands" {
  // At 20.9 s the straw comes to 800 mm, which is 350 behind him.
  (landing, slide) = each((20.88s, -440), (20.9s, -220))
  expect Bout {}.at(landing - 320ms).tapped(:red, :shove).at(landing).blue.slide == slide
}

test "two men whom the straw passes at one tick make a dead heat, though one is further out" {
  bout = Bout { red: standing(-454), blue: standing(-451), ring: Ring { age: 1114 } }

  // Bracing keeps them from closing in.
  expect bout.verdict() is none
  expect bout.tapped(:red, :brace).tapped(:blue, :brace).stepped().verdict() == :dead_heat
}

test "whichever keys the two hold, there's a verdict within 24.1 seconds, or 14.1" {
  (start, ticks) = each((Bout {}, 1205), (refought, 705))
  (red_move, blue_move) = (each(Move.all), each(Move.all))
  var bout = start
  for _ in 0..ticks {
    bout = bout.tapped(:red, red_move).tapped(:blue, blue_move).after(1)
  }

  expect bout.verdict() is not none
}

// This player and the other stand at these positions, with the straw closing at this radius.
fn closing_on(side: Side, position: Int, other_position: Int, radius: Int) -> Bout {
  (red, blue) = if side is :red { (position, other_position) } else { (other_position, position) }
  Bout { red: standing(red), blue: standing(blue), ring: Ring { age: 1205 - radius / 5 } }
}

test "a man who's near the oncoming straw gives no ground, and the other gives it all" {
  side = each(Side.all)
  parted = closing_on(side, -1400, 600, radius: 1500).stepped()
  expect parted.wrestler(side).position == -1400 and parted.wrestler(side.other()).position == 500
  expect parted.after(19).verdict() is none and parted.after(20).verdict() == :won(side.other())
}

test "the 250 mm inside the straw stops being room at the straw's first step" {
  (age, position) = each((749, -2050), (750, -2020))
  parted = Bout { red: standing(-2000), blue: standing(1200), ring: Ring { age } }.stepped()
  expect parted.red.position == position and gap(parted.red, parted.blue) == 900
}

test "two men who have no room stay overlapped" {
  bout = closing_on(:red, -200, -200, radius: each(455, 230)).after(5)
  expect bout.verdict() is none and bout.red == standing(-200) and bout.blue == bout.red
}

// README.md's answers to a held key. The first windup is answered, and then one in every `period`.
table Advice  | held: Move | answer: Move | period: Int {
  block_shove | :shove     | :brace       | 1
  dodge_shove | :shove     | :sidestep    | 1
  to_pull     | :pull      | :shove       | 1
  to_brace    | :brace     | :pull        | 1
  to_sidestep | :sidestep  | :shove       | 2
}

// One player holds a key from `start` on, and the other follows the advice at an ordinary pace.
fn Advice.wins(
  self,
  start: Bout,
  holder: Side,
  edit rng: random.Rng,
  per_second: Int = 25,
) -> Bool {
  var windups = 0
  verdict = fight_held_key(holder, @held, @answer, () => {
    is_answered = windups % @period == 0
    windups += 1
    if is_answered { 10 + rng.below(8) } else { none }
  }, per_second, start)

  verdict == :won(holder.other())
}

test "the answer to a held sidestep wins late in a bout too" {
  holder = each(Side.all)
  start = each(
    [2s, 13.5s, 14s, 16s, 18s].map(time => Bout {}.at(time))
      + [2s, 4s, 6s, 8s].map(time => refought.at(time))
  )

  var rng = random.new(1)
  for _ in 0..50 { expect Advice.to_sidestep.wins(start, holder, edit rng) }
}

test "each answer beats a key that's first held at any tick up to 18 seconds, or 8 if fought again" {
  set_time_limit(120s)
  advice = each(Advice.all)
  (opening, limit) = each((Bout {}, 18s), (refought, 8s))
  var start = opening, rng = random.new(1), lost_from = List<Duration>()
  while start.clock() <= limit {
    if not advice.wins(start, Side.all[rng.below(2)], edit rng) { lost_from.push(start.clock()) }
    start = start.stepped()
  }

  expect lost_from == []
}

type TicksEarly = Int where 0 <= it <= 400

test "each answer wins near that limit, however fast the key repeats and the answers come" (
  early: TicksEarly,
  holder: Side,
  per_second: TapsPerSecond,
  seed: u64,
) {
  var rng = random.new(seed)
  for start in [Bout {}.at(18s - 20ms * early), refought.at(8s - 20ms * early)] {
    for advice in Advice.all { expect advice.wins(start, holder, edit rng, per_second) }
  }
}

test "a shove that's first held at 20 seconds beats a man who does nothing" {
  holder = each(Side.all)
  expect fight_held_key(holder, :shove, :brace, () => none, start: Bout {}.at(20s)) == :won(holder)
}
