import random

const refought = Bout { ring: Ring { is_refought: true } }

// A wrestler who's free to move.
pub fn standing(position: Int, lean: Int = 0) -> Wrestler {
  Wrestler { position, lean, action: Action.new() }
}

// Two wrestlers chest to chest, with Red at this position.
pub fn squared_up(position: Int = -450, red_lean: Int = 0, blue_lean: Int = 0) -> Bout {
  Bout { red: standing(position, red_lean), blue: standing(-900 - position, blue_lean) }
}

// One tick's taps, with each player tapping at one tick in `odds`.
pub fn random_taps(edit rng: random.Rng, odds: Int) -> List<(Side, Move)> {
  var taps = List<(Side, Move)>()
  for side in Side.all {
    if rng.below(odds) == 0 { taps.push((side, Move.all[rng.below(4)])) }
  }

  taps
}

// The bout after this many ticks, or as it was when it ended.
fn Bout.after(self, ticks: Int) -> Bout {
  var bout = self
  for _ in 0..ticks {
    if bout.verdict() is none { bout = bout.stepped() }
  }

  bout
}

// The bout this long after the start of the charge, or as it was when it ended.
fn Bout.at(self, time: Duration) -> Bout { @after(time.ms() / 20 - @ring.age) }

fn Bout.clock(self) -> Duration { 20ms * @ring.age }

// The charge, and standing still

test "the opening charge ends chest to chest in the middle, where they stay until the straw comes" {
  bout = Bout {}.at(each(2s, 22.3s))
  expect bout.verdict() is none
  expect bout.red.position == -450 and bout.red.lean == 0 and bout.red.action.stance is :ready
  expect bout.blue == bout.red
}

test "a tap during the charge is the first move after it" {
  bout = Bout {}.tapped(:blue, :pull).after(action.charge_ticks + action.rebound_ticks)
  expect bout.blue.action.stance == :windup(:pull) and bout.red.action.stance == :ready
}

test "wrestlers who are left alone close in and stand up straight" {
  bout = Bout { red: standing(-2000, lean: -900), blue: standing(-1000, lean: 900) }.after(100)
  expect gap(bout.red, bout.blue) == wrestler.contact_gap
  expect bout.red.lean == 0 and bout.blue.lean == 0
}

// The verdict

test "standing on the straw is still in, and a step past it is out" {
  expect Bout { red: standing(-2275) }.verdict() is none
  expect Bout { red: standing(-2276) }.verdict() == :won(:blue)
  expect Bout { blue: standing(2276) }.verdict() == :won(:red)
}

test "a wrestler can fall either way" {
  way = each(-1, 1)
  expect Bout { red: standing(0, lean: 999 * way) }.verdict() is none
  expect Bout { red: standing(0, lean: 1000 * way) }.verdict() == :won(:blue)
}

test "it's a dead heat if one falls as the other steps out" {
  expect Bout { red: standing(1400, lean: 1000), blue: standing(-2300) }.verdict() == :dead_heat
}

// Blows

// Red shoves, and Blue answers this many ticks later. Returns the bout once the blows have acted.
fn Bout.shove_answered(self, answer: Move, delay: Int) -> Bout {
  @tapped(:red, :shove).after(delay).tapped(:blue, answer).after(38 - delay)
}

test "a shove drives a man back onto his heels, and tips the shover forward" {
  bout = squared_up().tapped(:red, :shove).after(28)
  expect bout.blue.position < -750 and bout.blue.lean < -50
  expect bout.red.position > -250 and bout.red.lean > 200
}

test "one shove from a rested man lands after 320 ms, and drives the other 440 mm" {
  shoving = Bout {}.after(150).tapped(:red, :shove)
  expect shoving.after(15).blue == standing(-450)

  landed = shoving.after(16)
  expect landed.blue.slide == -440 and landed.blue.sway == -264
  expect landed.red.slide == 330 and landed.red.sway == 300
}

test "a shove is harder with more weight behind it" {
  light = squared_up().tapped(:red, :shove).after(38)
  heavy = squared_up(red_lean: 500).tapped(:red, :shove).after(38)
  expect heavy.blue.position < light.blue.position - 100
}

test "heels on the straw give less ground and lose more balance" {
  middle = squared_up().tapped(:red, :shove).after(28)
  edge = squared_up(1050).tapped(:red, :shove).after(28)
  expect edge.verdict() is none and edge.blue.position + 1950 > middle.blue.position + 450
  expect edge.blue.lean < middle.blue.lean
}

test "a shove from too far away touches nobody" {
  bout = Bout { red: standing(-1500), blue: standing(-1500) }.tapped(:red, :shove).after(30)
  expect bout.blue.lean == 0 and bout.red.lean > 300
}

test "a brace in time rocks the shover back, and one that's a tick late does nothing" {
  held = squared_up().shove_answered(:brace, 12)
  expect held.blue.position > -560 and held.red.lean < -300
  expect squared_up().shove_answered(:brace, 13).blue.position < -800
}

test "a defence that works leaves time to shove a helpless man" {
  defence = each(Move.brace, Move.sidestep)
  bout = squared_up().tapped(:red, :shove).after(8).tapped(:blue, defence).after(8)
  countered = bout.tapped(:blue, :shove).after(defence.recovery + Move.shove.windup)
  expect countered.red.action.is_helpless()
  expect clash.strike(countered.blue, countered.red) is some(:shove(_))
}

test "a shove into a sidestep stumbles past, and they change ends" {
  bout = squared_up().shove_answered(:sidestep, 8).after(30)
  expect bout.verdict() is none and bout.has_changed_ends
  expect bout.red.position < -500 and gap(bout.red, bout.blue) >= 899
}

test "a hard shove into a sidestep goes over the straw, where a light one stops short" {
  expect squared_up(500).shove_answered(:sidestep, 8).after(50).verdict() is none
  bout = squared_up(500, red_lean: 450).shove_answered(:sidestep, 8).after(50)
  expect bout.verdict() == :won(:blue) and bout.red.is_out(bout.ring)
}

test "a shove into a sidestep loses the bout just when the stumble itself passes the straw" {
  // A rested, upright man runs 1,100 mm.
  position = each(1100..1200)
  bout = squared_up(position).shove_answered(:sidestep, 8).after(100)
  expect bout.verdict() == if position + 1100 > 2275 { some(:won(:blue)) } else { none }
}

test "a man stumbles further for each shove that he has strung together" {
  var bout = squared_up(), runs = List<Int>()
  for _ in 0..3 {
    // Each shove is from the same spot, but he keeps his breath as it is.
    bout = Bout { ..squared_up(), red: Wrestler { ..standing(-450), action: bout.red.action } }
    bout = bout.tapped(:red, :shove).after(10).tapped(:blue, :sidestep)
    while bout.red.action.stance is not :stumble { bout = bout.stepped() }
    runs.push(bout.red.slide)
    while bout.red.action.stance is :stumble { bout = bout.stepped() }
  }

  expect runs == [1100, 1600, 2100]
}

test "a sidestep that's too early is caught in its recovery" {
  bout = squared_up().tapped(:blue, :sidestep).after(8).tapped(:red, :shove).after(38)
  expect not bout.has_changed_ends and bout.blue.position < -950
}

test "a pull topples a man who's leaning in, and not one who's upright" {
  expect squared_up().tapped(:red, :pull).after(60).verdict() is none
  bout = squared_up(blue_lean: 700).tapped(:red, :pull).after(60)
  expect bout.verdict() == :won(:red) and bout.blue.has_fallen()
}

test "a pull from a man who's far back on his heels doesn't push the other over" {
  pulling = squared_up().tapped(:red, :pull).after(Move.pull.windup - 1).tapped(:blue, :shove)
  bout = Bout {
    red: Wrestler { ..pulling.red, lean: -790 },
    blue: Wrestler { ..pulling.blue, lean: -998 },
  }

  expect bout.after(10).verdict() is none and bout.after(10).blue.lean > -998
}

test "a pull with no room behind steps out" {
  bout = squared_up(-2100).tapped(:red, :pull).after(60)
  expect bout.verdict() == :won(:blue) and bout.red.is_out(bout.ring)
}

test "of two shoves, the earlier or the better balanced gains ground" {
  even = squared_up().shove_answered(:shove, 0)
  expect even.red == even.blue
  earlier = squared_up().shove_answered(:shove, each(2..5))
  expect earlier.red.position > earlier.blue.position
  balanced = squared_up(blue_lean: -400).shove_answered(:shove, 0)
  expect balanced.red.position > balanced.blue.position
}

test "two men who overcommit together fall together" {
  bout = squared_up(red_lean: 800, blue_lean: 800).tapped(:red, :pull).tapped(:blue, :pull)
  expect bout.after(60).verdict() == :dead_heat
}

type Step { side: Side, move: Move, wait: u8 }

test "whatever is tapped, the two never pass each other without a stumble" (steps: List<Step>) {
  var bout = Bout {}
  for step in steps {
    bout = bout.tapped(step.side, step.move)
    for _ in 0..Int(step.wait) % 40 {
      next = bout.after(1)
      if next.has_changed_ends != bout.has_changed_ends {
        expect bout.red.action.stance is :stumble or bout.blue.action.stance is :stumble
      }

      bout = next
    }
  }
}

// Making room

// This player's stumble has 200 ms to go, with his middle 4 mm inside the straw behind him and the
// other's 799 mm away.
fn stumbled_to_the_straw(side: Side) -> Bout {
  var doing = Action.new().stumbling()
  while doing.age + 10 < doing.length() { doing = doing.advanced() }

  stumbler = Wrestler { position: -2271, action: doing, has_run_past: true }
  other = standing(2271 - 799)
  if side is :red {
    Bout { red: stumbler, blue: other }
  } else {
    Bout { red: other, blue: stumbler }
  }
}

test "a man who stumbles to a stop inside the straw stays in, and the other gives ground" {
  side = each(Side.all)
  bout = stumbled_to_the_straw(side).after(each(11, 500))
  expect bout.verdict() is none and bout.wrestler(side).position == -2275
  expect gap(bout.red, bout.blue) == wrestler.contact_gap
}

test "a man who was left on the straw is put out by a shove" {
  side = each(Side.all)
  shoving = stumbled_to_the_straw(side).after(50).tapped(side.other(), :shove)
  expect shoving.after(Move.shove.windup).verdict() is none

  bout = shoving.after(Move.shove.windup + 1)
  expect bout.verdict() == :won(side.other()) and bout.wrestler(side).is_out(bout.ring)
}

test "making room doesn't use up the ground that a man needs to stop in" {
  (slide, verdict) = each<(Int, Verdict?)>((-4, none), (-5, :won(:blue)))
  parting = stumbled_to_the_straw(:red).after(10)
  expect Bout { ..parting, red: Wrestler { ..parting.red, slide } }.after(50).verdict() == verdict
}

// This player and the other stand at these positions, with the straw closing at this radius.
fn closing_on(side: Side, position: Int, other_position: Int, radius: Int) -> Bout {
  (red, blue) = if side is :red { (position, other_position) } else { (other_position, position) }
  Bout { red: standing(red), blue: standing(blue), ring: Ring { age: 1205 - radius / 5 } }
}

test "a man who's near the oncoming straw gives no ground, and the other gives it all" {
  side = each(Side.all)
  parted = closing_on(side, -1400, 600, radius: 1500).stepped()
  expect parted.wrestler(side).position == -1400 and parted.wrestler(side.other()).position == 500
  expect parted.after(19).verdict() is none and parted.after(20).verdict() == :won(side.other())
}

test "the 250 mm inside the straw stops being room at the straw's first step" {
  (age, position) = each((749, -2050), (750, -2020))
  parted = Bout { red: standing(-2000), blue: standing(1200), ring: Ring { age } }.stepped()
  expect parted.red.position == position and gap(parted.red, parted.blue) == 900
}

test "two men who have no room stay overlapped" {
  bout = closing_on(:red, -200, -200, radius: each(455, 230)).after(5)
  expect bout.verdict() is none and bout.red == standing(-200) and bout.blue == bout.red
}

// The closing ring

// The checksums were recorded from the game as it was before the ring could close.
test "until the straw moves, bouts of random taps go as they always have" {
  (start, ticks, expected) =
    each((Bout {}, 750, -5881963861327381470), (refought, 250, -1722758951455526197))
  var rng = random.new(1), checksum = 0
  for round in 0..300 {
    var bout = start
    for _ in 0..ticks {
      for (side, move) in random_taps(edit rng, 10 + round) { bout = bout.tapped(side, move) }
      bout = bout.after(1)
      for number in [bout.red.position, bout.red.lean, bout.blue.position, bout.blue.lean] {
        checksum = checksum *% 31 +% number
      }
    }
  }

  expect checksum == expected
}

test "two men who never tap are still in when the straw reaches them, and then go out together" {
  bout = Bout {}.at(22.3s)
  expect bout.ring.radius() == 450 and bout.verdict() is none
  expect bout.red == standing(-450) and bout.blue == standing(-450)

  end = bout.stepped()
  expect end.verdict() == :dead_heat and end.red == bout.red and end.blue == bout.blue
}

test "the ground that one shove wins decides a bout in which nobody taps again" {
  side = each(Side.all)
  bout = Bout {}.at(2s).tapped(side, :shove).at(1m)
  expect bout.wrestler(side).position == -17 and bout.wrestler(side.other()).position == -883
  expect bout.verdict() == :won(side) and bout.clock() == 20.58s
}

test "the ring catches the man who's further out after they've changed ends" {
  side = each(Side.all)
  bout = Bout {}.at(2s).tapped(side, :shove).at(2.1s).tapped(side.other(), :sidestep).at(1m)
  expect bout.has_changed_ends
  expect bout.wrestler(side).position == -700 and bout.wrestler(side.other()).position == -200
  expect bout.verdict() == :won(side.other()) and bout.clock() == 21.32s
}

test "a man digs his heels into the straw that has come up behind him" {
  side = each(Side.all)
  landed = Bout {}.at(21s).tapped(side, :shove).at(21.32s)
  expect landed.ring.radius() == 695 and landed.wrestler(side.other()).slide == -220
  expect landed.at(1m).verdict() == :won(side) and landed.at(1m).clock() == 21.56s
}

test "a shove goes by where the straw is at the very tick when it lands" {
  // At 20.9 s the straw comes to 800 mm, which is 350 behind him.
  (landing, slide) = each((20.88s, -440), (20.9s, -220))
  expect Bout {}.at(landing - 320ms).tapped(:red, :shove).at(landing).blue.slide == slide
}

test "two men whom the straw passes at one tick make a dead heat, though one is further out" {
  bout = Bout { red: standing(-454), blue: standing(-451), ring: Ring { age: 1114 } }

  // Bracing keeps them from closing in.
  expect bout.verdict() is none
  expect bout.tapped(:red, :brace).tapped(:blue, :brace).stepped().verdict() == :dead_heat
}

test "whichever keys the two hold, there's a verdict within 24.1 seconds, or 14.1" {
  (start, ticks) = each((Bout {}, 1205), (refought, 705))
  (red_move, blue_move) = (each(Move.all), each(Move.all))
  var bout = start
  for _ in 0..ticks {
    bout = bout.tapped(:red, red_move).tapped(:blue, blue_move).after(1)
  }

  expect bout.verdict() is not none
}

// A held key loses

// One player holds a key from `start` on, and it repeats `per_second` times a second.
data Hold { move: Move, side: Side = :red, per_second: Int = 25, start: Bout = Bout {} }

// The bout at its verdict. At each tick, `friend` sees what the holder is doing, and may tap.
fn Hold.fought(self, friend: fn(Action) -> Move?) -> Bout {
  var bout = @start, now = 0
  while bout.verdict() is none {
    if now * @per_second % 50 < @per_second { bout = bout.tapped(@side, @move) }
    if friend(bout.wrestler(@side).action) is some(move) { bout = bout.tapped(@side.other(), move) }
    bout = bout.stepped()
    now += 1
  }

  bout
}

// Whether he loses to a friend who answers his first windup, and then one in every `period`. The
// friend's nth tap comes `delay(n)` ticks into the windup.
fn Hold.loses_to(self, answer: Move, period: Int, delay: fn(Int) -> Int) -> Bool {
  var now = 0, windups = 0, answers_at: Int? = none
  end = @fought(seen => {
    now += 1
    if seen.stance == :windup(@move) and seen.age == 0 {
      answers_at = if windups % period == 0 { now + delay(windups / period + 1) } else { none }
      windups += 1
    }

    if answers_at == now { answer } else { none }
  })

  end.verdict() == :won(@side.other())
}

// The same at an ordinary pace. That's taken from people, and not from the game: they answer in 200
// to 340 ms.
fn Hold.loses_at_ordinary_pace(self, answer: Move, period: Int, edit rng: random.Rng) -> Bool {
  @loses_to(answer, period, _ => 10 + rng.below(8))
}

// What beats each held key. If it's held from the charge, the tap may come from `quickest` to
// `slowest` ticks into the windup.
table Answer       | held: Move | move: Move | period: Int | quickest: Int | slowest: Int {
  block_a_shove    | :shove     | :brace     | 1           | 0             | 18
  dodge_a_shove    | :shove     | :sidestep  | 1           | 6             | 18
  shove_a_pull     | :pull      | :shove     | 1           | 6             | 20
  pull_a_brace     | :brace     | :pull      | 1           | 6             | 20
  pull_a_sidestep  | :sidestep  | :pull      | 1           | 8             | 20
  shove_a_sidestep | :sidestep  | :shove     | 2           | 10            | 17
}

// README.md's answers. Pulls beat a sidestep that's held from the charge, but not one that's held
// late, since they cost ground that the closing ring doesn't leave.
const advised = Answer.all.filter(answer => answer is not :pull_a_sidestep)

type TapsPerSecond = Int where 5 <= it <= 50

test "a held shove beats a man who does nothing, within ten seconds" {
  (side, start) = (each(Side.all), each(Bout {}, Bout {}.at(20s)))
  end = Hold { move: :shove, side, per_second: each(25, 50), start }.fought(_ => none)
  expect end.verdict() == :won(side) and end.clock() - start.clock() <= 10s
}

test "a held pull or brace loses to a friend who just holds the answer" {
  answer = each(Answer.shove_a_pull, Answer.pull_a_brace)
  expect Hold { move: answer.held, per_second: 50 }.fought(_ => answer.move).verdict()
    == :won(:blue)
}

test "a held shove loses to a friend who defends after 200 ms, and shoves a man who stumbles" {
  defence = each(Move.brace, Move.sidestep)
  end = Hold { move: :shove, per_second: 50 }.fought(seen => match seen.stance {
    :windup(:shove) if seen.age == 10 => defence
    :stumble => :shove
    else => none
  })

  expect end.verdict() == :won(:blue)
}

test "a held sidestep loses to a friend who taps his shove while the sidestep is up" {
  end = Hold { move: :sidestep, per_second: 50 }.fought(
    seen => if seen.stance == :active(:sidestep) { :shove } else { none }
  )
  expect end.verdict() == :won(:blue)
}

test "each held key loses to a player whose timing varies from tap to tap" (seed: u64) {
  start = each(Bout {}, refought)
  var rng = random.new(seed)
  for answer in Answer.all {
    hold = Hold { move: answer.held, side: Side.all[rng.below(2)], start }
    spread = answer.slowest - answer.quickest + 1
    expect hold.loses_to(answer.move, answer.period, _ => answer.quickest + rng.below(spread))
  }
}

test "each held key loses to a player who swings between any two timings" {
  answer = each(Answer.all)
  hold = Hold { move: answer.held }
  for early in answer.quickest..=answer.slowest {
    for late in early..=answer.slowest {
      expect hold.loses_to(answer.move, answer.period, tap => if tap % 2 == 0 {
        early
      } else {
        late
      })
    }
  }
}

test "one late brace doesn't lose the bout to a held shove" {
  late_tap = each(1..=6)
  expect Hold { move: :shove }.loses_to(:brace, 1, tap => if tap == late_tap { 24 } else { 10 })
}

test "a held shove loses to a brace or a sidestep that comes 200 to 340 ms into each windup" {
  hold = Hold {
    move: :shove,
    side: each(Side.all),
    per_second: each(25, 6),
    start: each(Bout {}, refought),
  }

  defence = each(Move.brace, Move.sidestep)
  var rng = random.new(1)
  for _ in 0..100 { expect hold.loses_at_ordinary_pace(defence, 1, edit rng) }
}

// This doesn't go by the table of answers, but searches all four moves.
test "whichever key is held or mashed, some one answer at an ordinary pace keeps beating it" (
  side: Side,
  per_second: TapsPerSecond,
  seed: u64,
) {
  set_time_limit(120s)
  start = each(Bout {}, refought)
  var rng = random.new(seed)
  for move in Move.all {
    hold = Hold { move, side, per_second, start }
    answers = Move.all.filter(answer => {
      List.filled_by(5, _ => hold.loses_at_ordinary_pace(answer, 1, edit rng)).all(won => won)
    })

    expect not answers.is_empty()
    if move is :shove { expect answers.has(:brace) and answers.has(:sidestep) }
  }
}

test "a held sidestep loses to a shove at every second windup, even from the straw" (seed: u64) {
  var rng = random.new(seed)
  start = Bout { ..squared_up(rng.below(1376)), ring: each(Ring {}, refought.ring) }
  expect Hold { move: :sidestep, start }.loses_at_ordinary_pace(:shove, 2, edit rng)
}

test "the answer to a held sidestep wins late in a bout too" {
  side = each(Side.all)
  start = each(
    [2s, 13.5s, 14s, 16s, 18s].map(time => Bout {}.at(time))
      + [2s, 4s, 6s, 8s].map(time => refought.at(time))
  )

  hold = Hold { move: :sidestep, side, start }
  var rng = random.new(1)
  for _ in 0..50 { expect hold.loses_at_ordinary_pace(:shove, 2, edit rng) }
}

test "each answer beats a key that's first held at any tick up to 18 seconds, or 8 if fought again" {
  set_time_limit(120s)
  answer = each(advised)
  (opening, limit) = each((Bout {}, 18s), (refought, 8s))
  var start = opening, rng = random.new(1), lost_from = List<Duration>()
  while start.clock() <= limit {
    hold = Hold { move: answer.held, side: Side.all[rng.below(2)], start }
    if not hold.loses_at_ordinary_pace(answer.move, answer.period, edit rng) {
      lost_from.push(start.clock())
    }

    start = start.stepped()
  }

  expect lost_from == []
}

type TicksEarly = Int where 0 <= it <= 400

test "each answer wins near that limit, however fast the key repeats and the answers come" (
  early: TicksEarly,
  side: Side,
  per_second: TapsPerSecond,
  seed: u64,
) {
  var rng = random.new(seed)
  for start in [Bout {}.at(18s - 20ms * early), refought.at(8s - 20ms * early)] {
    for answer in advised {
      hold = Hold { move: answer.held, side, per_second, start }
      expect hold.loses_at_ordinary_pace(answer.move, answer.period, edit rng)
    }
  }
}
