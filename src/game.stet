// A match: its scenes, its score, and the replay of each bout.
import ./action { Move }
import ./bout { Bout, is_standing_in_ring }
import ./ring { Ring }
import ./side { Side }

part game_proofs

// How many wins take a match.
pub type Length = Int where 1 <= it <= 5

pub const crouch_ticks = 80
const finish_ticks = 80

// How long the score is up before Space can move on from it.
const score_ticks = 25
const champion_ticks = 100

// How long a pause lasts before it can be quit from.
const quit_ticks = 50

// How long the loser takes to hit the ground, once the bout is decided.
pub const tumble_ticks = 20

// The replay covers this much of the bout's end, which is enough to have the deciding blow.
const tape_ticks = 75
const replay_slowness = 3

pub type Scene = title | crouch | fight | finish | replay | score

// The screens that wait for the players, where a length is chosen and the next bout is started.
pub fn Scene.is_between_bouts(self) -> Bool { self is :title | :score }

pub data Wins { red: Size = 0, blue: Size = 0 }

pub fn Wins.of(self, side: Side) -> Size {
  if side is :red { @red } else { @blue }
}

// A match that's been shortened can leave both players with enough wins, so it takes a lead too.
fn Wins.champion(self, needed: Length) -> Side? {
  Side.all.first_where(side => @of(side) >= needed and @of(side) > @of(side.other()))
}

spec fn is_settled(wins: Wins, needed: Int) -> Bool {
  max(wins.red, wins.blue) >= needed and wins.red != wins.blue
}

pub type Game {
  pub readonly scene: Scene = :title,
  // How many ticks the scene has lasted. The score starts over if a new length makes a champion.
  pub readonly age: Size = 0,
  // How many ticks the pause has lasted, or none if the game isn't paused.
  pub readonly pause_age: Size? = none,
  pub readonly wins: Wins = Wins {},
  pub readonly wins_needed: Length = 3,
  pub readonly bout: Bout = Bout {},
  // The bout at each of its latest ticks, oldest first.
  tape: List<Bout> = [],
}
  // Every bout starts from the same even crouch, with the whole ring.
  claim if @scene is :title | :crouch { @bout == Bout { ring: Ring { ..@bout.ring, age: 0 } } }
  // A bout is over exactly when somebody is out or down.
  claim (@scene is :title | :crouch | :fight)
    == (is_standing_in_ring(@bout.red, @bout.ring) and is_standing_in_ring(@bout.blue, @bout.ring))
  // Whatever is tapped, no fight outlasts 24.1 seconds, or 14.1 if it's being fought again.
  claim if @scene is :fight {
    @bout.ring.ms_fought() < if @bout.ring.is_refought { 14_100 } else { 24_100 }
  }
  // No bout starts once the match is won.
  claim if @scene is :title | :crouch | :fight { not is_settled(@wins, @wins_needed) }
  claim if @scene is :title { @wins == Wins {} }
  // The tape never has any of an earlier bout, and it runs up to the verdict.
  claim if @scene is :title | :crouch { @tape.is_empty() }
  claim if @scene is :finish | :replay | :score { @tape.last() == some(@bout) }
  claim @tape.size <= tape_ticks
  // Each pause is timed from its own start, and nothing but time moves that on.
  claim every pub method except [tick] {
    if @pause_age is some(ticks) { ticks == ((old @pause_age) else 0) }
  }
  // There's no way out of a bout but to fight it to its end.
  claim every pub method except [tap, tick] {
    if old @scene is :crouch | :fight { @differs_only_in_pause(old self) }
  }
  // Nothing but time gets past a result that has yet to be seen, and nothing is kept for later.
  claim every pub method except [tick, choose_length] {
    if (old self).has_unseen_result() { @differs_only_in_pause(old self) }
  }
  // A length lasts, through later matches too, until another is chosen.
  claim every pub method except [choose_length] { @wins_needed == old @wins_needed }

pub fn Game.new() -> Game { Game {} }

// The times as README.md gives them, and not in the ticks that they're here to check.
pub spec fn Game.has_unseen_result(self) -> Bool {
  time_due = if is_settled(@wins, @wins_needed) { 2s } else { 500ms }
  @scene is :finish or (@scene is :score and action.tick * @age < time_due)
}

// These are for other modules' claims, which can't see the tape.
pub spec fn Game.differs_only_in_bout(self, other: Game) -> Bool {
  identical(self, Game { ..other, bout: @bout })
}

pub spec fn Game.differs_only_in_pause(self, other: Game) -> Bool {
  identical(self, Game { ..other, pause_age: @pause_age })
}

pub spec fn Game.differs_only_in_length(self, other: Game) -> Bool {
  identical(self, Game { ..other, wins_needed: @wins_needed })
}

pub spec fn Game.differs_only_in_length_and_age(self, other: Game) -> Bool {
  identical(self, Game { ..other, wins_needed: @wins_needed, age: @age })
}

// A length is taken between bouts, unless it would make or unmake a champion over a result that has
// yet to be seen. This spells out the scenes, so that it checks `is_between_bouts` too.
pub spec fn Game.accepts_length(self, length: Length) -> Bool {
  @scene is :title | :score
    and not @is_paused()
    and not (@has_unseen_result() and is_settled(@wins, length) != is_settled(@wins, @wins_needed))
}

pub fn Game.champion(self) -> Side? {
  claim (result == some(:red)) == (@wins.red >= @wins_needed and @wins.red > @wins.blue)
  claim (result == some(:blue)) == (@wins.blue >= @wins_needed and @wins.blue > @wins.red)

  @wins.champion(@wins_needed)
}

// Between bouts, sets how many wins take the match. The score stands, so this may settle the match
// or carry it on.
pub fn Game.choose_length(edit self, length: Length) {
  // It never gives anybody a win or takes one away, or touches the bout.
  claim @differs_only_in_length_and_age(old self)
  claim if (old self).accepts_length(length) {
    @wins_needed == length
  } else {
    identical(self, old self)
  }

  // A new champion has his whole time, and no other choice makes the players wait.
  claim @age
    == if @champion() is not none and @champion() != (old self).champion() { 0 } else { old @age }

  // A result that has yet to be seen stays up, with the same champion and the same time to go.
  claim if (old self).has_unseen_result() {
    @differs_only_in_length(old self) and @champion() == (old self).champion()
  }

  if @is_paused() or not @scene.is_between_bouts() { return }

  // The headline that's up must have had its time, and a new champion's time starts now.
  champion = @wins.champion(length)
  if champion != @champion() {
    if @is_holding_result() { return }
    if champion is not none { @age = 0 }
  }

  @wins_needed = length
}

// Whether `choose_length` is sure to be heeded. While a result makes Space wait, it may not be.
pub fn Game.can_choose_any_length(self) -> Bool {
  claim result == (@scene.is_between_bouts() and not @is_paused() and not @has_unseen_result())
  claim if result {
    every length: Length { @accepts_length(length) }
  }

  @scene.is_between_bouts() and not @is_paused() and not @is_holding_result()
}

// Taps count only while the bout is on, so mashing through a replay starts nothing.
pub fn Game.tap(edit self, side: Side, move: Move) {
  claim @bout
    == if @scene is :fight and not @is_paused() {
      (old @bout).tapped(side, move)
    } else {
      old @bout
    }

  claim identical(self, Game { ..old self, bout: @bout })

  if @scene is :fight and not @is_paused() { @bout = @bout.tapped(side, move) }
}

pub fn Game.is_paused(self) -> Bool { @pause_age is not none }

pub fn Game.pause(edit self) {
  claim identical(self, Game { ..old self, pause_age: (old @pause_age) else 0 })

  if not @is_paused() { @pause_age = 0 }
}

// Q is next to Red's keys, so it mustn't work while anybody could be mashing them. He may take a
// moment to notice a pause.
pub fn Game.can_quit(self) -> Bool {
  @scene is :title or (@pause_age is some(ticks) and ticks >= quit_ticks)
}

// Whether the fall or the score has yet to have the time that it needs to be seen.
fn Game.is_holding_result(self) -> Bool {
  claim result == @has_unseen_result()

  match @scene {
    :finish => true
    :score => @age < if @champion() is none { score_ticks } else { champion_ticks }
    :title | :crouch | :fight | :replay => false
  }
}

// Whether `proceed` would do anything.
pub fn Game.can_proceed(self) -> Bool {
  @is_paused() or @scene is :replay or (@scene.is_between_bouts() and not @is_holding_result())
}

// Ends a pause, or moves on from a scene that's waiting or may be skipped.
pub fn Game.proceed(edit self) {
  // Only a match that's been won has its score wiped.
  claim @wins == old @wins or (is_settled(old @wins, old @wins_needed) and @wins == Wins {})

  // And the match after it always starts from nothing.
  claim if @scene is :crouch and (old self).champion() is not none { @wins == Wins {} }

  // A bout counts as fought again just when the one before it in its match was a dead heat.
  claim if @scene is :crouch and old @scene is not :crouch {
    @bout.ring.is_refought
      == (old @scene is :score
        and (old @bout).verdict() == some(:dead_heat)
        and (old self).champion() is none)
  }

  // Ending a pause does nothing else.
  claim if (old self).is_paused() { identical(self, Game { ..old self, pause_age: none }) }

  claim not @is_paused()

  claim if not (old self).is_paused() and (old @scene).is_between_bouts() {
    (old self).has_unseen_result() or (@scene is :crouch and @age == 0)
  }

  claim if not (old self).is_paused() and old @scene is :replay {
    @scene is :score and @age == 0 and @bout == old @bout and @wins == old @wins
  }

  if not @can_proceed() { return }

  if @is_paused() {
    @pause_age = none
  } else if @scene is :replay {
    @enter(:score)
  } else {
    @start_bout()
  }
}

fn Game.start_bout(edit self) {
  is_same_match = @champion() is none
  self = Game {
    scene: :crouch,
    wins: if is_same_match { @wins } else { Wins {} },
    wins_needed: @wins_needed,
    bout: Bout { ring: Ring { is_refought: is_same_match and @bout.verdict() == :dead_heat } },
  }
}

fn Game.enter(edit self, scene: Scene) {
  proved require (@scene, scene) is (:crouch, :fight) | (:finish, :replay) | (:replay, :score)

  @scene = scene
  @age = 0
}

pub fn Game.tick(edit self) {
  // The bout moves only in a fight, which lasts exactly until there's a verdict.
  spec is_fighting = old @scene is :fight and not (old self).is_paused()
  claim @bout == if is_fighting { (old @bout).stepped() } else { old @bout }
  claim if is_fighting { (@scene is :fight) == (@bout.verdict() is none) }

  // A win is counted once, for the winner. A dead heat counts for nobody.
  claim every side: Side {
    @wins.of(side)
      == (old @wins).of(side)
        + if is_fighting and @bout.verdict() == some(:won(side)) { 1 } else { 0 }
  }

  // Each tick of a fight is taped, and nothing else is.
  claim @tape == if is_fighting { (old @tape + [@bout]).last_items(tape_ticks) } else { old @tape }

  // The scenes come in order, and each has its whole time.
  claim if not (old self).is_paused() {
    if scene_due(old self, @bout) is some(next) {
      @scene == next and @age == 0
    } else {
      @scene == old @scene and @age == old @age + 1
    }
  }

  // In a pause, only the pause gets older. Time never starts or ends one.
  claim if old @pause_age is some(ticks) {
    identical(self, Game { ..old self, pause_age: ticks + 1 })
  } else {
    not @is_paused()
  }

  if @pause_age is some(ticks) {
    @pause_age = ticks + 1
    return
  }

  @age += 1
  match @scene {
    :crouch => if @age >= crouch_ticks { @enter(:fight) }
    :fight => @fight()
    :finish => if @age >= finish_ticks { @enter(:replay) }
    :replay => if @age >= @replay_ticks() { @enter(:score) }
    :title | :score => {}
  }
}

// The scene that begins at the next tick, if any does, given the bout as that tick leaves it.
spec fn scene_due(game: Game, bout: Bout) -> Scene? {
  match game.scene {
    :crouch if game.age + 1 >= crouch_ticks => :fight
    :fight
      if not (is_standing_in_ring(bout.red, bout.ring)
        and is_standing_in_ring(bout.blue, bout.ring)) => :finish
    :finish if game.age + 1 >= finish_ticks => :replay
    :replay if game.age + 1 >= (game.tape.size + tumble_ticks) * replay_slowness => :score
    else => none
  }
}

fn Game.fight(edit self) {
  proved require @scene is :fight

  @bout = @bout.stepped()
  @tape.push(@bout)
  if @tape.size > tape_ticks { @tape.remove(0) }

  verdict = @bout.verdict() else return
  match verdict {
    :won(:red) => @wins.red += 1
    :won(:blue) => @wins.blue += 1
    :dead_heat => {}
  }

  // This can't call `enter`, since Game's claims don't hold until the scene has changed.
  @scene = :finish
  @age = 0
}

fn Game.replay_ticks(self) -> Int { (@tape.size + tumble_ticks) * replay_slowness }

// A moment to draw. `tumble` is how many ticks the loser has been going down for.
pub data Shot { bout: Bout, tumble: Int = 0 }

pub fn Game.shot(self) -> Shot {
  // The replay goes through the tape in order, and every other scene shows the bout as it is.
  spec played = @age / replay_slowness
  claim result.bout == if @scene is :replay { @tape[min(played, @tape.size - 1)] } else { @bout }

  match @scene {
    :title | :crouch | :fight => Shot { bout: @bout }
    :finish => Shot { bout: @bout, tumble: min(@age, tumble_ticks) }
    :score => Shot { bout: @bout, tumble: tumble_ticks }
    :replay => {
      at = @age / replay_slowness
      if at < @tape.size {
        Shot { bout: @tape[at] }
      } else {
        Shot { bout: @bout, tumble: at - @tape.size }
      }
    }
  }
}
