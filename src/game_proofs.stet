// What's proved about a whole sitting: that neither side is favoured, and that a match is to three
// unless another length is chosen. None of this runs in the game.
part of game

// Everything that can happen to a game.
pub type Input = tap(Side, Move) | tick | proceed | pause | choose_length(Length)

fn Game.apply(edit self, input: Input) {
  match input {
    :tap(side, move) => @tap(side, move)
    :tick => @tick()
    :proceed => @proceed()
    :pause => @pause()
    :choose_length(length) => @choose_length(length)
  }
}

fn Input.swapped(self) -> Input {
  if self is :tap(side, move) { :tap(side.other(), move) } else { self }
}

spec fn are_mirror_images(one: Game, other: Game) -> Bool {
  other.scene == one.scene
    and other.age == one.age
    and other.pause_age == one.pause_age
    and other.wins == Wins { red: one.wins.blue, blue: one.wins.red }
    and other.wins_needed == one.wins_needed
    and other.bout == bout.mirrored(one.bout)
    and other.tape.size == one.tape.size
    and every at in 0..one.tape.size { other.tape[at] == bout.mirrored(one.tape[at]) }
}

// Plays any inputs from the title screen, and again with every tap made by the other player.
pub fn swapping_sides_mirrors_the_match(inputs: [Input]) -> ProofOnly<Bool> {
  claim result

  var game = Game.new(), swapped = Game.new()
  for input in inputs {
    invariant are_mirror_images(game, swapped)

    game.apply(input)
    swapped.apply(input.swapped())
  }

  (champion, swapped_champion) = (game.champion(), swapped.champion())
  (shot, swapped_shot) = (game.shot(), swapped.shot())
  proof_only(
    are_mirror_images(game, swapped)
      and swapped_shot == Shot { ..shot, bout: bout.mirrored(shot.bout) }
      and every side: Side {
        (champion == some(side)) == (swapped_champion == some(side.other()))
      }
  )
}

// Plays any inputs from the title screen, leaving out those that choose a length.
pub fn three_wins_take_a_match_unless_chosen(inputs: [Input]) -> ProofOnly<Bool> {
  claim result

  var game = Game.new()
  for input in inputs {
    invariant game.wins_needed == 3

    // No bout starts once somebody has three wins, so the other never gets there.
    invariant max(game.wins.red, game.wins.blue) <= 3 and min(game.wins.red, game.wins.blue) < 3

    if input is not :choose_length(_) { game.apply(input) }
  }

  champion = game.champion()
  proof_only(
    game.wins_needed == 3
      and every side: Side { (champion == some(side)) == (game.wins.of(side) >= 3) }
  )
}
