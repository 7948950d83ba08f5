// Which key makes which move or chooses which length. Forward shoves and back pulls, whichever way
// the wrestler faces.
import extra/tui { Key }
import ./action { Move }
import ./game { Length }
import ./side { Side }

pub data Tap { side: Side, move: Move }

pub table letter(side: Side, move: Move) -> Char {
  :red  | :shove    => 'W'
  :red  | :pull     => 'S'
  :red  | :brace    => 'A'
  :red  | :sidestep => 'D'
  :blue | :shove    => 'I'
  :blue | :pull     => 'K'
  :blue | :brace    => 'J'
  :blue | :sidestep => 'L'
}

// Blue may use these in place of the letters, for more elbow room.
table arrow(move: Move) -> Key {
  :shove    => :up
  :pull     => :down
  :brace    => :left
  :sidestep => :right
}

// The keys as README.md gives them. This mustn't use the tables above, which it's there to check.
pub spec fn promised_tap(key: Key) -> Tap? {
  match key {
    :char('w' | 'W') => Tap { side: :red, move: :shove }
    :char('s' | 'S') => Tap { side: :red, move: :pull }
    :char('a' | 'A') => Tap { side: :red, move: :brace }
    :char('d' | 'D') => Tap { side: :red, move: :sidestep }
    :char('i' | 'I') | :up => Tap { side: :blue, move: :shove }
    :char('k' | 'K') | :down => Tap { side: :blue, move: :pull }
    :char('j' | 'J') | :left => Tap { side: :blue, move: :brace }
    :char('l' | 'L') | :right => Tap { side: :blue, move: :sidestep }
    else => none
  }
}

// Letters count in either case, since Red is bound to hit Caps Lock.
pub fn tap_for(key: Key) -> Tap? {
  claim result == promised_tap(key)

  for move in Move.all {
    if key == arrow(move) { return Tap { side: :blue, move } }
    for side in Side.all {
      if key is :char(typed) and typed.lower_ascii() == letter(side, move).lower_ascii() {
        return Tap { side, move }
      }
    }
  }

  none
}

// The digits as README.md gives them, to check `length_for`.
pub spec fn promised_length(key: Key) -> Length? {
  match key {
    :char('1') => 1
    :char('2') => 2
    :char('3') => 3
    :char('4') => 4
    :char('5') => 5
    else => none
  }
}

pub fn length_for(key: Key) -> Length? {
  claim result == promised_length(key)

  :char(typed) = key else return none
  Length.of(try typed.to_digit(10))
}

test "each move of each player has a letter of its own" {
  side = each(Side.all)
  move = each(Move.all)
  expect tap_for(:char(letter(side, move))) == Tap { side, move }
  expect tap_for(:char(letter(side, move).lower_ascii())) == Tap { side, move }
}

expect tap_for(:up) == Tap { side: :blue, move: :shove }
expect tap_for(:left) == Tap { side: :blue, move: :brace }
expect tap_for(:char('x')) is none
