// The rows of text above and below the picture. Each player's part is at his end of the keyboard.
import extra/tui { Frame, Run, Style }
import ./action { Action, Move }
import ./bout { Bout }
import ./commentary
import ./game { Game }
import ./keys
import ./side { Side }
import ./stage
import ./wrestler

pub const rows_above = 1
pub const rows_below = 3

// Below this width the two players' words wouldn't fit side by side, so they're shortened.
const roomy_columns = 80

// Below this width two whole winded marks wouldn't fit between the meters.
const winded_columns = 55

// Below this width the lists of keys give up their margins, to leave a gap between them.
const cramped_columns = 42

// How far the longer name reaches from its edge, and how wide a mark is, each with a space after
// it.
const name_columns = 8
const mark_columns = 2

// The balance meter has this many cells on each side of upright.
const meter_reach = 5

table color(side: Side) -> tui.Color {
  :red  => :numbered(203)
  :blue => :numbered(75)
}

pub fn draw(edit frame: Frame, state: Game) {
  shown = state.shot().bout
  is_roomy = frame.columns >= roomy_columns
  key_margin = if frame.columns < cramped_columns { 0 } else { 1 }

  // A prompt that the scores would cut off goes under them, over the top of the picture.
  (prompt, caption) = (commentary.prompt(state), commentary.caption(state, frame.columns))
  score_columns = name_columns + mark_columns * state.wins_needed
  prompt_row = if prompt.size + 2 * score_columns <= frame.columns { 0 } else { rows_above }
  put_centred(edit frame, prompt_row, prompt, Style { bold: state.scene is not :fight })
  put_centred(edit frame, frame.rows - 3, caption, Style { bold: true })
  put_centred(edit frame, frame.rows - 2, commentary.match_length(state), Style {})
  for side in Side.all {
    action = shown.wrestler(side).action
    put_at_end(edit frame, 0, side, score(side, state.wins.of(side), state.wins_needed))
    put_at_end(edit frame, frame.rows - 1, side, key_list(side, action, is_roomy), key_margin)
    if state.scene is :fight | :replay {
      // The winded mark goes beside the meter, or right above it if his status is beside it.
      marks = winded(action, frame.columns)
      words = if is_roomy { status(action) } else { marks }
      put_at_end(edit frame, frame.rows - 2, side, [balance_meter(shown, side)] + words)
      if is_roomy { put_at_end(edit frame, frame.rows - 3, side, marks) }
    }
  }
}

// A headline that has no room for large letters goes on the picture's bottom row, if it fits there.
pub fn draw_headline(edit frame: Frame, text: Str, style: Style) {
  padded = " {text} "
  if frame.rows > rows_above + rows_below and padded.size <= frame.columns {
    put_centred(edit frame, frame.rows - rows_below - 1, padded, style)
  }
}

fn put_centred(edit frame: Frame, row: Int, text: Str, style: Style) {
  frame.put(max((frame.columns - text.char_count()) / 2, 0), row, text, style)
}

// Lays the runs out inward from the player's edge of the screen.
fn put_at_end(edit frame: Frame, row: Int, side: Side, runs: [Run], margin: Int = 1) {
  var used = margin
  for run in runs {
    width = run.text.char_count()
    frame.put(
      if side is :red { used } else { frame.columns - used - width },
      row,
      run.text,
      run.style,
    )
    used += width + 1
  }
}

fn score(side: Side, wins: Int, needed: game.Length) -> List<Run> {
  style = Style { color: color(side), bold: true }
  marks = List.filled_by(needed, at => Run { text: if at < wins { "●" } else { "○" }, style })
  [Run { text: " {side.title.upper_ascii()} ", style: Style { ..style, reverse: true } }] + marks
}

// The key of the move under way is lit, and that of the next is underlined.
fn key_list(side: Side, action: Action, is_roomy: Bool) -> List<Run> {
  Move.all.map(move => {
    letter = keys.letter(side, move)
    text = if is_roomy { "{letter} {move.name} " } else { "{letter} {move.name[..2]}" }
    is_next = action.queued == move
    Run {
      text,
      style: Style { color: color(side), reverse: action.is_making(move), underline: is_next },
    }
  })
}

fn status(action: Action) -> List<Run> {
  style = Style { bold: action.stance is :active(_), dim: action.is_helpless() }
  var runs: List<Run> = [Run { text: commentary.doing(action.stance).pad_end(10), style }]
  if action.queued is some(move) { runs.push(Run { text: "next {move.name}" }) }
  runs
}

// If his next shove is a slow one, this says so, and how many he has strung together.
fn winded(action: Action, columns: Int) -> List<Run> {
  if not action.breath.is_winded() { return [] }

  count = "×{action.breath.shoves}"
  text = if columns >= winded_columns { " WINDED {count} " } else { "W{count}" }
  [Run { text, style: Style { color: :yellow, bold: true, reverse: true } }]
}

// A bead on a bar, which moves the way that he leans on the screen. At either end he falls.
fn balance_meter(bout: Bout, side: Side) -> Run {
  lean = bout.wrestler(side).lean * stage.heading(bout, side)
  offset = (lean * (meter_reach + 1) / wrestler.falling_lean).clamp(-meter_reach, meter_reach)
  Run {
    text: "├{"─".repeat(meter_reach + offset)}●{"─".repeat(meter_reach - offset)}┤",
    style: Style {
      color: if offset.abs() >= 4 { :red } else if offset.abs() >= 2 { :yellow } else { :green },
    },
  }
}
