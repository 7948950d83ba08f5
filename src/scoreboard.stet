// The rows of text above and below the picture. Each player's part is at his end of the keyboard.
import extra/tui { Frame, Run, Style }
import ./action { Action, Move }
import ./bout { Bout }
import ./commentary
import ./game { Game }
import ./keys
import ./side { Side }
import ./stage
import ./wrestler

// What goes on each row of the screen, from the top down.
pub data Layout {
  // The names and their marks, with the prompt between them.
  scores: Int,
  // The picture's first row and its height, which is 0 if the text leaves it no room.
  picture: Int,
  picture_rows: Size,
  // The caption, and at the ends the winded marks if the screen is roomy.
  caption: Int,
  // The meters in a fight or a replay, and the match's length between bouts.
  meters: Int,
  keys: Int,
}

pub fn Layout.of(frame: Frame) -> Layout {
  (picture, caption) = (1, frame.rows - 3)
  Layout {
    scores: 0,
    picture,
    picture_rows: max(caption - picture, 0),
    caption,
    meters: caption + 1,
    keys: caption + 2,
  }
}

// Below this width the two players' words wouldn't fit side by side, so they're shortened.
const roomy_columns = 80

// Below this width two whole winded marks wouldn't fit between the meters.
const winded_columns = 55

// Below this width the lists of keys give up their margins, to leave a gap between them.
const cramped_columns = 42

// How far the longer name reaches from its edge, and how wide a mark is, each with a space after
// it.
const name_columns = 8
const mark_columns = 2

// The balance meter has this many cells on each side of upright.
const meter_reach = 5

table color(side: Side) -> tui.Color {
  :red  => :numbered(203)
  :blue => :numbered(75)
}

pub fn draw(edit frame: Frame, state: Game) {
  (layout, shown) = (Layout.of(frame), state.shot().bout)
  draw_prompt(edit frame, layout, state)
  put_centred(edit frame, layout.caption, commentary.caption(state, frame.columns), Style {
    bold: true,
  })

  put_centred(edit frame, layout.meters, commentary.match_length(state), Style {})
  for side in Side.all {
    put_at_end(edit frame, layout.scores, side, score(side, state.wins.of(side), state.wins_needed))
    draw_keys(edit frame, layout, shown, side)
    if state.scene is :fight | :replay { draw_condition(edit frame, layout, shown, side) }
  }
}

// A headline that has no room for large letters goes on the picture's bottom row, if it fits there.
pub fn draw_headline(edit frame: Frame, text: Str, style: Style) {
  (layout, padded) = (Layout.of(frame), " {text} ")
  if layout.picture_rows > 0 and padded.size <= frame.columns {
    put_centred(edit frame, layout.picture + layout.picture_rows - 1, padded, style)
  }
}

// A prompt that the scores would cut off goes under them, over the top of the picture.
fn draw_prompt(edit frame: Frame, layout: Layout, state: Game) {
  prompt = commentary.prompt(state)
  score_columns = name_columns + mark_columns * state.wins_needed
  row = if prompt.size + 2 * score_columns <= frame.columns {
    layout.scores
  } else {
    layout.picture
  }

  put_centred(edit frame, row, prompt, Style { bold: state.scene is not :fight })
}

fn draw_keys(edit frame: Frame, layout: Layout, bout: Bout, side: Side) {
  list = key_list(side, bout.wrestler(side).action, frame.columns >= roomy_columns)
  margin = if frame.columns < cramped_columns { 0 } else { 1 }
  put_at_end(edit frame, layout.keys, side, list, margin)
}

// A man's balance, and whether he's winded. A roomy screen also says what he's doing, beside the
// meter, which puts the winded mark right above it.
fn draw_condition(edit frame: Frame, layout: Layout, bout: Bout, side: Side) {
  action = bout.wrestler(side).action
  (meter, mark) = (balance_meter(bout, side), winded(action, frame.columns))
  if frame.columns >= roomy_columns {
    put_at_end(edit frame, layout.meters, side, [meter] + status(action))
    put_at_end(edit frame, layout.caption, side, mark)
  } else {
    put_at_end(edit frame, layout.meters, side, [meter] + mark)
  }
}

fn put_centred(edit frame: Frame, row: Int, text: Str, style: Style) {
  frame.put(max((frame.columns - text.char_count()) / 2, 0), row, text, style)
}

// Lays the runs out inward from the player's edge of the screen.
fn put_at_end(edit frame: Frame, row: Int, side: Side, runs: [Run], margin: Int = 1) {
  var used = margin
  for run in runs {
    width = run.text.char_count()
    frame.put(
      if side is :red { used } else { frame.columns - used - width },
      row,
      run.text,
      run.style,
    )
    used += width + 1
  }
}

fn score(side: Side, wins: Int, needed: game.Length) -> List<Run> {
  style = Style { color: color(side), bold: true }
  marks = List.filled_by(needed, at => Run { text: if at < wins { "●" } else { "○" }, style })
  [Run { text: " {side.title.upper_ascii()} ", style: Style { ..style, reverse: true } }] + marks
}

// The key of the move under way is lit, and that of the next is underlined.
fn key_list(side: Side, action: Action, is_roomy: Bool) -> List<Run> {
  Move.all.map(move => {
    letter = keys.letter(side, move)
    text = if is_roomy { "{letter} {move.name} " } else { "{letter} {move.name[..2]}" }
    is_next = action.queued == move
    Run {
      text,
      style: Style { color: color(side), reverse: action.is_making(move), underline: is_next },
    }
  })
}

fn status(action: Action) -> List<Run> {
  style = Style { bold: action.stance is :active(_), dim: action.is_helpless() }
  var runs: List<Run> = [Run { text: commentary.doing(action.stance).pad_end(10), style }]
  if action.queued is some(move) { runs.push(Run { text: "next {move.name}" }) }
  runs
}

// If his next shove is a slow one, this says so, and how many he has strung together.
fn winded(action: Action, columns: Int) -> List<Run> {
  if not action.breath.is_winded() { return [] }

  count = "×{action.breath.shoves}"
  text = if columns >= winded_columns { " WINDED {count} " } else { "W{count}" }
  [Run { text, style: Style { color: :yellow, bold: true, reverse: true } }]
}

// A bead on a bar, which moves the way that he leans on the screen. At either end he falls.
fn balance_meter(bout: Bout, side: Side) -> Run {
  lean = bout.wrestler(side).lean * stage.heading(bout, side)
  offset = (lean * (meter_reach + 1) / wrestler.falling_lean).clamp(-meter_reach, meter_reach)
  Run {
    text: "├{"─".repeat(meter_reach + offset)}●{"─".repeat(meter_reach - offset)}┤",
    style: Style {
      color: if offset.abs() >= 4 { :red } else if offset.abs() >= 2 { :yellow } else { :green },
    },
  }
}
