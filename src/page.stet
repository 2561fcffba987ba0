// Draws the sentences, each from a new line. An unfinished one has its keys beneath its words.
import unicode
import extra/tui { Frame, Run, Style }
import ./app { App }
import ./keypad
import ./sentence

pub const pinned_style = Style { color: :yellow, underline: true }
pub const flicker_style = Style { color: :magenta, bold: true }
pub const guess_style = Style { color: :red, italic: true }
pub const muted_style = Style { dim: true }

const aside_sign = "~ "

data Layout {
  rows: List<List<Run>> = [],
  word_rows: List<Int> = [],    // The page starts at one of these, and never at a row of keys.
  cursor: (Int, Int) = (0, 0),  // its column and row
}

// Only the sentences near the cursor are laid out, so long notes draw as fast as short ones.
pub fn draw(edit frame: Frame, state: App) {
  if frame.columns < 2 or frame.rows == 0 { return }
  pad = state.pad
  var layout = Layout {}
  for line in max(pad.line - frame.rows, 0)..min(pad.line + frame.rows, pad.sentences.size) {
    layout.add_sentence(state, line, frame.columns)
  }

  (column, row) = layout.cursor
  bottom = min(row + max(frame.rows / 3, 2), layout.rows.size)
  top = layout.word_rows.first_where(start => start >= min(bottom - frame.rows, row)) else row
  for at, runs in layout.rows[top..].first_items(frame.rows) { frame.put_row(0, at, runs) }
  if pad.spot is :before(_) { frame.cursor = (column, row - top) }
}

fn Layout.add_sentence(edit self, state: App, line: Size, columns: Int) {
  shown = state.pad.sentences[line]
  spot = if line == state.pad.line { state.pad.spot } else { none }
  has_keys = shown.mark is none
  var words = List<Run>(), keys = List<Run>(), column = 0
  if shown.is_aside {
    words.push(Run { text: aside_sign })
    keys.push(Run { text: " ".repeat(aside_sign.size) })
    column = aside_sign.size
  }

  for at, whole in sentence.written(shown.words(), shown.mark) {
    text = unicode.truncate_start(whole, columns - 1)
    width = text.char_count()
    if column + width >= columns {
      @add_rows(replace(edit words, []), replace(edit keys, []), has_keys)
      column = 0
    }

    if spot is some(:on(here) | :before(here)) and here == at { @cursor = (column, @rows.size) }
    words.append([Run { text, style: style_of(state, line, at) }, Run { text: " " }])
    digits = unicode.truncate_start(keypad.digits(shown.slots[at].keys), width)
    keys.push(Run { text: digits.pad_end(width + 1), style: muted_style })
    column += width + 1
  }

  if spot == :before(shown.slots.size) { @cursor = (min(column, columns - 1), @rows.size) }
  @add_rows(words, keys, has_keys)
}

fn Layout.add_rows(edit self, take words: List<Run>, take keys: List<Run>, has_keys: Bool) {
  @word_rows.push(@rows.size)
  @rows.push(words)
  if has_keys { @rows.push(keys) }
}

fn style_of(state: App, line: Size, at: Size) -> Style {
  shown = state.pad.sentences[line]
  is_current = line == state.pad.line
  style = if shown.mark is not none {
    Style {}
  } else if shown.slots[at].is_pinned {
    pinned_style
  } else if is_current and state.feedback.flickers.any(flicker => flicker.at == at) {
    flicker_style
  } else if state.known.knows(shown.slots[at].word) {
    Style { color: :cyan }
  } else {
    guess_style
  }

  Style { ..style, reverse: is_current and state.pad.spot == :on(at) }
}
