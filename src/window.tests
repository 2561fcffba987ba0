// The notepad in a window with no terminal. A test of what keys do starts with `after`, presses
// more if it needs to, and reads the window back:
//
//     var window = after("4663 47", village_text)
//     window.press("{left}{down}")
//     expect window.line() == "[Good] is"
import extra/term_ui as ui
import extra/tui { Frame, Style }
import ./app { App }
import ./helpers { lexicon_of, small_text }
import ./page
import ./saved
import ./sentence
import ./view

pub type Window { pub state: App, pub readonly frame: Frame, session: ui.Session }

// Starts a notepad that has no notes, and presses these keys.
pub fn after(typed: Str, text: Str = small_text, size: (Int, Int) = (80, 24)) -> Window {
  var window = Window.new(App.new(lexicon_of(text)), size)
  window.press(typed)
  window
}

// This is for a state that keys alone can't easily reach.
pub fn Window.new(take state: App, size: (Int, Int) = (80, 24)) -> Window {
  var window = Window { state, frame: Frame.new(size), session: ui.Session.new(size) }
  window.draw()
  window
}

fn Window.draw(edit self) {
  @frame =
    @session.render((edit provider) => with ui.View = edit provider { view.show(edit @state) })
}

pub fn Window.press(edit self, typed: Str) {
  @session.send_keys(typed, uses_alt: false)
  @draw()
}

pub fn Window.resize(edit self, size: (Int, Int)) {
  @session.resize(size)
  @draw()
}

// Saves the notes, and loads them with this text.
pub fn Window.restart(edit self, text: Str) {
  loaded = saved.decode(lexicon_of(text), saved.encode(@state))
  self = Window.new(loaded, (@frame.columns, @frame.rows))
}

pub fn Window.screen(self) -> Text { @frame.text() }

// Returns a line for each sentence.
pub fn Window.notes(self) -> Text { @state.pad.text() }

// Returns the cursor's sentence, with each pinned word in brackets.
pub fn Window.line(self) -> Text {
  current = @state.pad.current()
  var texts = sentence.written(current.words(), current.mark)
  for at, slot in current.slots {
    if slot.is_pinned { texts[at] = "[{texts[at]}]" }
  }

  texts.join(" ")
}

// Returns what the box of readings lists.
pub fn Window.readings(self) -> Text {
  screen = @screen()
  rows = screen.lines()
  title = rows.find_where(row => row.contains("Readings of")) else panic("no readings are shown")
  rows[title + 1].split_text("│").list()[1].words().list().join(" ")
}

// Returns the status line, which has the keypad's three rows and the help's two below it.
pub fn Window.status(self) -> Text { copy @screen().lines()[@frame.rows - 6].trim() }

// Returns each rival in the pane, in view or not, as in "kept: My bat".
pub fn Window.pane(self) -> List<Text> {
  @state.pane_entries().map(((shelf, rival)) => "{shelf.name}: {rival.text()}")
}

// Returns what's drawn in just this style, from the top of the screen.
pub fn Window.drawn_in(self, style: Style) -> List<Text> { texts_in(@frame, style) }

// Returns the words of her sentences that are drawn in just this style.
pub fn Window.words_in(self, style: Style) -> List<Text> {
  var frame = Frame.new((@frame.columns, @frame.rows))
  page.draw(edit frame, @state)
  texts_in(frame, style)
}

fn texts_in(frame: Frame, style: Style) -> List<Text> {
  frame.runs()
    .flat_map(row => row.filter(run => run.style == style).map(run => copy run.text.trim()))
    .filter(text => not text.is_empty())
}

// The program's styles are written out again here, so that a slip in one of them shows.
pub const cyan = Style { color: :cyan }
pub const magenta = Style { color: :magenta, bold: true }
pub const yellow = Style { color: :yellow, underline: true }
pub const red = Style { color: :red, italic: true }
pub const lit_key = Style { color: :cyan, bold: true }
pub const marked_letter = Style { bold: true, reverse: true }
