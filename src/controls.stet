// What each key of the real keyboard does.
import extra/term_ui as ui
import extra/tui
import ./app { App }
import ./keypad
import ./notepad { Command }

table command_for(key: tui.Key) -> Command? {
  :char(' ') or :char('0') => :space
  :char('.') or :char('1') => :end(:period)
  :char('!')               => :end(:exclamation)
  :char('?')               => :end(:question)
  :backspace               => :backspace
  :left                    => :move(:left)
  :right                   => :move(:right)
  :home                    => :move(:sentence_start)
  :end                     => :move(:notes_end)
  :page_up                 => :move(:previous_sentence)
  :page_down               => :move(:next_sentence)
  else                     => none
}

// Keys with Ctrl are left to the library, which quits at Ctrl-C and suspends at Ctrl-Z.
pub fn listen(edit state: App) {
  ui.intercept_keys(event => {
    :key(key, :plain) = event else return false
    while_writing(edit state, key)
    true
  })
}

fn while_writing(edit state: App, key: tui.Key) {
  if command_for(key) is some(command) { return state.obey(command) }
  match key {
    :char(char) => if keypad.pressed_by(char) is some(pressed) { state.obey(:press(pressed)) }
    :down => state.pin_another(1)
    :up => state.pin_another(-1)
    :enter => state.toggle()
    :escape => ui.quit()
    else => {}
  }
}
