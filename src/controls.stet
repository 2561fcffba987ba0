// What each key of the real keyboard does.
import extra/term_ui as ui
import extra/tui
import ./app { App }
import ./keypad
import ./notepad { Command }
import ./promises { keeps_ended, keeps_keys, keeps_open, keeps_pins, keeps_rivals }
import ./sentence
import ./spelling { Spelling }

// The keys that give the notepad a command, while she's writing.
pub table command_for(key: tui.Key) -> Command? {
  :char(' ') or :char('0') => :space
  :char('.') or :char('1') => :end(:period)
  :char('!')               => :end(:exclamation)
  :char('?')               => :end(:question)
  :char('-')               => :toggle_aside
  :char(char)              => keypad.pressed_by(char).map(pressed => Command.press(pressed))
  :backspace               => :backspace
  :left                    => :move(:left)
  :right                   => :move(:right)
  :home                    => :move(:sentence_start)
  :end                     => :move(:notes_end)
  :page_up                 => :move(:previous_sentence)
  :page_down               => :move(:next_sentence)
  else                     => none
}

// Keys with Ctrl, apart from Ctrl-H, are left to the library, which quits at Ctrl-C and suspends at
// Ctrl-Z.
pub fn listen(edit state: App) {
  ui.intercept_keys(event => {
    match event {
      :key(key, :plain) => respond(edit state, key)
      :key(:char('h'), :ctrl) => respond(edit state, :backspace)  // as some terminals send it
      else => return false
    }

    true
  })
}

// Every key comes through here, so this is where the rules are stated in terms of keys.
fn respond(edit state: App, key: tui.Key) {
  spec was = old state

  // Only Enter changes an ended sentence's words, pins or mark, and only the one that has the
  // cursor.
  claim keeps_ended(was.pad, state.pad, may_reopen: was.mode is :writing and key is :enter)

  // Only a key that pins or unpins changes a pinned word, and only the one at the cursor.
  claim keeps_pins(
    was.pad,
    state.pad,
    may_repin: was.pad.current().mark is none and match was.mode {
      :writing => key is :enter | :up | :down
      :spelling(_) => key is :enter
      :browsing(_) => false
    },
  )

  // Up and Down never put a guess in the place of a pinned word.
  claim if key is :up | :down {
    promises.keeps_pins_from_guesses(state.known, was.pad, state.pad)
  }

  // Only one of the eight keys or Backspace changes a word's keys, and only at the cursor.
  claim keeps_keys(
    was.pad,
    state.pad,
    may_type: was.mode is :writing and key is :backspace | :char('2'..='9' | 'a'..='z' | 'A'..='Z'),
  )

  // Only a mark ends a sentence, and only the one that has the cursor.
  claim keeps_open(
    was.pad,
    state.pad,
    may_end: was.mode is :writing and key is :char('.' | '1' | '!' | '?'),
  )

  // Only `-` sets a sentence aside or brings it back, and only the one that has the cursor.
  claim promises.keeps_aside(
    was.pad,
    state.pad,
    may_toggle: was.mode is :writing and key is :char('-'),
  )

  // Only Backspace or Delete loses a kept rival, and only the one that's selected in the pane.
  claim keeps_rivals(
    was.album,
    state.album,
    let_go: if key is :backspace | :delete { was.selected_rival() } else { none },
  )

  // Only Delete forgets a word, and only the one at the cursor, if she spelled it.
  claim promises.keeps_words(
    was.known,
    state.known,
    forgotten: if was.mode is :writing and key is :delete {
      was.pad.focused_slot()?.word
    } else {
      none
    },
  )

  // Only spelling and forgetting change which words are known, so learning never does.
  claim (was.mode is :spelling(_) and key is :enter)
    or (was.mode is :writing and key is :delete)
    or promises.knows_the_same(was.known, state.known)

  // In the pane, Space or 0 takes the selected rival whole and goes back to writing, or else leaves
  // her on it with nothing changed.
  claim if key is :char(' ' | '0') and was.selected_rival() is some(rival) {
    promises.takes_whole(was.pad, state.pad, rival.words)
      and state.album == was.album
      and state.mode
        == if sentence.can_adopt(was.pad.current(), rival.words) { :writing } else { was.mode }
  }

  // Only Tab, Esc or taking a rival returns her from the pane to writing.
  claim if was.mode is :browsing(_) {
    if key is :tab | :escape {
      state.mode is :writing
    } else {
      state.mode is :browsing(_) or (key is :char(' ' | '0') and was.selected_rival() is not none)
    }
  }

  // In an empty pane, no other key does anything.
  claim if was.mode is :browsing(none) and key is not :tab | :escape { identical(state, was) }

  // Whatever she presses in the pane, no other sentence changes and the cursor stays.
  claim if was.mode is :browsing(_) { promises.keeps_all_but_current(was.pad, state.pad) }

  // While she's spelling, a letter that's accepted goes one step on and Backspace goes one back, so
  // it returns her to that letter. Past the last letter, no key changes the word.
  claim if was.mode is :spelling(before) and key is not :enter | :escape {
    state.mode is :spelling(after)
      and (if key is :char(char) and keypad.letter_of(char) is some(letter) {
        promises.types_letter(before, after, letter)
      })
      and (if key is :backspace | :left {
        after.at == max(before.at - 1, 0) and after.word == before.word
      })
      and if before.at == before.keys.size { after.word == before.word }
  }

  match state.mode {
    :writing => while_writing(edit state, key)
    :spelling(_) => while_spelling(edit state, key)
    :browsing(_) => while_browsing(edit state, key)
  }
}

fn while_writing(edit state: App, key: tui.Key) {
  if command_for(key) is some(command) { return state.obey(command) }
  match key {
    :char('*' | '#') => state.start_spelling()
    :down => state.pin_another(1)
    :up => state.pin_another(-1)
    :enter => state.pin_unpin_or_reopen()
    :delete => state.forget()
    :tab => state.browse(0)
    :escape => ui.quit()
    else => {}
  }
}

fn while_spelling(edit state: App, key: tui.Key) {
  match key {
    :enter => state.finish_spelling()
    :escape => state.resume_writing()
    else => state.spell((edit draft) => change_spelling(edit draft, key))
  }
}

fn change_spelling(edit draft: Spelling, key: tui.Key) {
  match key {
    :right | :char(' ' | '0') => draft.move(1)
    :left | :backspace => draft.move(-1)
    :down => draft.turn(1)
    :up => draft.turn(-1)
    :char('\'') => draft.toggle_apostrophe()
    :char(char) if keypad.letter_of(char) is some(letter) => draft.choose(letter)
    :char(char) if keypad.pressed_by(char) is some(pressed) => draft.press(pressed)
    else => {}
  }
}

fn while_browsing(edit state: App, key: tui.Key) {
  match key {
    :tab | :escape => state.resume_writing()
    _ if state.mode is :browsing(none) => {}
    :down => state.browse(1)
    :up => state.browse(-1)
    :char(' ' | '0') => state.take_selected()
    :enter => state.keep_selected()
    :delete | :backspace => state.let_go_of_selected()
    else => {}
  }
}
