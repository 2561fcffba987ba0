// What the screen shows.
import extra/term_ui as ui
import extra/tui { Run, Style }
import ./app { App }
import ./controls
import ./keypad { Key }
import ./pane
import ./sentence
import ./spelling { Spelling }
import ./page { flicker_style, guess_style, muted_style, pinned_style }
import ./wording

const invitation = "Type on the keys 2 to 9, or on their letters. Try 4663, a space, and then 47."

// This runs again after every key, so the state changes only inside `controls.listen`.
pub fn show(edit state: App) {
  controls.listen(edit state)
  ui.row(height: :fill, () => {
    ui.column(width: :fill, () => {
      ui.panel("Eight Key Notepad", height: :fill, padding: (1, 0), () => {
        ui.canvas((edit frame) => page.draw(edit frame, state))
      })

      if state.mode is :spelling(draft) { spelling_box(draft) } else { readings(state) }
    })

    pane.show(state)
  })

  status_line(state)
  keys(state)
  help(state)
}

fn readings(state: App) {
  slot =
    state.pad.focused_slot() else return ui.panel("Readings", padding: (1, 0), () => ui.label(" "))

  offers = if slot.is_stranded(state.known) { [slot.word] } else { state.known.offers(slot.keys) }
  var runs = List<Run>()

  // A long list starts near the word that's showing, so that the next ones are in sight too.
  first = max((offers.find(slot.word) else 0) - 3, 0)
  if first > 0 { runs.push(Run { text: "… ", style: muted_style }) }
  for offer in offers[first..] {
    style = if slot.is_pinned { pinned_style } else { Style {} }
    uses = state.known.uses(offer)
    runs.push(Run {
      text: if uses > 0 { " {offer.text()} ×{uses} " } else { " {offer.text()} " },
      style: if offer == slot.word { Style { ..style, reverse: true } } else { Style {} },
    })
  }

  if not slot.is_pinned and slot.has_no_known_word(state.known) {
    runs.push(Run { text: " a guess (* spells it)", style: guess_style })
  }

  title = "Readings of {keypad.digits(slot.keys)}" + if slot.is_pinned { ", pinned" } else { "" }
  ui.panel(title, padding: (1, 0), () => choice_row(runs, fallback: 0))
}

fn spelling_box(draft: Spelling) {
  var runs = List<Run>()
  for at, letter in draft.word.letters {
    if draft.word.apostrophes.has(at) { runs.push(Run { text: "'" }) }
    runs.push(Run {
      text: " {Char(letter)} ",
      style: Style { bold: true, reverse: at == draft.at },
    })
  }

  title = "Spelling {keypad.digits(draft.keys)}"
  ui.panel(title, padding: (1, 0), border_style: Style { color: :yellow }, () => {
    choice_row(runs, fallback: runs.size - 1)
  })
}

// Draws a row that scrolls sideways, as far as it must to show the run that's reversed, or the one
// at `fallback` if none is. The last column is left for an ellipsis.
fn choice_row(runs: [Run], fallback: Int) {
  chosen = runs.find_where(run => run.style.reverse) else fallback
  end = runs.first_items(chosen + 1).sum(run => run.text.char_count())
  ui.with_size(height: :fixed(1), (columns, _) => {
    ui.styled_text(runs, wraps: false, first_column: max(end + 1 - columns, 0))
  })
}

pub fn warn(message: Str) {
  ui.label(" {message}", style: Style { color: :yellow, bold: true })
}

fn status_line(state: App) {
  feedback = state.feedback
  if feedback.notice is some(notice) {
    warn(wording.text_of(notice))
  } else if state.selected_rival() is some(rival) {
    ui.label(" Instead of: {sentence.written(rival.meant, rival.mark).join(" ")}")
  } else if state.pad.sentences.size == 1 and state.pad.current().slots.is_empty() {
    ui.label(" {invitation}")
  } else {
    changes = feedback.flickers.map(flicker => "{flicker.was.text()} → {flicker.now.text()}")
    ui.label(" {changes.join("   ")}", style: flicker_style)
  }
}

fn keys(state: App) {
  lit = if state.mode is :spelling(draft) { draft.key() } else { state.feedback.pressed }
  ui.row(
    () => for key in Key.all {
      style = if lit == key { Style { color: :cyan, bold: true } } else { Style {} }

      ui.panel("{key.digit}", width: :fill, border_style: style, () => {
        ui.label(key.letters, style: style, align: :center)
      })
    }
  )
}

fn help(state: App) {
  if state.mode is :browsing(none) {
    hints([("Esc or Tab", "back to writing")])
    return ui.label(" ")
  }

  if state.mode is :browsing(_) {
    hints([("↑↓", "choose a rival"), ("Enter", "keep it"), ("Backspace", "let it go")])
    return hints([("Space", "take it as your sentence"), ("Tab", "back to writing")])
  }

  if state.mode is :spelling(draft) { return spelling_help(draft) }

  var first_row: List<(Str, Str)> = [
    ("Space", "next word"),
    (". ! ?", "end sentence"),
    ("←→", "go back"),
    ("Esc", "quit"),
  ]

  // This goes first, so that a narrow window doesn't cut it off.
  if state.pad.focused_slot() is some(slot) and state.known.spelled.has(slot.word) {
    first_row.insert(0, ("Delete", "forget"))
  }

  hints(first_row)
  hints([
    ("↑↓", "pin another"),
    ("Enter", "pin, unpin, reopen"),
    ("*", "spell"),
    ("-", "set aside"),
    ("Tab", "rivals"),
  ])
}

fn spelling_help(draft: Spelling) {
  ways_out: List<(Str, Str)> = [("Enter", "pin and learn the word"), ("Esc", "cancel")]
  if draft.key() is some(key) {
    hints([("{key.digit} or ↑↓", "change the letter"), ("Space ←→", "move"), ("a-z", "type it")])
    hints([("'", "apostrophe")] + ways_out)
  } else {
    hints([("Backspace or ←", "back to the last letter")])
    hints(ways_out)
  }
}

fn hints(pairs: [(Str, Str)]) {
  ui.styled_text(
    pairs.flat_map(((key, meaning)) => [
      Run { text: " {key} ", style: Style { bold: true } },
      Run { text: "{meaning}  ", style: muted_style },
    ]),
    wraps: false,
  )
}
