// Draws the side pane of rival sentences.
import extra/term_ui as ui
import extra/tui { Run, Style }
import ./app { App }
import ./page { flicker_style, muted_style }
import ./rivals { Rival }
import ./sentence

const empty_note = "Other sentences that your keys could mean will gather here."

pub fn show(state: App) {
  entries = state.pane_entries()
  selected = if state.mode is :browsing(at) { at } else { none }
  border = if state.mode is :browsing(_) { Style { color: :yellow } } else { Style {} }
  ui.panel(
    "Rivals",
    width: :percent(40),
    height: :fill,
    padding: (1, 0),
    border_style: border,
    () => {
      if entries.is_empty() { return ui.text(empty_note, style: muted_style) }
      ui.scroll_list("rivals", entries.size, takes_focus: false, at => {
        (shelf, rival) = entries[at]
        if entries.get(at - 1)?.0 != shelf {
          if at > 0 { ui.label(" ") }
          ui.label(shelf.title, style: muted_style)
        }

        entry(rival, is_kept: state.album.has_kept(rival), is_selected: selected == at)
      })

      if ui.has_changed("selection", "{selected else 0}") {
        ui.scroll_to("rivals", selected else 0)
      }
    },
  )
}

fn entry(rival: Rival, is_kept: Bool, is_selected: Bool) {
  ui.row(() => {
    ui.label(if is_kept { "★" } else { "·" }, style: Style { color: :yellow }, width: :fixed(2))
    ui.styled_text(runs_of(rival, is_selected), width: :fill)
  })
}

// The words that weren't meant stand out.
fn runs_of(rival: Rival, is_selected: Bool) -> List<Run> {
  var runs = List<Run>()
  for at, text in sentence.written(rival.words, rival.mark) {
    style = if rival.meant.get(at) == rival.words[at] { Style {} } else { flicker_style }
    if at > 0 {
      runs.push(Run { text: " ", style: Style { reverse: is_selected } })
    }

    runs.push(Run { text, style: Style { ..style, reverse: is_selected } })
  }

  runs
}
