// Draws the side pane of rival sentences.
import extra/term_ui as ui
import extra/tui { Run, Style }
import ./app { App, Shelf }
import ./page { flicker_style, muted_style }
import ./rivals { Rival }
import ./sentence

const empty_note = "Other sentences that your keys could mean will gather here."

const sign_width = 2
const scrollbar_width = 1

table heading(shelf: Shelf) -> Str {
  :current   => "This sentence"
  :collected => "Funniest so far"
  :kept      => "Kept"
}

pub fn show(state: App) {
  entries = state.pane_entries()
  border = if state.mode is :browsing(_) { Style { color: :yellow } } else { Style {} }
  ui.panel(
    "Rivals",
    width: :percent(40),
    height: :fill,
    padding: (1, 0),
    border_style: border,
    () => {
      if entries.is_empty() { return ui.text(empty_note, style: muted_style) }
      ui.with_size((columns, rows) => list(state, entries, columns, rows))
    },
  )
}

// Keeps the selected rival in view: whole if it fits, and else from its start.
fn list(state: App, entries: [(Shelf, Rival)], columns: Size, rows: Size) {
  selected = if state.mode is :browsing(at) { at } else { none }
  ui.scroll_list("rivals", entries.size, takes_focus: false, at => {
    (shelf, rival) = entries[at]
    if entries.get(at - 1)?.0 != shelf {
      // The selected rival's heading gets only the rows that the rival leaves.
      room = if selected == at { rows - height_of(rival, columns) } else { 2 }
      if at > 0 and room >= 2 { ui.label(" ") }
      if room >= 1 { ui.label(heading(shelf), style: muted_style) }
    }

    entry(rival, is_kept: state.album.has_kept(rival), is_selected: selected == at)
  })

  if ui.has_changed("view", "{selected else 0} of {entries.size} in {columns} by {rows}") {
    ui.scroll_to("rivals", selected else 0)
  }
}

fn entry(rival: Rival, is_kept: Bool, is_selected: Bool) {
  ui.row(() => {
    ui.label(
      if is_kept { "★" } else { "·" },
      style: Style { color: :yellow },
      width: :fixed(sign_width),
    )
    ui.styled_text(runs_of(rival, is_selected), width: :fill)
  })
}

// Returns how many rows an entry takes in a list that's this wide, and is long enough to scroll.
fn height_of(rival: Rival, columns: Size) -> Size {
  tui.wrap([Run { text: rival.text() }], max(columns - sign_width - scrollbar_width, 1)).size
}

// The words that weren't meant stand out.
fn runs_of(rival: Rival, is_selected: Bool) -> List<Run> {
  var runs = List<Run>()
  for at, text in sentence.written(rival.words, rival.mark) {
    style = if rival.meant.get(at) == rival.words[at] { Style {} } else { flicker_style }
    if at > 0 {
      runs.push(Run { text: " ", style: Style { reverse: is_selected } })
    }

    runs.push(Run { text, style: Style { ..style, reverse: is_selected } })
  }

  runs
}
