// How the pane is drawn. What it lists is in src/features/browsing.tests.
import random { Rng }
import ./album { Album }
import ./corpus { village_text }
import ./helpers { lexicon_of, word_for }
import ./keyboard { backspace, down, enter, tab, up }
import ./notepad { Notepad }
import ./window { Window, after, magenta }

test "a rival's swapped word stands out, and Enter keeps the rival that's reversed" {
  expect after("843 228 ").drawn_in(magenta) == ["bat"]
  var window = after("4663 {tab}" + down.repeat(each(0..3)))
  [selected] = window.drawn_in(Style { ..magenta, reverse: true }) else panic("one is selected")
  window.press(enter)
  expect window.screen().contains("★ {selected} ")
}

test "the pane scrolls to the selection" {
  many = List.filled_by(20, size => "364 ".repeat(size) + "228{tab}{enter}{tab}.").join("")
  expect not after(many + tab).screen().contains("★ Bat ")
  expect after(many + tab + down.repeat(99)).screen().contains("★ Bat ")
}

test "the selected rival is still in view when the window shrinks" {
  var window = after("", village_text)
  for typed in [
    "my cat is on the bed",
    "we went to the pub for a pint",
    "i want a good book and a warm bed",
  ] {
    window.press("{typed}{tab}{enter}{tab}.")
  }

  window.press(tab + down.repeat(5))
  window.resize((80, 16))
  expect ui.highlighted_text(window.frame) == "My bat is on the bee"
  expect window.state.mode == :browsing(5) and window.pane()[5..] == ["kept: My bat is on the bee"]
}

test "the selected rival's heading shows if there's room for both" {
  (rows, has_heading) = each((9, false), (10, true))
  screen = after("843 228{tab}{enter}{down}", size: (80, rows)).screen()
  expect screen.contains("★ The bat") and screen.contains("Kept") == has_heading
}

fn draw_rivals(edit rng: Rng) -> List<Rival> {
  choices = ["a", "cat", "home", "church", "wonderful"].map(text => word_for(text))
  List.filled_by(1 + rng.below(6), _ => {
    words = List.filled_by(1 + rng.below(25), _ => copy choices[rng.below(choices.size)])
    Rival.restore(words, words, none, 0) else panic("words have their own keys")
  })
}

// The rival shows whole, or else its start fills every row of the pane. Nothing else is reversed.
fn check_in_view(rival: Rival, frame: tui.Frame) {
  screen = frame.text()
  pane_rows = screen.lines()[1..].find_where(row => not row.ends_with("│")) else 0
  highlighted = ui.highlighted_text(frame)
  (shown, whole) = (highlighted.words().list().join(""), rival.text().replace(" ", ""))
  expect whole.starts_with(shown) and (shown == whole or highlighted.lines().size == pane_rows)
}

test "after any resize or key in the pane, the selected rival is in view" (seed: u64) {
  var rng = random.new(seed)
  book = Album.restore(draw_rivals(edit rng), draw_rivals(edit rng))
  var window = Window.new(App.restore(lexicon_of(""), Notepad.new(), book))
  window.press(tab)
  keys = [down, down, down, up, enter, backspace]
  for _ in 0..30 {
    if rng.below(2) == 0 {
      window.press(keys[rng.below(keys.size)])
    } else if rng.below(8) == 0 {
      window.resize((rng.below(6), rng.below(4)))
    } else {
      window.resize((rng.below(100), rng.below(30)))
    }

    // A smaller window has no room for a letter in the pane.
    frame = window.frame
    if frame.columns >= 20 and frame.rows >= 3 and window.state.selected_rival() is some(rival) {
      check_in_view(rival, frame)
    }
  }
}
