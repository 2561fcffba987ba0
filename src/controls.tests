// Presses drawn keys with drawn texts, and checks the rules after each key. Comments cite them by
// their names in NOTES.md. What a key should do is worked out here on plain strings. Only the
// cursor and the mode are taken from the program.
import random { Rng }
import extra/tui { Style }
import ./helpers { check_against_model, lexicon_of, notice_of }
import ./model { Odds, digits_of }
import ./page
import ./saved
import ./word { Word }

data Typed { digits: Text, text: Text = "", is_pinned: Bool = false }
data Line { words: List<Typed> = [], mark: Text = "", is_aside: Bool = false }

// What the notes should hold. `kept` has the words of each kept rival.
data Expected { lines: List<Line>, kept: List<Text> = [], spelled: List<Text> = [], odds: Odds }

fn plain(word: Word) -> Text { word.text().lower_ascii() }

fn phrase(words: [Word]) -> Text { words.map(each => plain(each)).join(" ") }

fn lines_of(state: App) -> List<Line> {
  state.pad.sentences.map(each => Line {
    words: each.slots.map(slot => Typed {
      digits: keypad.digits(slot.keys),
      text: plain(slot.word),
      is_pinned: slot.is_pinned,
    }),
    mark: each.mark?.text else "",
    is_aside: each.is_aside,
  })
}

// Blanks the words that are free to change, which "Likeliest reading" judges.
fn settled(take lines: List<Line>) -> List<Line> {
  for edit line in lines {
    for edit each in line.words {
      if line.mark.is_empty() and not each.is_pinned { each.text = "" }
    }
  }

  lines
}

fn Expected.follow(edit self, key: tui.Key, before: App, after: App) {
  match before.mode {
    :writing if key is :delete => {
      at = before.pad.focus() else return
      forgotten = copy @lines[before.pad.line].words[at].text
      @spelled.retain(own => own != forgotten)
      @odds.forget(forgotten)
    }
    :writing => {
      write(edit @lines[before.pad.line], key, @odds, before, after)
      if not @lines[@lines.size - 1].mark.is_empty() { @lines.push(Line {}) }
    }
    :spelling(draft) => if key is :enter {
      edit spelled = @lines[before.pad.line].words[before.pad.focus() else panic("no word")]
      spelled = Typed { digits: spelled.digits, text: plain(draft.word), is_pinned: true }
      @spelled.push_unique(plain(draft.word))
      @odds.add_spelled(plain(draft.word))
    }
    :browsing(none) => {}
    :browsing(some(at)) => {
      selected = phrase(before.pane_entries()[at].1.words)
      if key is :char(' ' | '0') {
        take_rival(edit @lines[before.pad.line], selected, before, after)
      }

      if key is :enter { @kept.push_unique(selected) }
      if key is :backspace | :delete { @kept.retain(each => each != selected) }
    }
  }

  @odds.teaching = teaching_in(@lines)
}

fn teaching_in(lines: [Line]) -> List<List<Text>> {
  lines
    .filter(line => not line.mark.is_empty() and not line.is_aside)
    .map(line => line.words.map(each => copy each.text))
}

fn write(edit line: Line, key: tui.Key, odds: Odds, before: App, after: App) {
  if key is :char('-') {
    line.is_aside = not line.is_aside and not line.words.is_empty()
    expect after.pad.line == before.pad.line and after.pad.spot == before.pad.spot
    return
  }

  if not line.mark.is_empty() {
    if key is :enter { line.mark = "" }
    return
  }

  (at, is_on_word) = match before.pad.spot {
    :on(here) => (Int(here), true)
    :before(here) => (here - 1, false)
  }

  focus = max(at, 0)  // Before the first word, a pin is for that word.
  is_open = is_on_word and not line.words[at].is_pinned
  match key {
    :char(digit) if digit is '2'..='9' => if is_open {
      line.words[at].digits.push_char(digit)
    } else {
      line.words.insert(at + 1, Typed { digits: "{digit}" })
    }
    :char(mark) if mark is '.' | '!' | '?' and not line.words.is_empty() => line.mark = "{mark}"
    :backspace if is_open => {
      _ = line.words[at].digits.pop()
      if line.words[at].digits.is_empty() { _ = line.words.remove(at) }
      if line.words.is_empty() { line.is_aside = false }
    }
    :enter if not line.words.is_empty() => {
      line.words[focus].is_pinned = not line.words[focus].is_pinned
    }
    :up | :down if not line.words.is_empty() => {
      edit chosen = line.words[focus]
      if chosen.is_pinned and odds.words_for(chosen.digits).is_empty() { return }
      chosen.is_pinned = true
      chosen.text = plain(after.pad.current().slots[focus].word)
    }
    else => {}
  }
}

// Returns a part of the notice that says why this rival can't be taken, or "" if it can.
fn why_not_taken(line: Line, wanted: [Text]) -> Str {
  keys = line.words.map(each => copy each.digits)
  if keys.is_empty() or keys != wanted.map(each => digits_of(each)) { return "other keys" }
  for at, each in line.words {
    if each.text == wanted[at] { continue }
    if not line.mark.is_empty() { return "has ended" }
    if each.is_pinned { return "pinned word" }
  }

  ""
}

// "Taking a rival". A word that doesn't change gains a pin only if unpinning it spoils the reading.
fn take_rival(edit line: Line, rival: Str, before: App, after: App) {
  expect after.pad.line == before.pad.line and after.pad.spot == before.pad.spot
  wanted = rival.words().map(each => copy each)
  reason = why_not_taken(line, wanted)
  if not reason.is_empty() {
    expect after.pad == before.pad and after.mode == before.mode
    expect notice_of(after).contains(reason)
    return
  }

  expect after.mode is :writing and after.feedback.notice is none
  expect phrase(after.pad.current().words()) == rival
  if not line.mark.is_empty() { return }
  for at, text in wanted {
    var freer = copy after.pad.current()
    freer.revise(after.known, at, :unpin)
    edit each = line.words[at]
    each.is_pinned = each.is_pinned or each.text != text or phrase(freer.words()) != rival
    each.text = text
  }
}

// Saves the notes, and loads them with a new text.
fn Expected.reload(edit self, edit state: App, edit rng: Rng) {
  pieces = model.draw_pieces(edit rng)
  state = saved.decode(lexicon_of(model.prose_of(pieces)), saved.encode(state))
  @odds = Odds.of(pieces)
  for own in @spelled { @odds.add_spelled(own) }
  @odds.teaching = teaching_in(@lines)
  @lines.retain(line => not line.words.is_empty())
  if @lines.last()?.mark != "" { @lines.push(Line {}) }
}

fn Expected.check(edit self, state: App) {
  // "Pins" and "Ended sentences", and that each word has the keys that were pressed for it.
  lines = lines_of(state)
  expect settled(lines) == settled(@lines)
  @lines = lines

  // "Matching keys" and "Likeliest reading".
  for line in @lines {
    expect line.words.all(each => digits_of(each.text) == each.digits)
    if line.mark.is_empty() {
      expect @odds.is_likeliest(line.words.map(each => (copy each.text, each.is_pinned)))
    }
  }

  // "Guesses", in every unfinished sentence.
  for line in @lines.filter(line => line.mark.is_empty()) {
    for each in line.words {
      expect each.is_pinned or @odds.knows(each.text) or each.text == @odds.guess(each.digits)
    }
  }

  // "Matching keys" and "Pins", in the rivals.
  current = @lines[state.pad.line].words
  for (shelf, rival) in state.pane_entries() {
    expect rival.words.map(each => digits_of(plain(each)))
      == rival.meant.map(each => digits_of(plain(each)))
    if shelf is :current {
      expect rival.meant.map(each => plain(each)) == current.map(each => copy each.text)
      for at, each in current {
        expect not each.is_pinned or plain(rival.words[at]) == each.text
      }
    }
  }

  // "Kept rivals".
  expect state.album.kept.map(rival => phrase(rival.words)) == @kept

  // "Known words".
  expect state.known.spelled.keys().map(own => plain(own)) == @spelled
  for own in state.known.spelled { expect state.known.offers(own.keys()).has(own) }

  // "Odds" and "Known words", for the cursor's sentence. The model has no memory of past keys.
  var previous = "."
  for next in current {
    check_against_model(state.known, @odds, next.text, after_each: [previous])
    previous = next.text
  }
}

// Only ending a sentence collects a rival, the one that was at the top of the pane, and the others
// keep their order.
fn check_collected(before: App, after: App) {
  mark = after.pad.sentences[before.pad.line].mark
  has_ended = before.pad.current().mark is none and mark is not none
  if not has_ended or before.rivals.is_empty() {
    expect after.album.collected == before.album.collected
    return
  }

  top = before.rivals[0]
  earlier = before.album.collected.map(rival => phrase(rival.words))
  now = after.album.collected.map(rival => phrase(rival.words))
  expect earlier.strip_prefix(now.filter(each => earlier.has(each))) is some([] | [_])
  expect if after.album.collected.first_where(rival => rival.words == top.words) is some(found) {
    found.mark == mark and (found.wit == top.wit or earlier.has(phrase(top.words)))
  } else {
    now.size == 10 and after.album.collected.all(rival => rival.wit > top.wit)
  }
}

// The colors of the page's words, if these lines are what the words were before the key.
fn Expected.styles(self, state: App) -> List<Style> {
  var styles = List<Style>()
  for row, line in lines_of(state) {
    if not line.mark.is_empty() { continue }
    for at, now in line.words {
      was = @lines[row].words[at].text
      is_current = row == state.pad.line
      style = if now.is_pinned {
        Style { color: :yellow, underline: true }
      } else if is_current and was != now.text and digits_of(was) == now.digits {
        Style { color: :magenta, bold: true }
      } else if @odds.knows(now.text) {
        Style { color: :cyan }
      } else {
        Style { color: :red, italic: true }
      }

      styles.push(Style { ..style, reverse: is_current and state.pad.spot == :on(at) })
    }
  }

  styles
}

fn colors_drawn(state: App) -> List<Style> {
  var frame = tui.Frame.new((100, 6 * state.pad.sentences.size))
  page.draw(edit frame, state)
  frame.runs().flat_map(row => row.map(run => run.style)).filter(style => style.color != :usual)
}

// Some keys come in runs, so that whole words, spellings and visits to the pane are common.
fn draw_keys(edit rng: Rng, state: App) -> List<tui.Key> {
  // The model tries every reading, so a long sentence is soon ended.
  if state.mode is :writing and state.pad.current().slots.size >= 5 and rng.below(2) == 0 {
    return [:char('.')]
  }

  // A word that she spelled is often forgotten, whether or not it's pinned.
  if state.pad.focused_slot() is some(slot)
      and state.known.spelled.has(slot.word)
      and rng.below(4) == 0 {
    return [:delete]
  }

  // In the pane she often takes a rival, or keeps one to try later.
  if state.mode is :browsing(_) and rng.below(2) == 0 {
    tries: List<List<tui.Key>> = [
      [:char('0')],
      [:down, :down, :down, :char(' ')],
      [:enter, :char(' ')],
    ]
    return tries[rng.below(tries.size)]
  }

  runs = ["4663 ", "4663", "46 ", "9355 ", "2 ", "2", "6", " ", ".", "?", "-", "*", "*44", "* '"]
  singles: List<tui.Key> = [
    :enter,
    :enter,
    :enter,
    :tab,
    :backspace,
    :backspace,
    :delete,
    :escape,
    :up,
    :down,
    :left,
    :left,
    :right,
    :home,
    :end,
    :page_up,
    :page_down,
  ]
  choice = rng.below(runs.size + singles.size)
  if choice < runs.size {
    runs[choice].char_list().map(char => tui.Key.char(char))
  } else {
    [singles[choice - runs.size]]
  }
}

test "whatever is pressed, saved or loaded, the rules hold and the colors are right" (seed: u64) {
  var rng = random.new(seed), state = App.new(lexicon_of(""))
  var expected = Expected { lines: [], odds: Odds.of([]) }
  expected.reload(edit state, edit rng)
  var session = ui.Session.new((80, 24))
  for _ in 0..80 {
    if rng.below(30) == 0 {
      expected.reload(edit state, edit rng)
      expected.check(state)
    }

    for key in draw_keys(edit rng, state) {
      if key is :escape and state.mode is :writing { continue }  // That would quit.
      before = state
      session.send_event(:key(key, :plain))
      _ = session.render((edit provider) => with ui.View = edit provider { listen(edit state) })
      expected.follow(key, before, state)
      check_collected(before, state)

      // A key that means nothing here leaves the last one's flickers showing.
      if key is :char('\'') {
        expect colors_drawn(state) == colors_drawn(before)
      } else {
        expect colors_drawn(state) == expected.styles(state)
      }

      expected.check(state)
    }
  }
}

// Returns a word for these keys, with apostrophes between some of its letters.
fn draw_word(edit rng: Rng, keys: [keypad.Key]) -> Text {
  var text = ""
  for at, key in keys {
    if at > 0 and rng.below(3) == 0 { text.add("'") }
    text.add("{Char(key.letters[rng.below(key.letters.size)])}")
  }

  text
}

test "whatever was showing, the word that she types out is pinned and learned" (seed: u64) {
  var rng = random.new(seed)
  keys = List.filled_by(1 + rng.below(6), _ => keypad.Key.all[rng.below(8)])
  (showing, meant) = (draw_word(edit rng, keys), draw_word(edit rng, keys))
  var state = App.new(lexicon_of(showing))
  for char in "{keypad.digits(keys)}*{meant}".chars { respond(edit state, :char(char)) }
  respond(edit state, :enter)
  expect lines_of(state)[0].words
    == [Typed { digits: digits_of(meant), text: meant, is_pinned: true }]
  expect state.known.spelled.keys().map(each => plain(each)) == [meant]
}

test "whatever slips she corrects or adds, the word that she meant is learned" (seed: u64) {
  var rng = random.new(seed), state = App.new(lexicon_of(""))
  keys = List.filled_by(1 + rng.below(6), _ => keypad.Key.all[rng.below(8)])
  meant = draw_word(edit rng, keys)
  for char in "{keypad.digits(keys)}*".chars { respond(edit state, :char(char)) }
  for char in meant.chars {
    if keypad.pressed_by(char) is some(key) {
      for _ in 0..rng.below(3) {
        respond(edit state, :char(Char(key.letters[rng.below(key.letters.size)])))
        respond(edit state, if rng.below(2) == 0 { :backspace } else { :left })
      }
    }

    respond(edit state, :char(char))
  }

  extras = [tui.Key.up, :down] + "'23456789adgjmptW".char_list().map(char => tui.Key.char(char))
  for extra in extras {
    for _ in 0..rng.below(3) {
      respond(edit state, if rng.below(2) == 0 { :right } else { :char(' ') })
    }

    respond(edit state, extra)
    expect notice_of(state) == "You're past the end of the word."
  }

  respond(edit state, :enter)
  expect state.known.spelled.keys().map(each => plain(each)) == [meant]
}

test "with any text, an arrow moves a pin to a known word, or says that there's none" (seed: u64) {
  var rng = random.new(seed)
  pieces = model.draw_pieces(edit rng)
  digits = each("4663", "46", "2", "999")
  pinned = draw_word(edit rng, helpers.keys_for(digits))
  var state = App.new(lexicon_of(model.prose_of(pieces)))
  for char in digits.chars { respond(edit state, :char(char)) }
  state.obey(:pin(helpers.word_for(pinned)))
  respond(edit state, each(:up, :down))

  known = Odds.of(pieces).words_for(digits)
  now = lines_of(state)[0].words[0]
  expect now.is_pinned and if known.is_empty() { now.text == pinned } else { known.has(now.text) }
  expect notice_of(state).contains("no other reading") == known.is_empty()
}
