import ./helpers { keys_for, lexicon_of, small_lexicon, text_of, word_for }
import ./keyboard { down, enter, tab }
import ./notepad { Command }
import ./window { after }

test "everything comes back but the cursor" {
  state = after("843 228.364*f{enter}{tab}{enter}").state
  restored = decode(small_lexicon(), encode(state))
  expect restored.pad.sentences == state.pad.sentences and restored.pad.spot == :before(1)
  expect restored.album == state.album and restored.album.kept.size == 1
  expect text_of(restored.known.offers(keys_for("364"))) == "fog dog"
}

test "with another text, only the unpinned words of an unfinished sentence change" {
  window = after("4663 364.4663{down.repeat(3)}364")
  expect window.line() == "[Hood] dog"
  expect decode(lexicon_of("Hoof fog."), encode(window.state)).pad.text() == "Good dog.\nHood fog"
}

test "any notes read back the same" (commands: List<Command>) {
  var state = App.new(small_lexicon())
  for command in commands {
    if command is :pin(_) { state.pin_another(1) } else { state.obey(command) }
  }

  restored = decode(small_lexicon(), encode(state))
  expect restored.pad.text() == state.pad.text() and encode(restored) == encode(state)
  expect restored.pad.current().mark is none
}

test "a file with something else in it is refused" {
  expect decode(small_lexicon(), each("", "\{}", "shopping list")) fails json.Error { .. }
  notes = `{"sentences":[],"spelled":["r2d2"],"collected":[],"kept":[]}`
  expect decode(small_lexicon(), notes) fails NotAWord { text: "r2d2" }
}

fn notes_with_rival(shelf: Str, words: Str) -> Text {
  rival = `{"words":[WORDS],"meant":["my","cat"],"wit":0}`.replace("WORDS", words)
  `{"sentences":[],"spelled":[],"collected":[],"kept":[]}`.replace(
    "\"{shelf}\":[]",
    "\"{shelf}\":[{rival}]",
  )
}

test "a rival is loaded only if it has the keys of what was meant" {
  shelf = each("collected", "kept")
  loaded = decode(small_lexicon(), notes_with_rival(shelf, `"ox","b'at"`))
  expect loaded.pane_entries().map(entry => entry.1.text()) == ["Ox b'at"]
  wrong = each(`"zebra"`, "", `"my"`, `"my","dog"`, `"my","cats"`, `"my","ca"`, `"my","cat","is"`)
  expect decode(small_lexicon(), notes_with_rival(shelf, wrong)) fails NotARival { .. }
}

test "a spelled word outlasts a visit with a text that has it" {
  var known = small_lexicon()
  known.add_spelled(word_for("gnu"))
  visited = decode(lexicon_of("A gnu."), encode(App.new(known)))
  expect decode(small_lexicon(), encode(visited)).known.knows(word_for("gnu"))
}
