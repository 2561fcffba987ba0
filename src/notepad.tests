import extra/tui
import ./controls
import ./helpers { small_lexicon, word_for }
import ./keyboard { backspace, home, left, right }

// Gives the notepad each key's command with no app around it, so a refusal fails and nothing is
// learned.
fn Notepad.obey_keys(edit self, typed: Str) {
  known = small_lexicon()
  var parser = tui.InputParser.new(typed.size)
  parser.push(typed)
  while parser.next() is some(event) {
    :key(key, :plain) = event else panic("it isn't a plain key")
    @obey(known, controls.command_for(key) else panic("the key has no command"))
  }
}

fn pad_after(typed: Str) -> Notepad {
  var pad = Notepad.new()
  pad.obey_keys(typed)
  pad
}

test "sentences are typed one after another" {
  expect pad_after(" 46  4663 .4663 364").text() == "Go home.\nGood dog"
}

test "Backspace takes back the space, and then a key at a time" {
  expect pad_after("4663 47 {backspace}").spot == :on(1)
  expect pad_after("4663 47 " + backspace.repeat(3)).text() == "Good"
  expect pad_after("46" + backspace.repeat(4)).text() == ""
}

test "a word can be put before or between others" {
  expect pad_after("4663{home}46").text() == "Go home"
  expect pad_after("843 47{left} 228").text() == "The cat is"
}

test "a key that's pressed on a pinned word starts the next word" {
  var pad = pad_after("4663")
  pad.obey(small_lexicon(), :pin(word_for("hood")))
  pad.obey_keys("47")
  expect pad.text() == "Hood is"
}

test "an ended sentence takes no keys until it's reopened" {
  var pad = pad_after("4663.364{left}")
  expect pad.line == 0 and pad.spot == :on(0)
  expect pad.obey_keys(each("2", backspace, ".")) fails :ended
  pad.obey(small_lexicon(), :reopen)
  pad.obey_keys(" 47.")
  expect pad.text() == "Home is.\nDog" and pad.line == 1 and pad.spot == :before(1)
}

test "the arrows visit each word, and the end of an unfinished sentence" {
  var pad = pad_after("46 4663.364" + left.repeat(5)), visited = List<(Size, Spot)>()
  for _ in 0..5 {
    visited.push((pad.line, pad.spot))
    pad.obey_keys(right)
  }

  expect visited == [(0, :on(0)), (0, :on(1)), (1, :on(0)), (1, :before(1)), (1, :before(1))]
}

test "moving by sentences stops at the first and the last" {
  var pad = pad_after("46 4663.364."), lines = List<Size>()
  for move in [Move.previous_sentence, :next_sentence] {
    for _ in 0..3 {
      pad.obey(small_lexicon(), :move(move))
      lines.push(pad.line)
    }
  }

  expect lines == [1, 0, 0, 1, 2, 2]
}

test "the cursor is always at a word or a gap, and a refusal changes nothing" (
  commands: List<Command>,
) {
  known = small_lexicon()
  var pad = pad_after("46 4663.843 228")
  for command in commands {
    before = pad
    pad.obey(known, command) catch _ { expect pad == before }
    expect match pad.spot {
      :on(at) => at < pad.current().slots.size
      :before(at) => at <= pad.current().slots.size
    }

    expect pad.sentences[pad.sentences.size - 1].mark is none
  }
}
