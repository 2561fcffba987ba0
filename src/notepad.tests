import ./helpers { keys_for, small_lexicon, word_for }

// Reads a script in which < and > are the arrows, ^ is Home, $ is End, - is Backspace and !
// reopens.
fn play(edit pad: Notepad, script: Str) {
  known = small_lexicon()
  for char in script.chars {
    pad.obey(known, match char {
      ' ' => :space
      '.' => :end(:period)
      '-' => :backspace
      '!' => :reopen
      '<' => :move(:left)
      '>' => :move(:right)
      '^' => :move(:sentence_start)
      '$' => :move(:notes_end)
      else => :press(keys_for("{char}")[0])
    })
  }
}

fn after(script: Str) -> Notepad {
  var pad = Notepad.new()
  play(edit pad, script)
  pad
}

test "sentences are typed one after another" {
  expect after(" 46  4663 .4663 364").text() == "Go home.\nGood dog"
}

test "Backspace takes back the space, and then a key at a time" {
  expect after("4663 47 -").spot == :on(1)
  expect after("4663 47 ---").text() == "Good"
  expect after("46----").text() == ""
}

test "a word can be put before or between others" {
  expect after("4663^46").text() == "Go home"
  expect after("843 47< 228").text() == "The cat is"
}

test "a key that's pressed on a pinned word starts the next word" {
  var pad = after("4663")
  pad.obey(small_lexicon(), :pin(word_for("hood")))
  play(edit pad, "47")
  expect pad.text() == "Hood is"
}

test "an ended sentence takes no keys until it's reopened" {
  var pad = after("4663.364<")
  expect pad.line == 0 and pad.spot == :on(0)
  expect play(edit pad, each("2", "-", ".")) fails :ended
  play(edit pad, "! 47.")
  expect pad.text() == "Home is.\nDog" and pad.line == 1 and pad.spot == :before(1)
}

test "the arrows visit each word, and the end of an unfinished sentence" {
  var pad = after("46 4663.364<<<<<"), visited = List<(Size, Spot)>()
  for _ in 0..5 {
    visited.push((pad.line, pad.spot))
    play(edit pad, ">")
  }

  expect visited == [(0, :on(0)), (0, :on(1)), (1, :on(0)), (1, :before(1)), (1, :before(1))]
}

test "moving by sentences stops at the first and the last" {
  var pad = after("46 4663.364."), lines = List<Size>()
  for move in [Move.previous_sentence, :next_sentence] {
    for _ in 0..3 {
      pad.obey(small_lexicon(), :move(move))
      lines.push(pad.line)
    }
  }

  expect lines == [1, 0, 0, 1, 2, 2]
}

test "the cursor is always at a word or a gap, and a refusal changes nothing" (
  commands: List<Command>,
) {
  known = small_lexicon()
  var pad = after("46 4663.843 228")
  for command in commands {
    before = pad
    pad.obey(known, command) catch _ { expect pad == before }
    expect match pad.spot {
      :on(at) => at < pad.current().slots.size
      :before(at) => at <= pad.current().slots.size
    }

    expect pad.sentences[pad.sentences.size - 1].mark is none
  }
}
