import ./helpers { keys_for, lexicon_of, small_lexicon, word_for }

fn type_words(edit app: App, typed: Str) {
  for char in typed.chars {
    app.obey(if char == ' ' { :space } else { :press(keys_for("{char}")[0]) })
  }
}

fn app_after(typed: Str) -> App {
  var app = App.new(small_lexicon())
  type_words(edit app, typed)
  app
}

test "a word that changes its reading flickers until the next key" {
  var app = app_after("4663 47")
  expect app.feedback.flickers == [Flicker { at: 0, was: word_for("good"), now: word_for("home") }]
  app.obey(:space)
  expect app.feedback.flickers.is_empty()
}

test "a word flickers when the one before it is erased" {
  var app = app_after("46 4663")
  for command in [Command.move(:left), :backspace] { app.obey(command) }
  expect app.pad.text() == "I home"
  app.obey(:backspace)
  expect app.feedback.flickers == [Flicker { at: 0, was: word_for("home"), now: word_for("good") }]
}

test "a word that comes or goes isn't taken for a neighbor with the same keys" {
  var app = App.new(lexicon_of("A b. A b."))
  type_words(edit app, "2 2")
  expect app.pad.text() == "A b" and app.feedback.flickers.is_empty()
  for command in [Command.move(:left), :backspace] { app.obey(command) }
  expect app.feedback.flickers == [Flicker { at: 0, was: word_for("b"), now: word_for("a") }]
}

test "spelling a word makes its twin flicker, and the rivals follow" {
  var app = app_after("4663 468 468")
  app.start_spelling()
  for letter in [keypad.Letter('g'), 'n', 'u'] { app.spell((edit draft) => draft.choose(letter)) }
  app.finish_spelling()
  expect app.feedback.flickers == [Flicker { at: 1, was: word_for("hot"), now: word_for("gnu") }]
  expect app.rivals.size == 3 and app.rivals.all(rival => rival.text().ends_with(" gnu gnu"))
}

test "stepping through the readings pins each in turn, and goes round" {
  var app = app_after("4663 "), seen = List<Text>()
  for step in [1, 1, 1, -1] {
    app.pin_another(step)
    seen.push(app.pad.text())
  }

  expect seen == ["Gone", "Hood", "Home", "Hood"]
  type_words(edit app, "364")
  expect app.pad.text() == "Hood dog"
}

test "one key pins, unpins and reopens" {
  var app = app_after("4663")
  app.pin_unpin_or_reopen()
  type_words(edit app, " 47")
  expect app.pad.text() == "Good is"
  for command in [Command.end(:period), :move(:left), :move(:left)] { app.obey(command) }
  app.pin_unpin_or_reopen()
  expect app.pad.text() == "Good is"
  app.pin_unpin_or_reopen()
  expect app.pad.text() == "Home is"
}

test "a refusal says what to do" {
  var app = app_after("")
  app.pin_unpin_or_reopen()
  expect helpers.notice_of(app) == "Type a word first."
}

test "a sentence teaches while it's ended, and what that changes flickers" {
  var app = app_after("4663")
  app.pin_another(1)
  app.obey(:end(:period))
  type_words(edit app, "4663")
  expect app.pad.text() == "Gone.\nGone"
  for command in [Command.move(:previous_sentence), :reopen] { app.obey(command) }
  expect app.pad.text() == "Gone\nGood"
  app.obey(:end(:period))
  expect app.feedback.flickers == [Flicker { at: 0, was: word_for("good"), now: word_for("gone") }]
  expect app.rivals.map(rival => rival.text()).sorted() == ["Good", "Home", "Hood"]
}

test "a sentence is reopened without its own lesson" {
  var app = app_after("4663")
  app.obey(:end(:period))
  app = App.restore(lexicon_of("Home. Home. Good."), app.pad, app.album)
  for command in [Command.move(:previous_sentence), :reopen] { app.obey(command) }
  expect app.pad.text() == "Home"
}
