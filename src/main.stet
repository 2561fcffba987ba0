// eight-key-notepad [TEXT] [--notes FILE]
//
// A notepad that's typed on eight keys. It reads its words from TEXT, saves the notes in FILE, and
// prints them when it ends.
import cli
import io
import json
import screen_io { ScreenIo }
import terminal
import extra/term_ui as ui
import ./app { App }
import ./corpus { Corpus }
import ./lexicon { Lexicon }
import ./notes_file { ChangedElsewhere, NotesFile }
import ./saved
import ./view

// A notepad typed on eight keys, where each new word can change the words before it.
data Options {
  text: cli.File?,   // a text to learn words and word pairs from, in place of the built-in one
  notes: cli.File?,  // where the notes are saved, in place of notepad.json
}

Options is cli.Cli { text as "TEXT", notes as "--notes FILE" }

// How long the program has to finish after a signal such as SIGTERM.
const time_to_stop = 5s

const save_interval = 1s

type Failure { message: LogLine }

type State {
  app: App,
  file: NotesFile,
  as_loaded: Text?,                // the notes, until she first changes them
  may_have_changed: Bool = false,  // This saves encoding the notes while nobody is typing.
  warning: Text? = none,           // why the last save failed
}

fn read_corpus(file: cli.File?) -> Corpus {
  given = file else return Corpus.of(corpus.village_text)
  text = io.read_text(given.path()) catch e { fail Failure { message: "can't read the text: {e}" } }
  found = Corpus.of(text)
  if found.word_count() == 0 {
    fail Failure { message: "the text has no words in the letters a to z" }
  }

  found
}

fn load(take known: Lexicon, path: Path) -> State {
  file = NotesFile.open(path) catch e { fail Failure { message: "can't read the notes: {e}" } }
  notes = if file.contents is some(contents) { decode(known, contents) } else { App.new(known) }
  State { as_loaded: saved.encode(notes), app: notes, file }
}

fn decode(take known: Lexicon, contents: [u8]) -> App {
  saved.decode(known, contents) catch e {
    reason: LogLine = match e {
      json.Error(problem) => "{problem}"
      saved.NotAWord(bad) => "{bad.text} isn't a word"
      saved.NotARival(bad) => "the rival {bad.text} doesn't have the keys of {bad.meant}"
    }

    fail Failure { message: "the file for the notes holds something else: {reason}" }
  }
}

// Once she has written anything, only the file can say whether it holds her notes.
fn save(edit state: State) {
  notes = saved.encode(state.app)
  if state.as_loaded != notes {
    state.as_loaded = none
    state.file.save(notes) catch e {
      fail Failure {
        message: match e {
          io.Error(problem) => "{problem}"
          ChangedElsewhere(_) => "another program has changed their file"
        },
      }
    }
  }

  state.may_have_changed = false
}

// After a failure she can go on writing, and the save is tried again.
fn autosave(edit state: State) {
  ui.intercept_keys(_ => {
    state.may_have_changed = true
    false
  })

  if state.may_have_changed and ui.every("save", save_interval) {
    state.warning = none
    save(edit state) catch e { state.warning = "Not saved: {e.message}" }
  }
}

// Takes over the terminal, runs the view until it ends, and then puts the terminal back.
fn run_on_screen(edit state: State) -> ui.Ending {
  // Nothing uses Alt or the mouse, which is left free to select text.
  options = ui.Options { uses_mouse: false, uses_alt: false }
  (ending, received) = terminal.full_screen(time_to_stop, screen => with ScreenIo = screen.io() {
    ui.run(edit state, options, (edit draft, edit provider) => with ui.View = edit provider {
      autosave(edit draft)
      view.show(edit draft.app)
      if draft.warning is some(warning) { view.warn(warning) }
    })
  }) catch e {
    fail Failure { message: "can't use the terminal: {e}" }
  }

  // If a signal stopped the program, it exits by that signal once main has returned.
  if received is some(signal) { Signals.exit_with_signal(signal) }
  ending
}

fn print_notes(notes: App) {
  for line in notes.pad.text().lines() { Console.print(line) }
  if not notes.album.kept.is_empty() { Console.print("") }
  for rival in notes.album.kept { Console.print("★ {rival.text()}") }
}

fn run(options: Options) -> ui.Ending {
  var state =
    load(Lexicon.new(read_corpus(options.text)), options.notes?.path() else "notepad.json")
  ending = run_on_screen(edit state) catch e {
    _ = save(edit state) catch _ {}  // The terminal's failure is the one to report.
    fail e
  }

  // Saving comes first, since the terminal may be gone.
  save(edit state) catch e {
    print_notes(state.app)
    fail Failure { message: "the notes are printed above, but weren't saved: {e.message}" }
  }

  print_notes(state.app)
  ending
}

fn main() -> u8 {
  options = cli.read<Options>("eight-key-notepad") catch e { return cli.report(e) }
  ending = run(options) catch e { return io.report(1, "eight-key-notepad: {e.message}") }
  match ending {
    :quit => 0
    :interrupted => 130  // as a shell reports Ctrl-C
  }
}
