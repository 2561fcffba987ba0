// eight-key-notepad [TEXT]
//
// A notepad that's typed on eight keys. It learns its words from TEXT, and prints the notes when it
// ends.
import cli
import io
import screen_io { ScreenIo }
import terminal
import extra/term_ui as ui
import ./app { App }
import ./corpus { Corpus }
import ./lexicon { Lexicon }
import ./view

// A notepad typed on eight keys, where each new word can change the words before it.
data Options {
  text: cli.File?,  // a text to learn words and word pairs from, in place of the built-in one
}

Options is cli.Cli { text as "TEXT" }

// How long the program has to finish after a signal such as SIGTERM.
const time_to_stop = 5s

type Failure { message: LogLine }

fn learn(file: cli.File?) -> Corpus {
  given = file else return Corpus.learn(corpus.village_text)
  text = io.read_text(given.path()) catch e { fail Failure { message: "can't read the text: {e}" } }
  learned = Corpus.learn(text)
  if learned.word_count == 0 {
    fail Failure { message: "the text has no words in the letters a to z" }
  }

  learned
}

// Takes over the terminal, runs the view until it ends, and then puts the terminal back.
fn run_on_screen(edit state: App) -> ui.Ending {
  // Nothing uses Alt or the mouse, which is left free to select text.
  options = ui.Options { uses_mouse: false, uses_alt: false }
  (ending, received) = terminal.full_screen(time_to_stop, screen => with ScreenIo = screen.io() {
    ui.run(edit state, options, (edit draft, edit provider) => with ui.View = edit provider {
      view.show(edit draft)
    })
  }) catch e {
    fail Failure { message: "can't use the terminal: {e}" }
  }

  // If a signal stopped the program, it exits by that signal once main has returned.
  if received is some(signal) { Signals.exit_with_signal(signal) }
  ending
}

fn run(options: Options) -> ui.Ending {
  var state = App.new(Lexicon.new(learn(options.text)))
  ending = run_on_screen(edit state)
  for line in state.pad.text().lines() { Console.print(line) }
  if not state.album.kept.is_empty() { Console.print("") }
  for rival in state.album.kept { Console.print("★ {rival.text()}") }
  ending
}

fn main() -> u8 {
  options = cli.read<Options>("eight-key-notepad") catch e { return cli.report(e) }
  ending = run(options) catch e { return io.report(1, "eight-key-notepad: {e.message}") }
  match ending {
    :quit => 0
    :interrupted => 130  // as a shell reports Ctrl-C
  }
}
