// These tests run the real main on a fake terminal. Time is simulated, so waiting takes no time.
import sockets { FakeSignals }
import system { FakeDisk, FakeEnv, FakeLog, FakeStdin, FakeStdout }
import unix { FakeTerminal }
import ./helpers
import ./keyboard { backspace, ctrl_c, delete, down, enter, escape, page_up, tab }

with Env = FakeEnv.new(),
  Fs, Disk = FakeDisk.new(),
  Log = FakeLog.new(),
  Signals = FakeSignals.new(),
  Stdin = FakeStdin { input: [], stays_open: true },
  Stdout, Console = FakeStdout.new(),
  Terminal = FakeTerminal.new()

// What it prints comes after this, which leaves the full screen.
const screen_closed = "\x1b[?1049l"

// Runs the program, types these keys and quits.
fn run_typing(typed: Str) -> u8 {
  run_as_written()  // If the Esc were lost, the program would rightly keep running.
  Stdin.after(1s, typed)
  Stdin.after(2s, escape)
  main()
}

test "Esc quits, the terminal is put back, and the notes are printed" {
  expect run_typing("4663 47.4663 364") == 0 and Terminal.mode is :normal
  expect Stdout.out.ends_with("Home is.\nGood dog\n")
}

test "it learns from the text that it's given" {
  Env.arguments = ["farm.txt"]
  Fs.files["farm.txt"] = copy "Hoof fog.".bytes
  expect run_typing("4663 364") == 0 and Stdout.out.ends_with("Hoof fog\n")
}

test "it says so if the text is missing or has no words" {
  Env.arguments = ["farm.txt"]
  expect run_typing("") == 1 and Log.lines.any(line => line.contains("can't read the text"))
  Fs.files["farm.txt"] = copy "1 2 3".bytes
  expect run_typing("") == 1 and Log.lines.any(line => line.contains("has no words"))
}

test "a text that isn't UTF-8 is refused" {
  Env.arguments = ["farm.txt"]
  Fs.files["farm.txt"] = [0x63, 0x61, 0x66, 0xE9]
  expect run_typing("") == 1 and Log.lines.any(line => line.contains("isn't UTF-8"))
  expect Fs.files.keys() == ["farm.txt"]
}

test "an unknown option is refused" {
  Env.arguments = ["--nope"]
  expect run_typing("") == 2 and Log.lines.any(line => line.contains("unknown option"))
}

test "Ctrl-C isn't a success" {
  run_as_written()
  Stdin.after(1s, ctrl_c)
  expect main() == 130
}

test "the terminal is put back after SIGTERM" {
  run_as_written()  // If the signal were lost, the program would rightly keep running.
  Signals.after(1s, :term)
  _ = main()
  expect Terminal.mode is :normal and Signals.exit_signal == :term
}

test "it says so if there's no terminal" {
  Terminal.attached = false
  expect main() == 1 and Log.lines.any(line => line.contains("can't use the terminal"))
}

test "the rivals that she kept are printed after the notes" {
  expect run_typing("my cat.{tab}{enter}{tab}") == 0
    and Stdout.out.ends_with("My cat.\n\n★ My bat.\n")
}

test "the oldest kept rival is printed first" {
  expect run_typing("my cat{tab}{enter}{tab}.4663{tab}{enter}{tab}") == 0
  expect Stdout.out.ends_with("{screen_closed}My cat.\nGood\n\n★ My bat\n★ Gone\n")
}

test "the notes and the kept rivals are there the next time" {
  Env.arguments = ["--notes", "diary.json"]
  expect run_typing("my cat.{tab}{enter}{tab}4663") == 0
  expect run_typing("47") == 0 and Stdout.out.ends_with("My cat.\nHome is\n\n★ My bat.\n")
  expect Fs.files.keys() == ["diary.json"]
}

test "forgetting a word is saved, even if she does nothing else" {
  expect run_typing("932727*zebrar{enter}") == 0
  expect run_typing(delete) == 0
  expect run_typing(".932727") == 0 and Stdout.out.ends_with("Zebrar.\nYearas\n")
}

test "setting aside is saved, even if she does nothing else, and isn't printed" {
  expect run_typing("69 228{down}.") == 0
  expect run_typing("{page_up}-") == 0
  expect run_typing("69 228") == 0 and Stdout.out.ends_with("{screen_closed}My bat.\nMy cat\n")
}

test "taking a rival is saved, even if she does nothing else" {
  expect run_typing("4663") == 0
  expect run_typing("{tab} ") == 0
  expect run_typing("47") == 0 and Stdout.out.ends_with("Gone is\n")
}

test "a file from before sentences could be set aside teaches, and loading leaves it alone" {
  notes = `{"sentences":[{"words":[{"text":"my","is_pinned":false},{"text":"bat","is_pinned":true}],"mark":"period"},{"words":[{"text":"my","is_pinned":false},{"text":"cat","is_pinned":false}],"mark":null}],"spelled":[],"collected":[],"kept":[]}`
  Fs.files["notepad.json"] = copy notes.bytes
  expect run_typing("") == 0 and Stdout.out.ends_with("My bat.\nMy bat\n")
  expect Fs.files["notepad.json"] == notes
}

test "nothing is saved if nothing was written" {
  expect run_typing("") == 0 and Fs.files.is_empty()
}

test "a file that isn't notes is left alone" {
  Fs.files["notepad.json"] = copy "shopping list".bytes
  expect run_typing("228") == 1 and Fs.files["notepad.json"] == "shopping list"
}

test "notes with a rival that has other keys are refused, and left alone" {
  notes = `{"sentences":[],"spelled":[],"collected":[{"words":["zebra"],"meant":["my","cat"],"wit":0}],"kept":[]}`
  Fs.files["notepad.json"] = copy notes.bytes
  expect run_typing("228") == 1 and Fs.files["notepad.json"] == notes
  expect Log.lines.any(line => line.contains(`the rival zebra doesn't have the keys of "my cat"`))
}

test "notes that can't be saved are still printed" {
  run_as_written()
  Fs.free_bytes = 0
  Stdin.after(1s, "my cat")
  Stdin.after(4s, escape)
  expect main() == 1 and Stdout.out.contains("Not saved") and Stdout.out.ends_with("My cat\n")
}

test "a rival that's let go and kept again is saved, though a save failed in between" {
  expect run_typing("my cat.{tab}{enter}{tab}") == 0
  Fs.failing_changes = [each(0..6)]
  Stdin.after(1s, "{tab}{backspace}")
  Stdin.after(2500ms, "{enter}{tab}")
  Stdin.after(5s, escape)
  expect main() == 0 and Fs.files["notepad.json"].contains(`"kept":[{"words":["my","bat"]`)
}

// What happens before a save. She can erase what she types, and so have the same notes again.
type Happening = nothing | press | erase | file_removed | file_replaced
type ChangesBeforeFault = Int where 0 <= it <= 8

test "once she has written, a save succeeds only with her notes in the file" (
  saves: List<(Happening, ChangesBeforeFault?)>,
) {
  var state = load(helpers.small_lexicon(), "notes"), has_written = false, is_taken = false
  for (happening, fault) in saves.first_items(30) {
    Fs.failing_changes = []
    match happening {
      :nothing => {}
      :press => state.app.obey(:press(:two))
      :erase => state.app.obey(:backspace)
      :file_removed => io.remove("notes")
      :file_replaced => io.save("notes", "shopping list")
    }

    has_written = has_written or happening is :press
    is_taken = happening is :file_replaced or (is_taken and happening is not :file_removed)
    if fault is some(changes) { Fs.failing_changes = [changes] }
    var is_saved = true
    save(edit state) catch _ { is_saved = false }

    if fault is none { expect is_saved == not (is_taken and has_written) }
    if is_taken { expect io.read_text("notes") == "shopping list" }
    if is_saved and has_written { expect io.read_text("notes") == saved.encode(state.app) }
    if not has_written { expect io.exists("notes") == is_taken }
  }
}
