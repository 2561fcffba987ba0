// The first tests run the real main on a simulated machine, where it can be killed or run twice.
import system { FakeDisk }
import tasks
import extra/tui
import server/scenarios {
  HostProcess, becomes_true, read_file, remove_file, start_command, write_file,
}
import ./keyboard { backspace, enter, escape, tab }
import ./main as program

fn screen(running: HostProcess) -> Text {
  var pane = tui.Pane.new(80, 24, 0)
  _ = pane.push(running.terminal_output().bytes)
  pane.frame(0).text()
}

fn press(running: HostProcess, keys: Str, expected: Str) {
  running.type_text(keys)
  expect becomes_true(5s, () => screen(running).contains(expected))
}

test "what was written a moment ago survives a kill" with scenarios {
  scenarios.run(program.main, autostart: false, () => {
    first = start_command("", has_terminal: true)
    press(first, "my cat.{tab}{enter}", "★ My bat.")
    _ = tasks.sleep(2s)
    first.signal(:kill)
    second = start_command("", has_terminal: true)
    press(second, "", "★ My bat.")
    second.type_text(escape)
    expect second.wait_for_exit(5s) == 0
  })
}

test "of two copies that write at once, one is saved and the other says that it wasn't"
    with scenarios {
  scenarios.run(program.main, autostart: false, () => {
    copies = [start_command("", has_terminal: true), start_command("", has_terminal: true)]
    for running in copies { press(running, "", "Try 4663") }
    copies[0].type_text("my cat{escape}")
    copies[1].type_text("my dog{escape}")
    codes = (copies[0].wait_for_exit(5s), copies[1].wait_for_exit(5s))
    notes = read_file("notepad.json") else ""
    expect codes == if notes.contains("cat") { (0, 1) } else { (1, 0) }
    expect notes.contains("cat") != notes.contains("dog")
  })
}

test "a save that failed is never taken for someone else's"
    with Fs, Disk, FileInfo, FileControl = FakeDisk.new() {
  var file = NotesFile.open("notes")
  simulate(
    () => for version in ["one", "two", "three"] {
      file.save(version) catch io.Error(_) {}
    }
  )
  file.save("four")
  expect io.read_text("notes") == "four"
}

test "she's told if her notes were replaced after she last wrote" with scenarios {
  scenarios.run(program.main, autostart: false, () => {
    running = start_command("", has_terminal: true)
    press(running, "my cat", "My cat")
    _ = tasks.sleep(2s)
    write_file("notepad.json", "shopping list")
    running.type_text(escape)
    expect running.wait_for_exit(5s) == 1 and read_file("notepad.json") == "shopping list"
  })
}

fn start_with_warning() -> HostProcess {
  running = start_command("", has_terminal: true)
  press(running, "my", "My")
  write_file("notepad.json", "shopping list")
  press(running, " cat", "Not saved")
  running
}

test "a key doesn't hide the warning that the notes aren't saved" with scenarios {
  scenarios.run(program.main, autostart: false, () => {
    running = start_with_warning()
    press(running, " is", "My cat is")
    expect screen(running).contains("Not saved")
  })
}

test "the warning goes when the notes are saved" with scenarios {
  scenarios.run(program.main, autostart: false, () => {
    running = start_with_warning()
    remove_file("notepad.json")
    expect becomes_true(5s, () => not screen(running).contains("Not saved"))
  })
}

type Step = press(Keystroke) | wait | file_replaced | file_removed

table Keystroke | sent: Str {
  letter        | "2"
  full_stop     | "."
  spell         | "*"
  enter         | enter
  tab           | tab
  backspace     | backspace
}

test "in any mode, the warning shows just while saving fails" (steps: List<Step>) with scenarios {
  scenarios.run(program.main, autostart: false, () => {
    running = start_with_warning()
    var is_taken = true, should_warn: Bool? = true  // It's none until a save has had time.
    for step in steps.first_items(12) {
      match step {
        :press(key) => running.type_text(key.sent)
        :wait => {
          running.type_text("0")
          _ = tasks.sleep(1500ms)
          should_warn = is_taken
        }
        :file_replaced => {
          write_file("notepad.json", "shopping list")
          is_taken = true
        }
        :file_removed => {
          remove_file("notepad.json")
          is_taken = false
        }
      }

      _ = tasks.sleep(50ms)
      if should_warn != is_taken { should_warn = none }
      if should_warn is some(warns) { expect screen(running).contains("Not saved") == warns }
    }
  })
}
