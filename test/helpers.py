"""What the scripts share: making a text and notes, and running $PROGRAM on a terminal."""
import fcntl
import json
import os
import pty
import random
import select
import string
import struct
import subprocess
import termios
import time

ENTER, TAB, ESCAPE, DELETE = "\r", "\t", "\x1b", "\x1b[3~"
DOWN, LEFT, PAGE_UP, CTRL_L = "\x1b[B", "\x1b[D", "\x1b[5~", "\x0c"


def draw_word(size):
    return "".join(random.choices(string.ascii_lowercase, k=size))


def draw_vocabulary(count, shortest, longest):
    return [draw_word(random.randint(shortest, longest)) for _ in range(count)]


def write_text(vocabulary, sentence_count, ending):
    """Writes drawn sentences of ten words, and then `ending`."""
    with open("text.txt", "w") as file:
        for _ in range(sentence_count):
            file.write(" ".join(random.choices(vocabulary, k=10)) + ".\n")
        file.write(ending)


def write_notes(sentences, spelled=(), kept=()):
    with open("notepad.json", "w") as file:
        json.dump({"sentences": sentences, "spelled": spelled, "collected": [], "kept": kept}, file)


class Notepad:
    """Runs the program on that text and those notes, at 80 by 24, until its `with` block ends."""

    def __enter__(self):
        self.keyboard, terminal = pty.openpty()
        fcntl.ioctl(terminal, termios.TIOCSWINSZ, struct.pack("4H", 24, 80, 0, 0))
        self.started = time.monotonic()
        command = [os.environ["PROGRAM"], "text.txt"]
        self.program = subprocess.Popen(command, stdin=terminal, stdout=terminal)
        os.close(terminal)
        return self

    def __exit__(self, *_):
        self.program.kill()
        self.program.wait()
        os.close(self.keyboard)

    def press(self, keys):
        os.write(self.keyboard, keys.encode())

    def wait_for(self, text):
        screen = b""
        while text.encode() not in screen:
            is_ready = select.select([self.keyboard], [], [], 20)[0]
            assert is_ready, f"it didn't show {text}, but {screen}"
            screen += os.read(self.keyboard, 65536)

    def skip_output(self):
        while select.select([self.keyboard], [], [], 0.08)[0]:
            os.read(self.keyboard, 65536)

    def wait_for_exit(self):
        try:
            while os.read(self.keyboard, 65536):
                pass
        except OSError:
            pass  # On Linux, this is how a read says that the program has closed the terminal.
        return self.program.wait()
