#!/usr/bin/env python3
"""Times the built program, $PROGRAM, with 10,000 ended sentences of ten words."""
import fcntl
import json
import os
import pty
import random
import select
import string
import struct
import subprocess
import termios
import time

# The text is as long as a novel. Nearly every pair in her sentences is new, which is the worst case.
random.seed(8)
vocabulary = [
    "".join(random.choices(string.ascii_lowercase, k=random.randint(5, 9))) for _ in range(10_000)
]
with open("text.txt", "w") as file:
    for _ in range(15_000):
        file.write(" ".join(random.choices(vocabulary, k=10)) + ".\n")
    file.write("Good. Good. Home. ")

    # A guess can follow all of this word, which mustn't hold up the start.
    file.write("".join(random.choices(string.ascii_lowercase, k=200_000)))


def ended(words, is_pinned=False):
    return {"words": [{"text": word, "is_pinned": is_pinned} for word in words], "mark": "period"}


# Each has "zzz", which she hasn't spelled yet. Only the last has "home", and it's pinned so
# that reopening leaves it as it is.
sentences = [ended(random.choices(vocabulary, k=9) + ["zzz"]) for _ in range(9_999)]
sentences.append(ended(["home"] + random.choices(vocabulary, k=8) + ["zzz"], is_pinned=True))

# Keys, and what the screen draws after them. Ctrl-L is sent with each, to draw all of it.
page_up, delete, redraw = "\x1b[5~", "\x1b[3~", "\x0c"
steps = [
    *zip("466", ["Readings of 4", "Readings of 46", "Readings of 466"]),
    ("3", "home ×1"),
    (page_up, "Readings of 999"),
    ("-", "is set aside"),
    ("-", "brought back"),
    ("\r", "4663"),
    (".", "home ×1"),
    (" ", "home ×1"),
    ("9", "Readings of 9"),
    *zip("99*", ["Readings of 99", "Readings of 999", "Spelling 999"]),
    *zip("zzz", ["Spelling 999"] * 3),
    ("\r", "zzz ×10000"),
    (delete, "Forgot"),
    ("\t", "choose a rival"),
    (" ", "next word"),
]


def wait_for(keyboard, text):
    screen = b""
    while text.encode() not in screen:
        assert select.select([keyboard], [], [], 20)[0], f"it didn't show {text}, but {screen}"
        screen += os.read(keyboard, 65536)


def skip_output(keyboard):
    while select.select([keyboard], [], [], 0.08)[0]:
        os.read(keyboard, 65536)


def run():
    """Returns the seconds to start, and then for each key."""
    with open("notepad.json", "w") as file:
        json.dump({"sentences": sentences, "spelled": [], "collected": [], "kept": []}, file)

    keyboard, terminal = pty.openpty()
    fcntl.ioctl(terminal, termios.TIOCSWINSZ, struct.pack("4H", 24, 80, 0, 0))
    started = time.monotonic()
    program = subprocess.Popen([os.environ["PROGRAM"], "text.txt"], stdin=terminal, stdout=terminal)
    os.close(terminal)
    try:
        wait_for(keyboard, "Rivals")
        times = [time.monotonic() - started]
        for key, shown in steps:
            skip_output(keyboard)
            pressed = time.monotonic()
            os.write(keyboard, (key + redraw).encode())
            wait_for(keyboard, shown)
            times.append(time.monotonic() - pressed)
        return times
    finally:
        program.kill()
        program.wait()


# Other work on the machine can hold up any one run, so each time is the best of three.
start, *keys = map(min, zip(run(), run(), run()))
print(f"{start:.2f} s to start, {max(keys):.3f} s for the slowest key")
assert start < 1 and max(keys) < 0.1
