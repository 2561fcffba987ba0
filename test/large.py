#!/usr/bin/env python3
"""Runs the built program, $PROGRAM, on a large text, long notes and a very long sentence."""
import fcntl
import json
import os
import pty
import random
import string
import struct
import subprocess
import termios
import time

# Two million words, of 50,000 kinds. Short ones share their keys with dozens of others.
random.seed(8)
vocabulary = [
    "".join(random.choices(string.ascii_lowercase, k=random.randint(3, 9))) for _ in range(50_000)
]
with open("text.txt", "w") as file:
    for _ in range(200_000):
        file.write(" ".join(random.choices(vocabulary, k=10)) + ".\n")
    file.write("The cook went home. " * 50)


def sentence(size):
    return {"words": [{"text": word} for word in random.choices(vocabulary, k=size)]}


def rival():
    words = random.choices(vocabulary, k=10)
    return {"words": words, "meant": words, "wit": 0}


ended = [{**sentence(10), "mark": "period"} for _ in range(5_000)]
kept = [rival() for _ in range(500)]
long = sentence(500)
long_words = [word["text"] for word in long["words"]]
kept.insert(0, {"words": long_words, "meant": long_words, "wit": 0})
spelled = sorted(set(vocabulary))[:500]
with open("notepad.json", "w") as file:
    sentences = ended + [long]
    json.dump({"sentences": sentences, "spelled": spelled + ["cook"], "collected": [], "kept": kept}, file)

keyboard, terminal = pty.openpty()
fcntl.ioctl(terminal, termios.TIOCSWINSZ, struct.pack("4H", 24, 80, 0, 0))
started = time.monotonic()
program = subprocess.Popen([os.environ["PROGRAM"], "text.txt"], stdin=terminal, stdout=terminal)
os.close(terminal)

screen = b""
while b"Rivals" not in screen:
    screen += os.read(keyboard, 65536)
ready = time.monotonic()

# The long sentence was read again as it was loaded, so she takes its old words from the bottom of
# the pane. She types on, goes back to "cook" and forgets it, and then ends the sentence.
left, down, delete = "\x1b[D", "\x1b[B", "\x1b[3~"
keys = ["\t", *[down] * 510, " ", *"843 2665 9368 4663", left, left, delete, ".", "\x1b"]
os.write(keyboard, "".join(keys).encode())
try:
    while os.read(keyboard, 65536):
        pass
except OSError:
    pass  # On Linux, this is how a read says that the program has closed the terminal.

assert program.wait() == 0
print(f"{ready - started:.1f} s to start, {(time.monotonic() - ready) / len(keys):.3f} s a key")

with open("notepad.json") as file:
    notes = json.load(file)
texts = [[word["text"] for word in each["words"]] for each in notes["sentences"]]
assert texts[:-1] == [[word["text"] for word in each["words"]] for each in ended]
assert len(texts[-1]) == 504 and texts[-1][-4:] == ["the", "cook", "went", "home"], texts[-1][-4:]
assert texts[-1][:500] == long_words
assert any(word["is_pinned"] for word in notes["sentences"][-1]["words"])
assert notes["kept"] == kept
assert notes["spelled"] == spelled
