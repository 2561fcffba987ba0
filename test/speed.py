#!/usr/bin/env python3
"""Times the start and each kind of key in the built program, $PROGRAM.

It has 10,000 ended sentences of ten words, and a novel's worth of text with a 200,000-letter word.
"""
import random
import time

from helpers import CTRL_L, DELETE, ENTER, PAGE_UP, TAB
from helpers import Notepad, draw_vocabulary, draw_word, write_notes, write_text

# Nearly every pair in her sentences is new, which is the worst case. A guess can follow all of the
# long word, which mustn't hold up the start.
random.seed(8)
vocabulary = draw_vocabulary(10_000, shortest=5, longest=9)
write_text(vocabulary, 15_000, ending="Good. Good. Home. " + draw_word(200_000))


def ended(words, is_pinned=False):
    return {"words": [{"text": word, "is_pinned": is_pinned} for word in words], "mark": "period"}


# Each has "zzz", which she hasn't spelled yet. Only the last has "home", and it's pinned so
# that reopening leaves it as it is.
sentences = [ended(random.choices(vocabulary, k=9) + ["zzz"]) for _ in range(9_999)]
sentences.append(ended(["home"] + random.choices(vocabulary, k=8) + ["zzz"], is_pinned=True))

# Keys, and what the screen draws after them. Ctrl-L is sent with each, to draw all of it.
steps = [
    *zip("466", ["Readings of 4", "Readings of 46", "Readings of 466"]),
    ("3", "home ×1"),
    (PAGE_UP, "Readings of 999"),
    ("-", "is set aside"),
    ("-", "brought back"),
    (ENTER, "4663"),
    (".", "home ×1"),
    (" ", "home ×1"),
    ("9", "Readings of 9"),
    *zip("99*", ["Readings of 99", "Readings of 999", "Spelling 999"]),
    *zip("zzz", ["Spelling 999"] * 3),
    (ENTER, "zzz ×10000"),
    (DELETE, "Forgot"),
    (TAB, "choose a rival"),
    (" ", "next word"),
]


def run():
    """Returns the seconds to start, and then for each key."""
    write_notes(sentences)
    with Notepad() as notepad:
        notepad.wait_for("Rivals")
        times = [time.monotonic() - notepad.started]
        for key, shown in steps:
            notepad.skip_output()
            pressed = time.monotonic()
            notepad.press(key + CTRL_L)
            notepad.wait_for(shown)
            times.append(time.monotonic() - pressed)
        return times


# Other work on the machine can hold up any one run, so each time is the best of three.
start, *keys = map(min, zip(run(), run(), run()))
print(f"{start:.2f} s to start, {max(keys):.3f} s for the slowest key")
assert start < 1 and max(keys) < 0.1
