#!/usr/bin/env python3
"""Runs the built program, $PROGRAM, on a large text, long notes and a very long sentence."""
import json
import random
import time

from helpers import DELETE, DOWN, ESCAPE, LEFT, TAB
from helpers import Notepad, draw_vocabulary, write_notes, write_text

# Two million words, of 50,000 kinds. Short ones share their keys with dozens of others.
random.seed(8)
vocabulary = draw_vocabulary(50_000, shortest=3, longest=9)
write_text(vocabulary, 200_000, ending="The cook went home. " * 50)


def sentence(size):
    return {"words": [{"text": word} for word in random.choices(vocabulary, k=size)]}


def rival():
    words = random.choices(vocabulary, k=10)
    return {"words": words, "meant": words, "wit": 0}


ended = [{**sentence(10), "mark": "period"} for _ in range(5_000)]
kept = [rival() for _ in range(500)]
long = sentence(500)
long_words = [word["text"] for word in long["words"]]
kept.insert(0, {"words": long_words, "meant": long_words, "wit": 0})
spelled = sorted(set(vocabulary))[:500]
write_notes(ended + [long], spelled + ["cook"], kept)

# The long sentence was read again as it was loaded, so she takes its old words from the bottom of
# the pane. She types on, goes back to "cook" and forgets it, and then ends the sentence.
keys = [TAB, *[DOWN] * 510, " ", *"843 2665 9368 4663", LEFT, LEFT, DELETE, ".", ESCAPE]
with Notepad() as notepad:
    notepad.wait_for("Rivals")
    ready = time.monotonic()
    notepad.press("".join(keys))
    assert notepad.wait_for_exit() == 0

each_key = (time.monotonic() - ready) / len(keys)
print(f"{ready - notepad.started:.1f} s to start, {each_key:.3f} s a key")

with open("notepad.json") as file:
    notes = json.load(file)
texts = [[word["text"] for word in each["words"]] for each in notes["sentences"]]
assert texts[:-1] == [[word["text"] for word in each["words"]] for each in ended]
assert len(texts[-1]) == 504 and texts[-1][-4:] == ["the", "cook", "went", "home"], texts[-1][-4:]
assert texts[-1][:500] == long_words
assert any(word["is_pinned"] for word in notes["sentences"][-1]["words"])
assert notes["kept"] == kept
assert notes["spelled"] == spelled
