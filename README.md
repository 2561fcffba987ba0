# Eight Key Notepad

A toy notepad that's typed on eight keys, each of which stands for several letters. It learns words and word pairs from a text, and shows the likeliest reading of your whole unfinished sentence, so earlier words flicker into sense as you go on. `4663` is "Good", until ` 47` makes it "Home is". A side pane collects the funniest things that you might have meant.

    ╭ Eight Key Notepad ───────────────────────────╮╭ Rivals ──────────────────────╮
    │ We went to the pub for a pint.               ││ This sentence                │
    │ My cat is on the bed                         ││ · My bat is on the bee       │
    │ 69 228 47 66 843 233                         ││ · My cat is on the bee       │
    │                                              ││ · My bat is on the bed       │
    ╰──────────────────────────────────────────────╯│                              │
    ╭ Readings of 233 ─────────────────────────────╮│ Funniest so far              │
    │  bed  bee  add                               ││ · We went to the pub for a   │
    ╰──────────────────────────────────────────────╯│   riot.                      │

## Running it

    stet build
    tmp/main                                 # learns from a short built-in text
    tmp/main README.md --notes diary.json    # learns from any UTF-8 text, and a novel works best

Your notes, your own words and your rivals are saved as you write, in notepad.json unless you name another file. They're there the next time, and the notes and the kept rivals are printed when you quit.

| Key | What it does |
|-|-|
| `2` to `9` | abc, def, ghi, jkl, mno, pqrs, tuv and wxyz. Typing a letter just presses the key that it's on |
| Space or `0` | Starts the next word |
| `.` or `1`, `!`, `?` | Ends the sentence, which freezes it |
| Backspace | Takes back a key |
| ← →, Page Up, Page Down | Goes back and forth by words, or by sentences |
| Home, End | Goes to the start of the sentence, or the end of the notes |
| ↑ ↓ | Pins another reading of the word |
| Enter | Pins or unpins the word. In an ended sentence, reopens it |
| `*` or `#` | Spells out the word. Press a letter's key until it's right, Space for the next letter, and Enter to learn the word |
| Tab | Goes to the rivals and back. There, Enter keeps one and Backspace lets it go |
| Esc | Quits |

A word is cyan while it can still change, magenta when it just has, yellow and underlined when it's pinned, and red when it's only a guess.

## What's proved
- Every word in a sentence, among its readings, being spelled, or in a new rival has exactly one letter for each of its keys, and that letter is on that key.
- No command of the notepad changes or erases a pinned word, except to pin or unpin that very word. New rivals leave it alone too.
- No command of the notepad changes an ended sentence, except to reopen it, and nor does learning a word. Ending a sentence keeps the words that were showing.
- The search finds the cheapest of all paths through a sentence's table of costs. That the table has the text's odds, so that this is the likeliest reading around your pins, is only tested, against trying every reading.
- Collecting or keeping a rival never removes a kept one, and letting one go removes no other.

Everything else is only tested: reading the text, finding all of a key sequence's words, which command each key gives, the cursor, the ranking of rivals, the screen, and saving and loading. Indexes and sums that aren't proved safe are checked as it runs.
