# Eight Key Notepad

A toy notepad that's typed on eight keys, each of which stands for several letters. It learns words and word pairs from a text and from the sentences that you end, and shows the likeliest reading of your whole unfinished sentence, so earlier words flicker into sense as you go on. `4663` is "Good", until ` 47` makes it "Home is". A side pane collects the funniest things that you might have meant.

    ╭ Eight Key Notepad ───────────────────────────╮╭ Rivals ──────────────────────╮
    │ We went to the pub for a pint.               ││ This sentence                │
    │ My cat is on the bed                         ││ · My bat is on the bee       │
    │ 69 228 47 66 843 233                         ││ · My cat is on the bee       │
    │                                              ││ · My bat is on the bed       │
    ╰──────────────────────────────────────────────╯│                              │
    ╭ Readings of 233 ─────────────────────────────╮│ Funniest so far              │
    │  bed  bee  add                               ││ · We went to the pub for a   │
    ╰──────────────────────────────────────────────╯│   riot.                      │

## Running it

    stet build
    tmp/main                                 # learns from a short built-in text
    tmp/main README.md --notes diary.json    # learns from any UTF-8 text, and a novel works best

Your notes, your own words and your rivals are saved as you write, in notepad.json unless you name another file. They're there the next time, and the notes and the kept rivals are printed when you quit.

| Key | What it does |
|-|-|
| `2` to `9` | abc, def, ghi, jkl, mno, pqrs, tuv and wxyz. Typing a letter just presses the key that it's on |
| Space or `0` | Starts the next word |
| `.` or `1`, `!`, `?` | Ends the sentence, which freezes it and learns from it |
| Backspace or Ctrl-H | Takes back a key |
| ← →, Page Up, Page Down | Goes back and forth by words, or by sentences |
| Home, End | Goes to the start of the sentence, or the end of the notes |
| ↑ ↓ | Pins another reading of the word |
| Enter | Pins or unpins the word. In an ended sentence, reopens it |
| `*` or `#` | Spells out the word. Press a letter's key until it's right, Space for the next letter, Backspace to go back one, and Enter to learn the word |
| Delete | Forgets the word, if it's one that you spelled. It stays wherever it's pinned, in ended sentences, and in collected and kept rivals |
| `-` | Sets the sentence aside, so that it teaches nothing, or brings it back |
| Tab | Goes to the rivals and back. There, Space or `0` takes one as your sentence, Enter keeps it and Backspace lets it go. If you let go of the last, you stay there until Tab or Esc |
| Esc | Quits |

A word is cyan while it can still change, magenta when it just has, yellow and underlined when it's pinned, and red when it's only a guess. A guess follows the known word whose keys agree with yours for longest, whether the text has it or you spelled it.

## Limits
- The keys type only the letters a to z, and accents in the text are ignored. A word with any other letter, such as ß, æ or ø, is passed over, so it's never offered.
- A word can't end in an apostrophe.
- Alt with a key counts as Esc and then that key, so it can quit.
- Nothing more is saved while another program's change is in the notes file.
- The end of a rival that's taller than the pane can't be seen.
- The text must be UTF-8 with LF or CRLF line ends, and a word that's hyphenated across lines counts as two.

## Taking a rival
If the pane has the sentence that you meant, press Tab, choose it, and press Space or `0`. The cursor's sentence then reads as the rival does, and you're back to writing where you were. The words that change are pinned, and any other is pinned only if it would change without that. The rival's mark isn't taken.

A collected or kept rival can be taken too, if it has the same keys as your sentence, word for word. A rival is never taken in part, so if it would change a pinned word or an ended sentence, a notice says so and nothing changes. Unpin the word or reopen the sentence first.

## Learning from your sentences
Each sentence that you end counts as if it stood in the text three more times: its words, its pairs and the word that it opens with. Fix "Fear sam" to "Dear sam" and end it, and the same keys read "Dear sam" from then on. The readings show how many times your sentences use a word, as in `dear ×2`. Words that you spelled and the text lacks come first there, and then the others, commonest first.

Only words that the text has, or that you've spelled and not forgotten, are learned. A guess teaches nothing, even if it's pinned, and the words on either side of it aren't a pair. If you spell it later, it counts from then on.

Reopening a sentence takes back what it taught. To keep a silly sentence without meeting it again, press `-` in it, before or after you end it. It's then shown with `~` before it, and teaches nothing until you press `-` again. That lasts through a restart, unless you erase all its words, and the `~` isn't printed when you quit.

## What's proved
These hold after any key, while you're writing, spelling or looking at the rivals.

1. **Words match their keys.** Every word in a sentence, among its readings, being spelled or in one of its rivals has exactly one letter for each of its keys, and that letter is on that key. A collected or kept rival has the keys of the words that were meant, even if it came from the file. Only one of the eight keys or Backspace changes a word's keys, and only at the cursor.
2. **Every unfinished sentence shows its likeliest reading.** No way of changing its unpinned words to known ones with the same keys has better odds. Every known word is offered for its keys, and an unpinned word is a guess only if there's none. That the known words and the odds of each pair are those of the text and your sentences is only tested.
3. **A pinned word stays pinned, in its own place.** Only ↑, ↓ or Enter can change one, and only the one at the cursor. ↑ and ↓ can put a known word in its place, but never a guess. The rivals under "This sentence" leave it alone too.
4. **An ended sentence keeps its words, pins and mark,** unless you press Enter with the cursor in it. Only `.`, `1`, `!` or `?` ends one, and only the one with the cursor.
5. **A kept rival stays,** unless you press Backspace or Delete in the pane, with a rival that has its words selected.
6. **A word that you spelled stays on offer,** unless you press Delete on it while you're writing. No other word is ever forgotten. Rules 2 to 5 hold for that Delete too, so it changes no pinned word, ended sentence or kept rival.
7. **Only the sentences that teach now are counted.** Each word and pair is counted exactly as often as those sentences have it, whatever you did before, and only while its words are known. Two parts are only tested: that the sentences that teach are the ended ones that aren't set aside, and how the counts become odds and the readings' order.
8. **Learning never makes a word known, and never loses one.** Only spelling and Delete change which words are known. Rules 2 to 5 hold for ending, reopening and `-` too.
9. **Only `-` sets a sentence aside or brings it back,** and only the one with the cursor, though one that loses its last word is no longer aside.
10. **A rival is taken whole, or not at all.** In the pane, Space or `0` takes the selected rival if the cursor's sentence has words, the rival has the same keys, and no pinned word or ended sentence would change. If not, your notes don't change and you stay on the rival. Once it's taken, the sentence has the rival's words, those that changed are pinned, and you're back to writing. A sentence that already reads that way is left as it is. That the other words gain no needless pin is only tested.
11. **Taking a rival changes only the cursor's sentence.** The keys that you pressed, the cursor, the other sentences and the collected and kept rivals stay as they are.
12. **While you're spelling, Backspace returns you to the letter that you just typed,** even the last. A letter that's on the marked key takes that place and moves you one on, and Backspace or ← moves you one back without changing the word. Past the last letter, no key changes the spelling's word. The notice there is only tested.
13. **Only Tab, Esc or taking a rival returns you from the pane to writing.** Tab and Esc always do, and with no rival selected, no other key does anything. That none is selected just when the pane is empty is only tested.

In rules 5 and 10, it's only tested that the selected rival is the one that you moved to in the pane.

The word that you pin, spell or forget is one that the cursor is on or beside, and a sentence that has words always has one. That it's the earlier of two neighbors is only tested.

Four actions are proved to do their jobs. That pressing a key sets off the right action is only tested.
- Typing in an unfinished sentence adds the key to the word at the cursor, or starts a new word.
- Ending a sentence freezes the very words that were showing.
- Forgetting takes the word at the cursor out of the words that you spelled.
- Setting aside works on any sentence that has words, and leaves them and the cursor alone.

The rivals under "This sentence" are always those of the cursor's sentence as it is now, and each of their words is either the sentence's own or a known one.

When you start again, even with another text, rules 1, 2 and 7 still hold, and the pins, ended sentences, what's set aside and the kept rivals stay as they were loaded. Saving the file and loading it are only tested.

The proofs don't cover reading the keyboard or drawing the screen, and they don't rule out a panic (an internal error). Indexes and sums that aren't proved safe are checked as it runs.

## What's only tested
- **From a text to a reading.** Drawn texts are compared with a slow model that shares no code with the program: their words, the odds of their pairs, and the reading around any pins.
- **That each key does its job.** Rules 3 to 6, 8 and 9 only say what a key can't do. Drawn keys are pressed, with saving and loading in between, and each word's keys, the pins, your own words, the rules above and the page's colors are checked after every one. Where the cursor goes, and which reading or letter comes next, are tested by examples.
- **That a forgotten word leaves no trace.** After drawn spellings and forgettings, the offers, their order and the odds are compared with those of a notepad that never had the word.
- **That the odds depend only on what teaches now.** After drawn lessons, reopenings, spellings and forgettings, the offers, their order and the odds are compared with those of the slow model, which works them out afresh each time. So they are after each drawn key.
- **That a guess follows the nearest known word.** Guesses are compared with the slow model's, after drawn spellings and forgettings of long words that begin alike, and after each drawn key.
- **That invisible characters lose no word.** Each of Unicode's format characters but U+200B, which parts words, is tried at every place in a sample text. Drawn texts are read with each kind of apostrophe.
- **That the selected rival is in view.** After drawn resizes and keys, it shows whole or fills the pane from its start, in any window of at least 20 columns and 3 rows.
- **That taking a rival adds no needless pin.** With drawn texts, pins and rivals, a word that didn't change has gained a pin only if unpinning it changes the reading. The notice for a rival that can't be taken is tested too.
- **Speed.** With 10,000 ended sentences of ten words and a text as long as a novel that has a word of 200,000 letters, a script checks that it starts within a second, and that typing, ending, reopening, `-`, spelling, Delete and taking a rival each take under a tenth of one.
- **The rest:** which rivals are found, how they rank and which is collected, that a word comes out as you spell it, the screen, and the file. That includes a kill, a failing disk, another program changing the file, and two copies that save at once.
