# Eight Key Notepad

This is a toy notepad for anyone who's curious about tiny keyboards. You type on a phone's eight keys, each of which stands for several letters, and it shows the likeliest reading of your whole unfinished sentence. So earlier words flicker into sense as you go on. A side pane collects the rivals, which are the funniest other things that you might have meant.

    ╭ Eight Key Notepad ───────────────────────────╮╭ Rivals ──────────────────────╮
    │ We went to the pub for a pint.               ││ This sentence                │
    │ My cat is on the bed                         ││ · My bat is on the bee       │
    │ 69 228 47 66 843 233                         ││ · My cat is on the bee       │
    │                                              ││ · My bat is on the bed       │
    ╰──────────────────────────────────────────────╯│                              │
    ╭ Readings of 233 ─────────────────────────────╮│ Funniest so far              │
    │  bed  bee  add                               ││ · We went to the pub for a   │
    ╰──────────────────────────────────────────────╯│   riot.                      │

## A first example
Build the program and start it, in a terminal:

    stet build
    tmp/main --notes diary.json

1. Type `4663`. The page reads "Good".
2. Press Space, and type `47`. Now it reads "Home is", and the pane offers "Good is".
3. Type `.` to end the sentence.
4. Press Esc to quit. The program prints `Home is.`, and the sentence is saved in diary.json for next time.

## Writing with it
The notepad takes its words and word pairs from a short built-in text. To use another, name any UTF-8 file, as in `tmp/main novel.txt`. A novel works best.

Your notes, your own words and your rivals are saved as you write, in notepad.json unless `--notes` names another file. The notes and the kept rivals are printed when you quit.

| Key | What it does |
|-|-|
| `2` to `9` | abc, def, ghi, jkl, mno, pqrs, tuv and wxyz. Typing a letter just presses the key that it's on |
| Space or `0` | Starts the next word |
| `.` or `1`, `!`, `?` | Ends the sentence, which freezes it and learns from it |
| Backspace or Ctrl-H | Takes back a key |
| ← →, Page Up, Page Down | Goes back and forth by words, or by sentences |
| Home, End | Goes to the start of the sentence, or the end of the notes |
| ↑ ↓ | Pins another reading of the word |
| Enter | Pins or unpins the word. In an ended sentence, reopens it |
| `*` or `#` | Spells out the word. Press a letter's key until it's right, Space for the next letter, Backspace to go back one, and Enter to learn the word |
| Delete | Forgets the word, if it's one that you spelled. It stays wherever it's pinned, in ended sentences, and in collected and kept rivals |
| `-` | Sets the sentence aside, so that it teaches nothing, or brings it back |
| Tab | Goes to the rivals and back. There, Space or `0` takes one as your sentence, Enter keeps it and Backspace lets it go. If you let go of the last, you stay there until Tab or Esc |
| Esc | Quits |

A word is cyan while it can still change, magenta when it just has, yellow and underlined when it's pinned, and red when it's only a guess. A guess follows the known word whose keys agree with yours for longest, whether the text has it or you spelled it.

## Taking a rival
If the pane has the sentence that you meant, press Tab, choose it, and press Space or `0`. The cursor's sentence then reads as the rival does, and you're back to writing where you were. The words that change are pinned, and any other is pinned only if it would change without that. The rival's mark isn't taken.

A collected or kept rival can be taken too, if it has the same keys as your sentence, word for word. A rival is never taken in part, so if it would change a pinned word or an ended sentence, a notice says so and nothing changes. Unpin the word or reopen the sentence first.

## Learning from your sentences
Each sentence that you end counts as if it stood in the text three more times: its words, its pairs and the word that it opens with. Fix "Fear sam" to "Dear sam" and end it, and the same keys read "Dear sam" from then on. The readings show how many times your sentences use a word, as in `dear ×2`. Words that you spelled and the text lacks come first there, and then the others, commonest first.

Only words that the text has, or that you've spelled and not forgotten, are learned. A guess teaches nothing, even if it's pinned, and the words on either side of it aren't a pair. If you spell it later, it counts from then on.

Reopening a sentence takes back what it taught. To keep a silly sentence without meeting it again, press `-` in it, before or after you end it. It's then shown with `~` before it, and teaches nothing until you press `-` again. That lasts through a restart, unless you erase all its words, and the `~` isn't printed when you quit.

## Limits
- The keys type only the letters a to z, and accents in the text are ignored. A word with any other letter, such as ß, æ or ø, is passed over, so it's never offered.
- A word can't end in an apostrophe.
- Alt with a key counts as Esc and then that key, so it can quit.
- Nothing more is saved while another program's change is in the notes file.
- The end of a rival that's taller than the pane can't be seen.
- The text must be UTF-8 with LF or CRLF line ends, and a word that's hyphenated across lines counts as two.

## What's proved
`stet prove` shows that these rules hold after any key.

- Every word in a sentence, its readings, a spelling or its rivals matches the keys that were pressed for it. A collected or kept rival has the keys of the words that were meant. Only one of the eight keys or Backspace changes a word's keys.
- Every unfinished sentence shows the reading that has the best odds, among the known words that fit its keys and pins. An unpinned word is a guess only if no known word fits.
- A pinned word changes only if you press ↑, ↓ or Enter on or beside it, and the arrows never put a guess in its place.
- Only a mark ends a sentence. It then keeps its words, pins and mark until you press Enter in it.
- A kept rival stays until you press Backspace or Delete with a rival that has its words selected.
- Only spelling and Delete change which words are known, and Delete forgets only a word that you spelled, at the cursor.
- Each known word and pair is counted exactly as often as the sentences that teach now have it. Only `-` sets a sentence aside, and only `-` or erasing its words undoes that.
- The rivals under "This sentence" are never out of date, leave your pins alone and add no guess.
- The selected rival is taken whole if it can be, and otherwise your notes don't change. Taking it never changes your keys, the cursor or another sentence.
- Only Tab, Esc or taking a rival returns you from the pane to writing.
- While you're spelling, Backspace returns you to the letter that was just accepted. Past the last letter, no key changes the word.

The proofs don't rule out a panic, which is an internal error.

## What's only tested
`stet test --scripts` checks the rest, by examples and with random texts and keys.

- **The odds.** The words that are found in a text, their odds and order, which sentences teach, and the word that a guess follows are compared with a slow model that shares no code with the program.
- **What each key does.** The proofs mostly say what a key can't do. Tests check that it does its job, where the cursor and the pane's selection go, and that a word comes out as you spell it.
- **The rivals.** Tests check which are found and collected, how they rank, and that taking one adds no needless pin.
- **The keyboard and the screen.** That includes the notices and the colors. The selected rival is tested to stay in view in any window of at least 20 columns and 3 rows.
- **Saving and loading.** That includes a kill, a failing disk, another program changing the file, and two copies that save at once.
- **Speed.** With 10,000 ended sentences and a text as long as a novel, it has to start within a second. Typing, ending, reopening, `-`, spelling, Delete and taking a rival each have to take under a tenth of a second.
