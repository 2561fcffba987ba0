# Notes

## Rules that must always hold
- **Matching keys.** Every word that she's offered, in her sentence, among its readings or in a rival, matches exactly the keys that she pressed for it.
- **Likeliest reading.** An unfinished sentence shows the likeliest reading of all its words together.
- **Pins.** A pinned word never changes unless she unpins it or replaces it herself, and the words around it are chosen to suit it. ↑ and ↓ never put a guess in its place.
- **Ended sentences.** An ended sentence keeps its words, pins and mark until she reopens it.
- **Kept rivals.** A kept rival stays as it is until she lets it go.
- **Known words.** A word that she spelled is offered until she presses Delete on it, and no other word is ever forgotten. Learning from her sentences never makes a word known.
- **Odds.** The offers and the odds depend only on the text, her spelled words, and the sentences that teach now. How they got that way, or a restart, makes no difference.
- **Guesses.** A guess follows the nearest word that's known now, whether the text has it or she spelled it.
- **Taking a rival.** A rival is taken whole, or not at all. That never changes the keys that she pressed, or any sentence but the one with the cursor.
- **Correcting a spelling.** Backspace straight after a letter that was accepted puts her back on that letter, wherever it is in the word.
- **Leaving the pane.** Only Tab, Esc or taking a rival returns her from the pane to writing.

## Other rules

### Writing
- An apostrophe has no key, so a word brings its own: "don't" matches the keys for d, o, n and t exactly.
- The first word of a sentence and "I" get capitals, and "I" and "I'm" have theirs in the readings too. There are no commas, and a paste is ignored.
- A key that's pressed on a pinned word starts the next word. In the gap after a word, the readings, pinning, spelling and forgetting are for that word. In the gap before a sentence's first word they're for that one, though one of the eight keys still starts a new word there.
- She may replace her own pin by ↑, ↓ or spelling, without unpinning it first. If its keys type no known word, its readings show it alone, and ↑ and ↓ say that it has no other reading. In an ended sentence they say how to reopen it instead.
- Several sentences can be open at once. Ending any of them moves the cursor to the end of the notes.
- `-` works only while she's writing, and a notice says which way it went. The `~` isn't shown on the sentence's rivals.

### The text and the odds
- A text that isn't UTF-8, or has no words, is refused.
- In the text, case is ignored, and `’` and U+02BC are apostrophes. It's read as if Unicode's format characters (category Cf), such as soft hyphens, weren't there, apart from U+200B, which parts words.
- A full stop, `!`, `?`, `…` or a blank line ends a sentence of the text. Words aren't a pair across `;`, `:`, a parenthesis, a number or a word that the keys can't type. Other marks, such as commas and quotation marks, are passed over.
- A new word that she spells counts as seen three times, and what her sentences teach comes on top of that. A pair's odds are rounded to a thousandth of a bit.
- A known word of an ended sentence teaches whether or not it's pinned, and `×2` counts each use, even two in one sentence. The word after an unknown one doesn't count as opening the sentence. Unfinished sentences and rivals teach nothing.
- In the readings, her own new words go oldest first. The others are ranked with her sentences counted in, and equals keep the order that the text alone gives them. The earlier of two equally likely readings wins.
- Whenever the odds change, every unfinished sentence and the rivals under "This sentence" are read again at once. Only the words that change in the sentence where the cursor lands are magenta.
- A guess's nearest word has to agree with at least her first key. Of equals, the commonest in the text alone wins, and if the text has none of them, the one that she spelled first. Wherever that word's letter isn't on her key, the guess has the key's commonest letter.

### Spelling and forgetting
- Spelling chooses letters for the keys that were pressed, and never changes the keys. Typing a letter takes away an apostrophe just after it, so a word that's typed out has only those that she types. Turning a letter leaves them.
- Typing the last letter of a spelling, or moving on from it, takes her past the word's end, where no letter or key is marked and she can go no further. Backspace or ← returns to the last letter. A letter, an apostrophe, `2` to `9`, ↑ or ↓ changes nothing there, a notice says why, and the help doesn't offer them.
- Delete forgets only while she's writing, and works in an ended sentence too. The word is still offered if the text has it, and she may spell it again.
- A notice says what Delete forgot, or that only a word that she spelled can be forgotten. The help names the key while she's on such a word.

### Rivals
- A funny rival has a long word in the wrong place, in a sentence that still reads smoothly. It only swaps in known words, and never a guess.
- The pane shows up to three rivals to the cursor's sentence. Ending a sentence collects the one that was at the top just before, and the ten funniest of those stay.
- Collected and kept rivals don't follow later changes to their sentences or to the odds. Rivals with the same words count as one, so one that's collected again keeps its place.
- The selected rival is in view, even after a resize: whole if it fits in the pane, and else from its start. Its heading gives way if there's no room for both.
- While she's writing, Tab with no rivals only gives a notice. In a pane that she has emptied, only Tab and Esc do anything.
- A word that's no longer known is taken with its rival like any other, and stays unknown.
- Taking a rival that the sentence already reads as just returns her to writing, even if the sentence has ended.
- If a rival can't be taken, she stays on it, and the notice gives the first reason that applies: it has other keys or the sentence has no words, the sentence has ended, or it would change a pinned word.

### The notes file
- When the notes are loaded, ended sentences teach and unfinished ones are read again, with whichever text was given. A sentence is set aside only if the file says so.
- A file that doesn't hold notes is refused and left alone, and so is one with a rival that doesn't have the keys of the words that were meant.
- Until she changes her notes, the file isn't touched. From then on, quitting gives exit code 0 only if the file holds them. If another program removes it, it's written again. If another program changes it, she's warned at her next key or when she quits, the notes are printed, and the exit code is 1.
- A save that fails is tried again each second, and a warning stays on the last row until one works.
