# Notes

## Open questions about the spec
None.

## Rules that must always hold
1. Every word that I'm offered, in my sentence, among its choices or in a rival, matches exactly the keys that I pressed for it.
2. My unfinished sentence shows the likeliest reading of all its words together.
3. A word that I've pinned never changes, unless I unpin it or replace it myself, and the words around it are chosen to suit it.
4. A sentence that I've ended keeps its words, pins and mark until I reopen it.
5. A rival that I've kept stays until I let it go.
6. A word that I spelled is offered until I press Delete on it, and no other word is ever forgotten.
7. Forgetting a word never changes a pinned word, an ended sentence or a kept rival.
8. ↑ and ↓ never put a guess in the place of a word that I've pinned.
9. The offers and the odds depend only on the text, my spelled words, and the sentences that teach now. How they got that way, or a restart, makes no difference.
10. Learning never makes a word known, and never loses one.
11. Learning and setting aside never change a pinned word, the words of an ended sentence, or a kept rival.
12. A rival is taken whole, or not at all.
13. Taking a rival never changes the keys that I pressed, or any sentence but the one with the cursor.
14. While I'm spelling, Backspace straight after a letter that was accepted puts me back on that letter, wherever it is in the word.
15. Only Tab, Esc or taking a rival returns me from the pane to writing.
16. A guess follows the nearest word that's known now, whether the text has it or I spelled it.

## Other rules
- The eight keys are a phone's. A letter on a full keyboard presses the key that it's on, and the notepad isn't told which letter it was.
- An apostrophe has no key, so a word brings its own: "don't" matches the keys for d, o, n and t exactly.
- She may replace her own pin by ↑, ↓ or spelling, without unpinning it first. If its keys type no known word, its readings show it alone, and ↑ and ↓ say that it has no other reading. In an ended sentence they say how to reopen it instead.
- A funny rival has a long word in the wrong place, in a sentence that still reads smoothly.
- Keys that type no known word show a guess, which follows the nearest known word: the one whose keys agree with hers for longest from the start, by at least one. Of equals, the text's commonest wins, and if the text has none of them, the one that she spelled first. Wherever that word's letter isn't on her key, the guess has the key's commonest letter.
- A new word that she spells counts as seen three times. A pair's odds are rounded to a thousandth of a bit.
- Each ended sentence that isn't set aside counts as if it stood in the text three more times: its words, pinned or not, its pairs, and the word that it opens with. That's on top of what a spelled word counts for. Unfinished sentences and rivals teach nothing.
- Only known words teach: those that the text has, or that she has spelled and not forgotten. Any other parts its neighbors as a number does, so the word after it doesn't open the sentence either. It counts from when it becomes known. Her sentences have no say in which guess is shown.
- Reopening a sentence takes back what it taught. Whenever the odds change, every unfinished sentence and the rivals under "This sentence" are read again at once. Words that change in the sentence where the cursor lands are magenta.
- The readings start with the words that she spelled and the text lacks, oldest first. The others go commonest first, with her sentences counted in, and equals keep the order that the text alone gives them. The earlier of two equally likely readings wins. `×2` counts each use in the sentences that teach, even two in one sentence.
- While she's writing, `-` sets the cursor's sentence aside or brings it back, and a notice says which. It stays set aside through reopening, ending and a restart, until it loses its last word. The `~` is only on the page, and not on its rivals or in what's printed.
- In the text, case and accents are ignored, and `’` and U+02BC are apostrophes. It's read as if Unicode's format characters (category Cf), such as soft hyphens, weren't there, apart from U+200B, which parts words. A full stop, `!`, `?`, `…` or a blank line ends a sentence. Words aren't a pair across `;`, `:`, a parenthesis, a number or a word that the keys can't type. Other marks, such as commas and quotation marks, are passed over.
- A text that isn't UTF-8, or has no words, is refused.
- Spelling chooses letters for the keys that were pressed, and never changes the keys. Typing a letter takes away an apostrophe just after it, so a word that's typed out has only those that she types. Turning a letter leaves them.
- Typing the last letter of a spelling, or moving on from it, takes her past the word's end, where no letter or key is marked and she can go no further. Backspace or ← returns to the last letter. A letter, an apostrophe, `2` to `9`, ↑ or ↓ changes nothing there, a notice says why, and the help doesn't offer them.
- While she's writing, Delete forgets the word that a pin would be for, if she spelled it, even in an ended sentence. From then on the offers and the odds are as if she never had, so it's still offered if the text has it, and she may spell it again. Every unfinished sentence is read again at once, and collected rivals stay as they are. Unpinning forgets nothing.
- A notice says what Delete forgot, or that only a word that she spelled can be forgotten. The screen names the key while she's on such a word.
- A key that's pressed on a pinned word starts the next word. In the gap after a word, the readings, pinning, spelling and forgetting are for that word. In the gap before a sentence's first word they're for that one, though one of the eight keys still starts a new word there.
- The first word of a sentence and "I" get capitals, and "I" and "I'm" have theirs in the readings too. There are no commas, and a paste is ignored.
- Several sentences can be open at once. Ending any of them moves the cursor to the end of the notes.
- The pane shows up to three rivals to the cursor's sentence. Ending a sentence collects the one that was at the top just before, and the ten funniest of those stay. Those already collected keep their order. Rivals with the same words count as one, so one that's collected again keeps its place, whatever the odds now make of it. A rival only swaps in known words, and never a guess.
- The selected rival is in view, even after a resize: whole if it fits in the pane, and else from its start. Its heading gives way if there's no room for both.
- If she lets go of the pane's last rival, she stays in the empty pane, where only Tab and Esc do anything. While she's writing, Tab with no rivals only gives a notice.
- Collected and kept rivals don't follow later changes to their sentences.
- In the pane, Space or `0` takes the selected rival's words as the cursor's sentence, and she's back to writing with the cursor where it was. The rival's mark isn't taken, and what's set aside, collected or kept stays as it is.
- Taking pins the words that change, and leaves her own pins. Any other word is pinned only if the sentence would read otherwise without that pin. A word that's no longer known is taken like any other, and stays unknown.
- A sentence that already reads as the rival does is left as it is, even if it has ended, and she's back to writing.
- Taking a rival doesn't count as replacing a pin or as reopening a sentence. If a rival can't be taken, she stays on it, and a notice gives the first reason that applies: it has other keys or the sentence has no words, the sentence has ended, or it would change a pinned word.
- When the notes are loaded, ended sentences teach and unfinished ones are read again, with whichever text was given. In a file from before `-`, nothing is set aside.
- A file that doesn't hold notes is refused and left alone, and so is one with a rival that doesn't have the keys of the words that were meant.
- Until she changes her notes, the file isn't touched. From then on, quitting gives exit code 0 only if the file holds them. If another program removes it, it's written again. If another program changes it, it isn't overwritten: she's warned at her next key or when she quits, the notes are printed, and the exit code is 1.
- A save that fails is tried again each second, and a warning stays on the last row until one works.
