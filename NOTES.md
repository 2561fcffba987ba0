# Notes

## Open questions about the spec
- **Which eight keys?** We took a phone's: 2 is abc, and so on to 9, which is wxyz. A letter on a full keyboard presses the key that it's on, and the notepad isn't told which letter it was.
- **Does "don't" match the keys for d, o, n and t "exactly"?** We say yes. An apostrophe has no key, so a word brings its own.
- **May she change a word that she has pinned?** Only by pinning another reading of it, by spelling it, or by unpinning it first. Nothing else changes or erases it. The spec says "never", so ↑, ↓ and `*` could instead refuse until it's unpinned. As it is, ↓ on a pinned word that the text lacks replaces it, even with a guess, and only spelling brings it back.
- **What makes a rival funny?** We took it to be a long word in the wrong place, in a sentence that still reads smoothly.
- **Should she be able to forget a word that she spelled?** She can't, short of editing the file, so a slip is offered first for good. Unpinning it could forget it.
- **Which words can the keys type?** Those of a to z, with any accents. A word with ß, æ or ø is passed over, and a soft hyphen splits a word in two. Those could be read as ss, ae, o and nothing.

## Rules that must always hold
1. Every word that I'm offered, in my sentence, among its choices or in a rival, matches exactly the keys that I pressed for it.
2. My unfinished sentence shows the likeliest reading of all its words together.
3. A word that I've pinned never changes, and the words around it are chosen to suit it.
4. A sentence that I've ended stays as it was until I reopen it.
5. A rival that I've kept stays until I let it go.

## Other rules
- Keys that type no known word show a guess, which is the start of the nearest known word if there is one.
- The odds come from the text alone. What she writes teaches nothing, apart from a new word that she spells, which counts as seen three times. A pair's odds are rounded to a thousandth of a bit.
- In the text, case and accents are ignored. A full stop, `!`, `?`, `…` or a blank line ends a sentence. Words aren't a pair across `;`, `:`, a parenthesis, a number or a word that the keys can't type. Other marks, such as commas and quotation marks, are passed over.
- A text that isn't UTF-8, or has no words, is refused.
- Spelling chooses letters for the keys that were pressed, and never changes the keys. Typing a letter takes away an apostrophe just after it, so a word that's typed out has only those that she types. Turning a letter leaves them.
- A key that's pressed on a pinned word starts the next word. In the gap after a word, pinning and spelling apply to that word.
- The first word of a sentence and "I" get capitals. There are no commas, and a paste is ignored.
- Several sentences can be open at once. Ending any of them moves the cursor to the end of the notes.
- The pane shows up to three rivals to the cursor's sentence. Ending a sentence collects its best one, and the ten funniest of those stay. Rivals with the same words count as one. A rival only swaps in known words, and never a guess.
- Collected and kept rivals don't follow later changes to their sentences.
- When the notes are loaded, unfinished sentences are read again, with whichever text was given.
- A file that doesn't hold notes is refused and left alone, and so is one with a rival that doesn't have the keys of the words that were meant.
- Until she changes her notes, the file isn't touched. From then on, quitting gives exit code 0 only if the file holds them. If another program removes it, it's written again. If another program changes it, it isn't overwritten: she's warned at her next key or when she quits, the notes are printed, and the exit code is 1.
- A save that fails is tried again each second, and a warning stays on the last row until one works.
