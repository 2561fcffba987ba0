# Notes

## Open questions about the spec
- **Which eight keys?** We took a phone's: 2 is abc, and so on to 9, which is wxyz. A letter on a full keyboard presses the key that it's on, and the notepad isn't told which letter it was.
- **Does "don't" match the keys for d, o, n and t "exactly"?** We say yes. An apostrophe has no key, so a word brings its own.
- **May she change a word that she has pinned?** Only by pinning another reading of it, or by unpinning it first. Nothing else changes or erases it.
- **What makes a rival funny?** We took it to be a long or rare word in the wrong place, in a sentence that still reads smoothly.

## Rules that must always hold
1. Every word that I'm offered, in my sentence, among its choices or in a rival, matches exactly the keys that I pressed for it.
2. My unfinished sentence shows the likeliest reading of all its words together.
3. A word that I've pinned never changes, and the words around it are chosen to suit it.
4. A sentence that I've ended stays as it was until I reopen it.
5. A rival that I've kept stays until I let it go.
