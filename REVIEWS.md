# Reviews

## 2027-01-08, of ba3333f
One small bug, and no panic, wrong reading or silent loss of her sentences.

### What I tried
All of it was on the built program, in a terminal.
- The ticket's seven cases, and taking a rival twice, over a pin and in an ended sentence.
- 2,000 drawn sessions on small texts that are full of ties, against a model of the odds that I wrote apart from the program. Each had 120 drawn actions, then restarts, and then took a drawn rival, which needed extra pins 473 times. Every reading agreed, and no pin was needless.
- Notes that were empty, cut short, doubled, linked, removed, emptied while in use, or in a missing folder. Two copies at once, pipes, four signals, a closed terminal, and keys timed to meet the autosave.
- Texts with a byte order mark, CRLF, accents, ligatures, odd apostrophes and a 200,000-letter word. Odd keys, a paste, and windows from 1×1 to 250×70.
- A 12 MB text, with 20,000 ended sentences, 10,000 unfinished ones, or a rival of 3,000 words. Taking a rival, typing two words, ending and quitting took under 0.6 s in all.

### Bugs
1. **A guess never follows a word that she spelled.**
   - Input: with no notes and the built-in text, type `xylophone*xylophone`, press Enter, and type `.9956746`.
   - Right: the second line reads "Xylopho". NOTES.md says that a guess "is the start of the nearest known word", and that known words include those that she has spelled. It does read "Xylopho" if the text has "xylophone".
   - Seen: it reads "Yylosio", after a restart too. So her own word looks unlearned until its last key, and only then appears.

### For the owner to decide
Each of these was seen. None breaks a written rule, but each could hurt.
- **One key too many in the pane changes her writing.** Letting go of the pane's last rival returns her to writing with no notice, so a second Backspace erases a key, and a second Delete forgets a word. Type `4663`, press Tab, Enter, Tab and Backspace four times, type `xylophone*xylophone`, and press Enter, Tab and Delete twice. The notice is `Forgot "xylophone".` Should she stay in the empty pane?
- **A rival that's taken by mistake can't be swapped for the right one.** Type `69 228 47 66 843 233`, and press Tab, ↓ and Enter to keep "My cat is on the bee". Press ↑ and Space, which takes "My bat is on the bee". The kept one is now refused, because of a pin that taking made, and the notice doesn't name the word. An ended sentence also lists rivals under "This sentence" that are all refused. This bears on the open question in NOTES.md.
- **Once another program changes the file, nothing more is saved.** Start two copies, write in the first, and then write and spell a word in the second. The second warns, prints its sentences and exits with 1, as NOTES.md says. But its pins and its list of spelled words are lost, and its sentences can't be pasted back. Should it save to another file?
- **Some texts lose ordinary words without a warning.** With the text "I donʼt know." (U+02BC for the apostrophe), `3668` reads "Eoot". With an invisible U+200C inside "office", `633423` reads "Ofeiae".
- **A word can't end in an apostrophe, and trying learns another word.** Type `dogs*dogs'` and press Enter. It pins and learns "dog's".

## 2027-01-08, of 63c9d05
A second look at the same code, where the review above didn't go. Three small bugs, and no panic or lost sentence. The bug and the questions above are still open.

### What I tried
All of it was on the built program, in a terminal.
- Correcting a slip while spelling, spelling past a word's end, and two spelled words on the same keys.
- A full pane, a rival that's taller than the pane, and resizing while a rival is selected.
- 60 drawn sessions of 150 actions, each resized midway. The page, the autosaved file, what Ctrl-C printed and the page after a restart all agreed.
- Ctrl-Z before the autosave, and then `fg`, `kill` or closing the terminal. Each saved the sentence. Also Alt, Ctrl and function keys, and a paste that holds Esc and Ctrl-C.
- Other JSON as the notes, notes with an unknown field, one file as both text and notes, and odd paths. A private file, a hard link, a folder that's moved while in use, and a file that's changed and then put back.
- Seven kinds of blank line, UTF-16, a hyphen at a line's end, and guesses at long words.
- Typing through the autosaves, with 10,000 ended sentences, 3,000 spelled words, and either 2,000 kept rivals or 300 unfinished sentences. It started within 0.3 s, and the slowest key took 0.08 s.

### Bugs
1. **Correcting the last letter of a spelling changes the letter before it.**
   - Input: with no notes and the built-in text, type `tom*ton`, press Backspace, type `m`, and press Enter.
   - Right: "Tom". README.md says that Backspace "takes back a key", and the same correction works on an earlier letter: `tom*tn`, Backspace, `om` and Enter gives "Tom".
   - Seen: it pins and learns "Tmn", with no notice. After `.866` the second line reads "Tmn" too, also after a restart. Where the last two letters are on different keys, the correction is refused and the slip stays, so `kate*katd`, Backspace, `e` and Enter gives "Katd".
2. **Shrinking the window hides the selected rival, though keys still act on it.**
   - Input: start with no notes at 80×24. Type `my cat is on the bed`, press Tab, Enter and Tab, and type `.`. Do the same with `we went to the pub for a pint` and `i want a good book and a warm bed`. Press Tab, and ↓ five times. Shrink the window to 80×16, and press ↓.
   - Right: the pane shows the selected rival, "My bat is on the bee" under "Kept". She has to see what she's about to take or let go, and there's room for it.
   - Seen: the pane stops at the heading "Kept", and the selection is out of sight. Only the "Instead of" line hints at it. Backspace then lets it go.
3. **After 16 keys, a guess can miss the nearest word of the text.**
   - Input: with no notes and the text "Counterrevolution. Counterrevolutionary.", type `counterrevolutionar`.
   - Right: "Counterrevolutionar", since NOTES.md says that a guess "is the start of the nearest known word". It does read so if the text has only the second word.
   - Seen: "Counterrevolutionas", which is the start of neither.

### For the owner to decide
Each of these was seen.
- **A letter too many in a spelling replaces the last one.** `jon*jono` and Enter gives "Joo", with no notice. Should the extra letter be refused?
- **Alt with a letter or Backspace quits.** Type `4663`, and press Alt-Backspace or Alt-B, which in a shell erase a word or go back one. It quits as at Esc, so what she types next goes to her shell.
- **The end of a very long rival can't be seen.** At 80×24, type `the church ` 45 times and then `69 228 47 66 843 233`, and press Tab. The words that differ are below the pane's edge, ↓ skips to the next rival, and Page Down does nothing.
- **More texts are misread without a warning.**
  - With "won-" at the end of a line and "derful" on the next, the keys of "wonderful" read "Woneesetl".
  - "My cat is home." in UTF-16 with no byte order mark isn't refused, and its own keys read "My cat is iooe".
  - A blank line made of bare carriage returns, or of U+2029, doesn't end a sentence. With `A cat. A cat. The end\r\rBat flies.`, `228` reads "Cat", where with `\n\n` it reads "Bat".
