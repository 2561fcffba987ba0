# Reviews

## 2027-01-08, of ba3333f
One small bug, and no panic, wrong reading or silent loss of her sentences.

### What I tried
All of it was on the built program, in a terminal.
- The ticket's seven cases, and taking a rival twice, over a pin and in an ended sentence.
- 2,000 drawn sessions on small texts that are full of ties, against a model of the odds that I wrote apart from the program. Each had 120 drawn actions, then restarts, and then took a drawn rival, which needed extra pins 473 times. Every reading agreed, and no pin was needless.
- Notes that were empty, cut short, doubled, linked, removed, emptied while in use, or in a missing folder. Two copies at once, pipes, four signals, a closed terminal, and keys timed to meet the autosave.
- Texts with a byte order mark, CRLF, accents, ligatures, odd apostrophes and a 200,000-letter word. Odd keys, a paste, and windows from 1×1 to 250×70.
- A 12 MB text, with 20,000 ended sentences, 10,000 unfinished ones, or a rival of 3,000 words. Taking a rival, typing two words, ending and quitting took under 0.6 s in all.

### Bugs
1. **A guess never follows a word that she spelled.**
   - Input: with no notes and the built-in text, type `xylophone*xylophone`, press Enter, and type `.9956746`.
   - Right: the second line reads "Xylopho". NOTES.md says that a guess "is the start of the nearest known word", and that known words include those that she has spelled. It does read "Xylopho" if the text has "xylophone".
   - Seen: it reads "Yylosio", after a restart too. So her own word looks unlearned until its last key, and only then appears.

### For the owner to decide
Each of these was seen. None breaks a written rule, but each could hurt.
- **One key too many in the pane changes her writing.** Letting go of the pane's last rival returns her to writing with no notice, so a second Backspace erases a key, and a second Delete forgets a word. Type `4663`, press Tab, Enter, Tab and Backspace four times, type `xylophone*xylophone`, and press Enter, Tab and Delete twice. The notice is `Forgot "xylophone".` Should she stay in the empty pane?
- **A rival that's taken by mistake can't be swapped for the right one.** Type `69 228 47 66 843 233`, and press Tab, ↓ and Enter to keep "My cat is on the bee". Press ↑ and Space, which takes "My bat is on the bee". The kept one is now refused, because of a pin that taking made, and the notice doesn't name the word. An ended sentence also lists rivals under "This sentence" that are all refused. This bears on the open question in NOTES.md.
- **Once another program changes the file, nothing more is saved.** Start two copies, write in the first, and then write and spell a word in the second. The second warns, prints its sentences and exits with 1, as NOTES.md says. But its pins and its list of spelled words are lost, and its sentences can't be pasted back. Should it save to another file?
- **Some texts lose ordinary words without a warning.** With the text "I donʼt know." (U+02BC for the apostrophe), `3668` reads "Eoot". With an invisible U+200C inside "office", `633423` reads "Ofeiae".
- **A word can't end in an apostrophe, and trying learns another word.** Type `dogs*dogs'` and press Enter. It pins and learns "dog's".
