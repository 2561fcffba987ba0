// The notes as JSON. A word's keys aren't saved, since its letters give them.
import json { Json }
import ./album { Album }
import ./app { App }
import ./lexicon { Lexicon }
import ./notepad { Notepad }
import ./rivals { Rival }
import ./sentence { Mark, Sentence, Slot }
import ./word { Word }

data SavedWord { text: Text, is_pinned: Bool = false }
data SavedSentence { words: List<SavedWord>, mark: Mark?, is_aside: Bool = false }

// A rival's wit is negated to sort it, which the least Int can't be.
type Wit = Int where it > Int.min_value()

data SavedRival { words: List<Text>, meant: List<Text>, mark: Mark?, wit: Wit }

data Notes {
  sentences: List<SavedSentence>,
  spelled: List<Text>,
  collected: List<SavedRival>,
  kept: List<SavedRival>,
}

Notes is Json { is_saved = true }

pub data NotAWord { text: Text }
pub data NotARival { text: Text, meant: Text }

pub fn encode(state: App) -> Text {
  json.encode(Notes {
    sentences: state.pad.sentences.filter_map(each => saved_sentence(each)),
    spelled: texts(state.known.spelled.keys()),
    collected: state.album.collected.map(rival => saved_rival(rival)),
    kept: state.album.kept.map(rival => saved_rival(rival)),
  })
}

fn saved_sentence(original: Sentence) -> SavedSentence? {
  if original.slots.is_empty() { return none }
  words =
    original.slots.map(slot => SavedWord { text: slot.word.text(), is_pinned: slot.is_pinned })
  SavedSentence { words, mark: original.mark, is_aside: original.is_aside }
}

fn saved_rival(rival: Rival) -> SavedRival {
  SavedRival {
    words: texts(rival.words),
    meant: texts(rival.meant),
    mark: rival.mark,
    wit: rival.wit,
  }
}

fn texts(words: [Word]) -> List<Text> { words.map(each => each.text()) }

// Fails with a json.Error, NotAWord or NotARival.
pub fn decode(take known: Lexicon, contents: [u8]) -> App {
  notes = json.decode_saved<Notes>(contents)
  for own in words_from(notes.spelled) { known.add_spelled(own) }
  pad = Notepad.restore(notes.sentences.map(each => sentence_from(each)))
  book = Album.restore(
    notes.collected.map(each => rival_from(each)),
    notes.kept.map(each => rival_from(each)),
  )
  App.restore(known, pad, book)
}

fn sentence_from(stored: SavedSentence) -> Sentence {
  Sentence.restore(stored.words.map(each => slot_from(each)), stored.mark, stored.is_aside)
}

fn slot_from(stored: SavedWord) -> Slot {
  Slot.restore(word_from(stored.text), stored.is_pinned) else panic("a parsed word has a letter")
}

fn rival_from(stored: SavedRival) -> Rival {
  Rival.restore(words_from(stored.words), words_from(stored.meant), stored.mark, stored.wit)
    else fail NotARival { text: stored.words.join(" "), meant: stored.meant.join(" ") }
}

fn words_from(stored: [Text]) -> List<Word> { stored.map(text => word_from(text)) }

fn word_from(text: Str) -> Word { Word.parse(text) else fail NotAWord { text } }
