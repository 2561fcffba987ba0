// All that the program knows, and what the writer can do to it. This knows nothing of the screen.
import ./keypad { Key }
import ./lexicon { Lexicon }
import ./notepad { Command, Notepad }
import ./sentence { Refusal, Slot }
import ./spelling { NotOnKey, Spelling }
import ./word { Word }

// A word that changed its reading because of something that was done to another.
pub data Flicker { at: Size, was: Word, now: Word }

// What the last key did, which shows until the next.
pub data Feedback { pressed: Key? = none, flickers: List<Flicker> = [], notice: Text = "" }

pub type App {
  pub readonly known: Lexicon,
  pub readonly pad: Notepad,
  pub readonly spelling: Spelling? = none,
  pub readonly feedback: Feedback = Feedback {},
}

table explain(refusal: Refusal) -> Str {
  :ended      => "This sentence has ended. Enter reopens it."
  :pinned     => "This word is pinned. Enter unpins it."
  :no_word    => "Type a word first."
  :wrong_keys => "That word has other keys."
}

pub fn App.new(take known: Lexicon) -> App { App { known, pad: Notepad.new() } }

pub fn App.obey(edit self, command: Command) {
  line = @pad.line
  before = @pad.current().slots
  @feedback = Feedback { pressed: if command is :press(key) { key } else { none } }
  @pad.obey(@known, command) catch refusal { @feedback.notice = explain(refusal) }
  if @pad.line == line { @feedback.flickers = flickers(before, @pad.current().slots) }
}

// A command changes one slot at most, so the others line up from the front or from the back.
fn flickers(before: [Slot], after: [Slot]) -> List<Flicker> {
  var found = List<Flicker>(), is_past_change = false
  for at, now in after {
    is_past_change = is_past_change or before.get(at)?.keys != now.keys
    was = before.get(if is_past_change { at + before.size - after.size } else { at }) else continue
    if was.keys == now.keys and was.word != now.word and not now.is_pinned {
      found.push(Flicker { at, was: was.word, now: now.word })
    }
  }

  found
}

// Pins the reading that's `step` places on from the one that's showing.
pub fn App.pin_another(edit self, step: Int) {
  slot = @pad.focused_slot() else return @refuse(:no_word)
  offers = @known.offers(slot.keys)
  next = if offers.find(slot.word) is some(at) { (at + step).floor_mod(offers.size) } else { 0 }
  @obey(:pin(offers[next]))
}

// Reopens an ended sentence, and otherwise pins or unpins a word.
pub fn App.toggle(edit self) {
  if @pad.current().mark is not none { return @obey(:reopen) }
  slot = @pad.focused_slot() else return @refuse(:no_word)
  @obey(if slot.is_pinned { :unpin } else { :pin(slot.word) })
}

pub fn App.start_spelling(edit self) {
  if @pad.current().mark is not none { return @refuse(:ended) }
  slot = @pad.focused_slot() else return @refuse(:no_word)
  @spelling = Spelling.new(slot)
  @feedback = Feedback {}
}

pub fn App.spell(edit self, change: fn(edit Spelling) fails NotOnKey) {
  @feedback = Feedback {}
  if edit @spelling is some(draft) {
    change(edit draft) catch e {
      @feedback.notice = "This letter was typed on {e.key.digit}, so it's one of {e.key.letters}."
    }
  }
}

pub fn App.cancel_spelling(edit self) {
  @spelling = none
  @feedback = Feedback {}
}

// Pins the word that was spelled, and offers it from now on.
pub fn App.finish_spelling(edit self) {
  draft = @spelling.take() else return
  @known.learn(draft.word)
  @obey(:pin(draft.word))
  @pad.reread(@known)
}

fn App.refuse(edit self, refusal: Refusal) { @feedback = Feedback { notice: explain(refusal) } }
