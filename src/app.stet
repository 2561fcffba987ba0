// All that the program knows, and what the writer can do to it. This knows nothing of the screen.
import ./album { Album }
import ./keypad { Key }
import ./lexicon { Lexicon }
import ./notepad { Command, Notepad }
import ./promises { keeps_ended, keeps_keys, keeps_open, keeps_pins, keeps_rivals, shows_likeliest }
import ./rivals { Rival }
import ./sentence { Mark, Refusal, Sentence, Slot }
import ./spelling { Slip, Spelling }
import ./word { Word }

// A word that changed its reading because of something that was done to another.
pub data Flicker { at: Size, was: Word, now: Word }

// Something that she needs to be told. src/wording.stet puts it into words.
pub type Notice =
  | refused(Refusal)    // a change that she tried while writing
  | not_taken(Refusal)  // a rival
  | slipped(Slip)       // a key while spelling
  | no_other_reading
  | no_rivals
  | not_spelled
  | forgot(Word)
  | forgot_but_in_text(Word)
  | set_aside
  | brought_back

// What the last key did, which shows until the next.
pub data Feedback { pressed: Key? = none, flickers: List<Flicker> = [], notice: Notice? = none }

// While she's browsing, this has the position of the selected entry in the side pane, or none
// once she has let go of the last.
pub type Mode = writing | spelling(Spelling) | browsing(Size?)

// The parts of the side pane.
pub type Shelf = current | collected | kept

pub type App {
  pub readonly known: Lexicon,
  pub readonly pad: Notepad,
  pub readonly album: Album,
  pub readonly rivals: List<Rival>,  // to the sentence that has the cursor
  pub readonly mode: Mode = :writing,
  pub readonly feedback: Feedback = Feedback {},
}
  // Every unfinished sentence shows its likeliest reading.
  claim shows_likeliest(@known, @pad)

  // The lexicon has learned from the sentences that teach now, once each, and from no others.
  claim @known.has_learned_from(@pad.lessons())

  // The rivals under "This sentence" are never out of date.
  claim @rivals == rivals.funniest(@known, @pad.current())
  claim every rival in @rivals { rivals.is_rival_to(rival, @pad.current()) }

  // These cover any method that's added later too. The ones that are let off have narrower claims.
  claim every method except [obey, pin_unpin_or_reopen] {
    keeps_ended(old @pad, @pad, may_reopen: false)
  }
  claim every method except [obey] {
    keeps_keys(old @pad, @pad, may_type: false) and keeps_open(old @pad, @pad, may_end: false)
  }

  claim every method except [obey] { promises.keeps_aside(old @pad, @pad, may_toggle: false) }
  claim every method except [
    obey,
    pin_unpin_or_reopen,
    pin_another,
    finish_spelling,
    forget,
    take_selected,
  ] { @pad == old @pad }
  claim every method except [keep_selected, let_go_of_selected] { @album.kept == old @album.kept }
  claim every method except [obey, pin_unpin_or_reopen, finish_spelling, forget] {
    @known == old @known
  }
  claim every method except [finish_spelling, forget] {
    promises.knows_the_same(old @known, @known)
  }

pub fn App.new(take known: Lexicon) -> App { App.restore(known, Notepad.new(), Album.new()) }

// The text may not be the one that the notes were written with, so they're read again.
pub fn App.restore(take known: Lexicon, take pad: Notepad, take book: Album) -> App {
  claim result.album == book
  claim promises.knows_the_same(old known, result.known)
  claim keeps_ended(old pad, result.pad, may_reopen: false)
  claim keeps_pins(old pad, result.pad, may_repin: false)
  claim keeps_keys(old pad, result.pad, may_type: false)
  claim keeps_open(old pad, result.pad, may_end: false)
  claim promises.keeps_aside(old pad, result.pad, may_toggle: false)

  known.learn_from(pad.lessons())
  pad.reread(known)
  App { rivals: rivals.funniest(known, pad.current()), known, pad, album: book }
}

pub fn App.obey(edit self, command: Command) {
  claim keeps_ended(old @pad, @pad, may_reopen: command is :reopen)
  claim keeps_pins(old @pad, @pad, may_repin: command is :pin(_) | :unpin)
  claim keeps_keys(old @pad, @pad, may_type: command is :press(_) | :backspace)
  claim keeps_open(old @pad, @pad, may_end: command is :end(_))
  claim promises.keeps_aside(old @pad, @pad, may_toggle: command is :toggle_aside)
  claim command is :end(_) | :reopen | :toggle_aside or @known == old @known

  // Ending freezes the very words that were showing.
  spec was = (old @pad).current()
  claim if command is :end(mark) and was.mark is none and was.slots.size > 0 {
    @pad.sentences[old @pad.line].slots == was.slots and @pad.sentences[old @pad.line].mark == mark
  }

  // Setting aside always works on a sentence that has words, and leaves them and the cursor alone.
  claim if command is :toggle_aside {
    @pad.line == old @pad.line
      and @pad.spot == old @pad.spot
      and @pad.current().is_aside == (not was.is_aside and was.slots.size > 0)
      and @pad.current().slots == was.slots
  }

  line = @pad.line
  earlier = copy @pad.current()
  @pad.obey(@known, command) catch refusal { return @refuse(refusal) }
  if command is :end(mark) { collect_top(edit @album, @rivals, mark) }
  has_new_odds = relearn(edit @known, earlier, @pad.sentences[line])
  proof lexicon.replacing_is_relearning(
    old @known,
    @known,
    (old @pad).lessons(),
    @pad.lessons(),
    line,
  )

  // Only the sentence where the cursor lands flickers, so it's compared with its own earlier words.
  // If that's another sentence, the command left it alone, and it still has them.
  before = if @pad.line == line { earlier.slots } else { @pad.current().slots }
  flickers = catch_up(@known, edit @pad, edit @rivals, before, has_new_odds)
  @feedback = feedback_on(command, @pad.current(), flickers)
}

// This takes the rivals from before the sentence ended, so that its own lesson has no say.
fn collect_top(edit book: Album, shown: [Rival], mark: Mark) {
  if shown.first() is some(top) { book.collect(top.with_mark(mark)) }
}

// Follows a change in what one sentence teaches, and returns whether there was any.
fn relearn(edit known: Lexicon, was: Sentence, now: Sentence) -> Bool {
  (taught, lesson) = (was.lesson(), now.lesson())
  if lesson == taught { return false }
  known.replace_lesson(taught, lesson)
  true
}

fn feedback_on(command: Command, current: Sentence, take flickers: List<Flicker>) -> Feedback {
  match command {
    :press(key) => Feedback { flickers, pressed: key }
    :toggle_aside if current.is_aside => Feedback { flickers, notice: :set_aside }
    :toggle_aside => Feedback { flickers, notice: :brought_back }
    else => Feedback { flickers }
  }
}

// Every change to the notes or the lexicon ends here. This brings the readings and the rivals up to
// date, and returns how the cursor's sentence differs from `before`. A sentence that's edited reads
// itself again, so the others need that only if the odds have changed.
//
// It can't be a method, since App's claims don't hold until it has run.
fn catch_up(
  known: Lexicon,
  edit pad: Notepad,
  edit shown: List<Rival>,
  before: [Slot],
  has_new_odds: Bool,
) -> List<Flicker> {
  if has_new_odds { pad.reread(known) }
  shown = rivals.funniest(known, pad.current())
  flickers_since(before, pad)
}

// A word only comes or goes at the cursor, so those before it line up from the front, and the
// rest from the back.
fn flickers_since(before: [Slot], pad: Notepad) -> List<Flicker> {
  after = pad.current().slots
  cursor = match pad.spot {
    :on(at) | :before(at) => at
  }

  shift = after.size - before.size
  var found = List<Flicker>()
  for at, now in after {
    if shift > 0 and at == cursor { continue }
    was = before[if at < cursor { at } else { at - shift }]
    if was.keys == now.keys and was.word != now.word and not now.is_pinned {
      found.push(Flicker { at, was: was.word, now: now.word })
    }
  }

  found
}

// Pins the reading that's `step` places on from the one that's showing.
pub fn App.pin_another(edit self, step: Int) {
  claim keeps_pins(old @pad, @pad, may_repin: true)
  claim promises.keeps_pins_from_guesses(@known, old @pad, @pad)

  if @pad.current().mark is not none { return @refuse(:ended) }
  slot = @pad.focused_slot() else return @refuse(:no_word)
  if slot.is_stranded(@known) { return @tell(:no_other_reading) }
  offers = @known.offers(slot.keys)
  next = if offers.find(slot.word) is some(at) { (at + step).floor_mod(offers.size) } else { 0 }
  @obey(:pin(offers[next]))
}

// Reopens an ended sentence, and otherwise pins or unpins a word.
pub fn App.pin_unpin_or_reopen(edit self) {
  claim keeps_ended(old @pad, @pad, may_reopen: true)
  claim keeps_pins(old @pad, @pad, may_repin: (old @pad).current().mark is none)

  if @pad.current().mark is not none { return @obey(:reopen) }
  slot = @pad.focused_slot() else return @refuse(:no_word)
  @obey(if slot.is_pinned { :unpin } else { :pin(slot.word) })
}

pub fn App.start_spelling(edit self) {
  claim if @pad.current().mark is none and @pad.focused_slot() is some(slot) {
    @mode is :spelling(draft) and draft.keys == slot.keys
  }

  if @pad.current().mark is not none { return @refuse(:ended) }
  slot = @pad.focused_slot() else return @refuse(:no_word)
  @mode = :spelling(Spelling.new(slot))
  @feedback = Feedback {}
}

pub fn App.spell(edit self, change: fn(edit Spelling) fails Slip) {
  @feedback = Feedback {}
  if edit @mode is :spelling(draft) {
    change(edit draft) catch slip { @feedback.notice = :slipped(slip) }
  }
}

pub fn App.resume_writing(edit self) {
  @mode = :writing
  @feedback = Feedback {}
}

// Pins the word that was spelled, and offers it from now on.
pub fn App.finish_spelling(edit self) {
  claim keeps_pins(old @pad, @pad, may_repin: true)

  // The word is now known and hers, and none is forgotten.
  claim if (old @mode) is :spelling(spelled) { @known.knows(spelled.word) }
  claim if (old @mode) is :spelling(spelled) { @known.spelled.has(spelled.word) }
  claim promises.keeps_words(old @known, @known, forgotten: none)

  :spelling(draft) = replace(edit @mode, :writing) else return
  before = @pad.current().slots
  @feedback = Feedback {}
  @pad.obey(@known, :pin(draft.word)) catch refusal { @refuse(refusal) }
  @known.add_spelled(draft.word)
  @feedback.flickers = catch_up(@known, edit @pad, edit @rivals, before, has_new_odds: true)
}

// Forgets the word that a pin would be for, if she spelled it.
pub fn App.forget(edit self) {
  claim keeps_pins(old @pad, @pad, may_repin: false)
  claim @album == old @album

  // That word is no longer hers, and no other is forgotten.
  spec focused = (old @pad).focused_slot()?.word
  claim if focused is some(word) { not @known.spelled.has(word) }
  claim promises.keeps_words(old @known, @known, forgotten: focused)

  own = copy @pad.focused_slot()?.word else return @refuse(:no_word)
  if not @known.spelled.has(own) { return @tell(:not_spelled) }
  before = @pad.current().slots
  @known.forget(own)
  @feedback = Feedback {
    flickers: catch_up(@known, edit @pad, edit @rivals, before, has_new_odds: true),
    notice: if @known.knows(own) { :forgot_but_in_text(own) } else { :forgot(own) },
  }
}

// Returns what the side pane lists, from the top.
pub fn App.pane_entries(self) -> List<(Shelf, Rival)> {
  @rivals.map(rival => (Shelf.current, rival))
    + @album.collected.map(rival => (Shelf.collected, rival))
    + @album.kept.reversed().map(rival => (Shelf.kept, rival))
}

pub fn App.selected_rival(self) -> Rival? {
  :browsing(some(at)) = @mode else return none
  @pane_entries()[at].1
}

// Moves the selection in the side pane by `step`. It starts at the top, and stops at either end.
// She can't enter an empty pane, but she stays in one that she has emptied.
pub fn App.browse(edit self, step: Int) {
  count = @pane_entries().size
  wanted = if @mode is :browsing(some(at)) { at + step } else { 0 }
  if count > 0 {
    @mode = :browsing(wanted.clamp(0, count - 1))
  } else if @mode is :browsing(_) {
    @mode = :browsing(none)
  }

  @feedback = Feedback { notice: if count == 0 { :no_rivals } else { none } }
}

pub fn App.keep_selected(edit self) {
  claim keeps_rivals(old @album, @album, let_go: none)
  claim if (old self).selected_rival() is some(rival) { @album.has_kept(rival) }

  if @selected_rival() is some(rival) { @album.keep(rival) }
  @feedback = Feedback {}
}

pub fn App.let_go_of_selected(edit self) {
  claim keeps_rivals(old @album, @album, let_go: (old self).selected_rival())
  claim if (old self).selected_rival() is some(rival) { not @album.has_kept(rival) }

  if @selected_rival() is some(rival) { @album.let_go(rival) }
  @browse(0)
}

// Makes the cursor's sentence read as the selected rival does, and goes back to writing.
pub fn App.take_selected(edit self) {
  claim keeps_pins(old @pad, @pad, may_repin: false)
  claim @album == old @album
  claim if (old self).selected_rival() is some(rival) {
    promises.takes_whole(old @pad, @pad, rival.words)
      and @mode
        == if sentence.can_adopt((old @pad).current(), rival.words) { :writing } else { old @mode }
  }

  rival = @selected_rival() else return
  before = @pad.current().slots
  @pad.adopt(@known, rival.words) catch refusal { return @tell(:not_taken(refusal)) }
  @mode = :writing
  @feedback = Feedback {
    flickers: catch_up(@known, edit @pad, edit @rivals, before, has_new_odds: false),
  }
}

fn App.tell(edit self, take notice: Notice) { @feedback = Feedback { notice } }

fn App.refuse(edit self, refusal: Refusal) { @tell(:refused(refusal)) }
