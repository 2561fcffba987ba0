// The sentences and the cursor, and what each command does to them.
import ./keypad { Key }
import ./lexicon { Lexicon }
import ./promises
import ./sentence { Mark, Refusal, Revision, Sentence, Slot }
import ./word { Word, matches }

// A place in a sentence: on a word, or in the gap before one. The last gap is before no word.
pub type Spot = on(Size) | before(Size)

pub type Notepad {
  pub readonly sentences: List<Sentence>,
  pub readonly line: Size,  // the sentence that has the cursor
  pub readonly spot: Spot,
}
  claim @line < @sentences.size and is_within(@spot, @sentences[@line].slots.size)

spec fn is_within(spot: Spot, size: Int) -> Bool {
  match spot {
    :on(at) => at < size
    :before(at) => at <= size
  }
}

pub type Move = left | right | sentence_start | previous_sentence | next_sentence | notes_end

pub type Command =
  | press(Key)
  | space
  | backspace
  | pin(Word)
  | unpin
  | end(Mark)
  | reopen
  | toggle_aside
  | move(Move)

pub fn Notepad.new() -> Notepad {
  Notepad { sentences: [Sentence.new()], line: 0, spot: :before(0) }
}

// Returns a notepad with the cursor at the end, in an unfinished sentence.
pub fn Notepad.restore(take sentences: List<Sentence>) -> Notepad {
  claim (old sentences).is_prefix_of(result.sentences)

  if sentences.is_empty() or sentences[sentences.size - 1].mark is not none {
    sentences.push(Sentence.new())
  }

  line = sentences.size - 1
  Notepad { line, spot: :before(sentences[line].slots.size), sentences }
}

pub fn Notepad.current(self) -> read Sentence { @sentences[@line] }

// Returns the position of the word that a pin would be for, which is at the cursor or just before.
// Before the first word, it's that one.
pub fn Notepad.focus(self) -> Size? {
  // Wherever the cursor is in a sentence that has words, she can work on one that it touches.
  claim (result is none) == @current().slots.is_empty()
  claim if result is some(at) {
    at < @current().slots.size
      and (@spot == :on(at) or @spot == :before(at) or @spot == :before(at + 1))
  }

  match @spot {
    :on(at) => at
    :before(at) => if @current().slots.is_empty() { none } else { max(at - 1, 0) }
  }
}

pub fn Notepad.focused_slot(self) -> read Slot? { @current().slots.get(try @focus()) }

// Returns a line for each sentence.
pub fn Notepad.text(self) -> Text {
  @sentences.filter(each => not each.slots.is_empty()).map(each => each.text()).join("\n")
}

// Returns what each sentence teaches.
pub fn Notepad.lessons(self) -> List<List<Word>> { @sentences.map(each => each.lesson()) }

// Fails with a Refusal if the command doesn't apply where the cursor is.
pub fn Notepad.obey(edit self, known: Lexicon, command: Command) {
  // No sentence is lost, and only the one with the cursor can change.
  claim @sentences.size >= (old @sentences).size
  claim @sentences.size == (old @sentences).size
    or @sentences[(old @sentences).size..] == [Sentence.new()]
  claim every other in 0..(old @sentences).size {
    other == old @line or @sentences[other] == (old @sentences)[other]
  }

  claim promises.keeps_ended(old self, self, may_reopen: command is :reopen)
  claim promises.keeps_pins(old self, self, may_repin: command is :pin(_) | :unpin)
  claim promises.keeps_keys(old self, self, may_type: command is :press(_) | :backspace)
  claim promises.keeps_open(old self, self, may_end: command is :end(_))
  claim promises.keeps_aside(old self, self, may_toggle: command is :toggle_aside)
  claim if promises.shows_likeliest(known, old self) { promises.shows_likeliest(known, self) }
  claim if fails { self == old self }

  // Ending freezes the very words that were showing.
  claim if command is :end(mark) {
    succeeds == ((old self).current().mark is none and (old self).current().slots.size > 0)
      and @sentences[old @line].slots == (old self).current().slots
      and (fails or @sentences[old @line].mark == mark)
  }

  // An open sentence takes any key, which goes on the end of the word at the cursor or starts one.
  claim if command is :press(key) and (old self).current().mark is none {
    succeeds
      and @focused_slot() is some(now)
      and if (old @spot) is :on(_)
          and (old self).focused_slot() is some(was)
          and not was.is_pinned {
            @spot == old @spot and now.keys == was.keys + [key]
          } else {
            @current().slots.size == (old self).current().slots.size + 1 and now.keys == [key]
          }
  }

  // Any word that has the right keys can be pinned.
  claim if command is :pin(chosen)
      and (old self).current().mark is none
      and (old self).focused_slot() is some(was)
      and matches(chosen, was.keys) {
    succeeds and @focused_slot() is some(now) and now.is_pinned and now.word == chosen
  }

  match command {
    :press(key) => @press(known, key)
    :space => if @spot is :on(at) { @spot = :before(at + 1) }
    :backspace => @backspace(known)
    :pin(chosen) => @revise_focus(known, :pin(chosen))
    :unpin => @revise_focus(known, :unpin)
    :end(mark) => @end(mark)
    :reopen => @sentences[@line].reopen(known)
    :toggle_aside => @sentences[@line].toggle_aside()
    :move(move) => @move(move)
  }
}

// Makes the cursor's sentence read as these words, or fails with a Refusal.
pub fn Notepad.adopt(edit self, known: Lexicon, words: [Word]) {
  claim succeeds == sentence.can_adopt((old self).current(), words)
  claim promises.takes_whole(old self, self, words)
  claim if promises.shows_likeliest(known, old self) { promises.shows_likeliest(known, self) }
  claim @lessons() == (old self).lessons()

  @sentences[@line].adopt(known, words)
}

// Reads each unfinished sentence again, for when the odds have changed.
pub fn Notepad.reread(edit self, known: Lexicon) {
  claim @sentences.size == (old @sentences).size
  claim every line, before in old @sentences { is_reread(before, @sentences[line]) }
  claim promises.shows_likeliest(known, self)
  claim @lessons() == (old self).lessons()

  for edit each in @sentences {
    if each.mark is none { each.reread(known) }
  }
}

spec fn is_reread(before: Sentence, after: Sentence) -> Bool {
  if before.mark is not none { return after == before }
  after.mark is none
    and after.is_aside == before.is_aside
    and after.slots.size == before.slots.size
    and every at in 0..before.slots.size { sentence.is_kept(before.slots[at], after.slots[at]) }
}

fn Notepad.revise_focus(edit self, known: Lexicon, revision: Revision) {
  proved require revision is :pin(_) | :unpin

  at = @focus() else fail Refusal.no_word
  @sentences[@line].revise(known, at, revision)
}

// A pinned word is finished, so a key that's pressed on one starts the next word.
fn Notepad.press(edit self, known: Lexicon, key: Key) {
  (at, revision) = match @spot {
    :on(at) if @current().slots[at].is_pinned => (at + 1, Revision.start(key))
    :on(at) => (at, Revision.extend(key))
    :before(at) => (at, Revision.start(key))
  }

  @sentences[@line].revise(known, at, revision)
  @spot = :on(at)
}

fn Notepad.backspace(edit self, known: Lexicon) {
  :on(at) = @spot else return @move(:left)
  is_last_key = @current().slots[at].keys.size == 1
  @sentences[@line].revise(known, at, :erase_key)
  if is_last_key { @spot = :before(at) }
}

// The last sentence is always an unfinished one, and writing goes on there.
fn Notepad.end(edit self, mark: Mark) {
  @sentences[@line].end(mark)
  if @line == @sentences.size - 1 { @sentences.push(Sentence.new()) }
  @move(:notes_end)
}

fn Notepad.move(edit self, move: Move) {
  claim @sentences == old @sentences

  last_line = @sentences.size - 1
  (line, spot) = match move {
    :left => @place_to_left()
    :right => @place_to_right()
    :sentence_start => (@line, Spot.before(0))
    :previous_sentence => @end_of(max(@line - 1, 0))
    :next_sentence => @end_of(min(@line + 1, last_line))
    :notes_end => @end_of(last_line)
  }

  @line = line
  @spot = spot
}

fn Notepad.place_to_left(self) -> (Size, Spot) {
  match @spot {
    :on(at) | :before(at) if at > 0 => (@line, :on(at - 1))
    else => if @line > 0 { @end_of(@line - 1) } else { (@line, @spot) }
  }
}

fn Notepad.place_to_right(self) -> (Size, Spot) {
  next = match @spot {
    :on(at) => at + 1
    :before(at) => at
  }

  if next < @current().slots.size { return (@line, :on(next)) }
  if @spot is :on(_) and @current().mark is none { return @end_of(@line) }
  if @line == @sentences.size - 1 { return (@line, @spot) }
  (@line + 1, if @sentences[@line + 1].slots.is_empty() { :before(0) } else { :on(0) })
}

fn Notepad.end_of(self, line: Size) -> (Size, Spot) {
  size = @sentences[line].slots.size
  (line, if @sentences[line].mark is none { :before(size) } else { :on(size - 1) })
}
