// Splits ordinary text into the words that the keys can type.
import unicode
import ./word { Word }

const zero_width_space = '\u{200B}'
const modifier_apostrophe = '\u{2BC}'

pub type Token =
  | word(Word)
  | sentence_end
  | interruption  // The words on either side of this aren't a pair.

// Calls `visit` with each token, in order.
pub fn each_token(text: Str, visit: fn(Token)) {
  var run = "", is_line_blank = true
  for written in text.chars {
    if is_ignored(written) { continue }
    char = if written == '’' or written == modifier_apostrophe { '\'' } else { written }
    if is_in_word(char) {
      run.push_char(char)
    } else {
      end_run(edit run, visit)
      if char is '.' | '!' | '?' | '…' or (char == '\n' and is_line_blank) { visit(:sentence_end) }
      if char is ';' | ':' | '(' | ')' or is_number(char) { visit(:interruption) }
    }

    is_line_blank = char == '\n' or (is_line_blank and char.is_space())
  }

  end_run(edit run, visit)
}

// A format character, such as a soft hyphen, only says how to lay out the text around it.
fn is_ignored(char: Char) -> Bool {
  unicode.category(char) is :format and char != zero_width_space
}

fn is_in_word(char: Char) -> Bool {
  char == '\'' or unicode.is_letter(char) or char.is_digit() or is_accent(char)
}

fn is_number(char: Char) -> Bool {
  unicode.category(char) is :decimal_number | :letter_number | :other_number
}

fn is_accent(char: Char) -> Bool { unicode.category(char) is :nonspacing_mark }

// A run that can't be typed, such as a number or a word in another alphabet, is an interruption.
// One with no letter or digit, such as a closing quotation mark, is nothing.
fn end_run(edit run: Text, visit: fn(Token)) {
  if run.chars.any(char => unicode.is_letter(char) or char.is_digit()) {
    if not run.is_ascii() { run = without_accents(run) }
    visit(if Word.parse(run) is some(found) { :word(found) } else { :interruption })
  }

  run.clear()
}

fn without_accents(text: Str) -> Text {
  var plain = ""
  for char in unicode.nfkd(text).chars {
    if not is_accent(char) { plain.push_char(char) }
  }

  plain
}
