import random
import unicode
import ./model

fn tokens(text: Str) -> Text {
  var shown = List<Text>()
  each_token(text, token => shown.push(match token {
    :word(found) => found.text()
    :sentence_end => "."
    :interruption => "/"
  }))

  shown.join(" ")
}

test "sentences end at their marks and at a blank line" {
  expect tokens("Go home! Now?") == "go home . now ."
  expect tokens("A title\r\n \r\nOne line,\r\nand the next") == "a title . one line and the next"
}

test "curly apostrophes and accents are typed as plain ones" {
  expect tokens("“Don’t” café cafe\u{301} NAÏVE") == "don't cafe cafe naive"
}

test "what can't be typed separates its neighbors" {
  expect tokens("room 101 is; дом r2d2 well-fed") == "room / is / / / well fed"
}

test "a number separates its neighbors, however it's written" {
  expect tokens("add {each("2", "½", "٤", "Ⅳ")} cups") == "add / cups"
}

test "only a letter, a number or one of eight marks comes between two words" {
  for code in 0..0x20000 {
    char = Char.of(u32(code)) else continue
    is_word_or_number = unicode.category(char).label[0] is 'L' | 'N' and char != '\u{2BC}'
    parts_them = is_word_or_number or ".!?…;:()".chars.has(char)
    expect (char, tokens("go {char} home") != "go home") == (char, parts_them)
  }
}

test "a text reads the same with soft hyphens anywhere in it" (seed: u64, ending: Text) {
  var rng = random.new(seed), hyphenated = ""
  plain = model.prose_of(model.draw_pieces(edit rng)) + ending.replace("\u{AD}", "")
  for char in plain.chars {
    hyphenated.add("\u{AD}".repeat(rng.below(3)))
    hyphenated.push_char(char)
  }

  expect tokens(hyphenated) == tokens(plain)
}

// Unicode's category Cf, apart from the zero-width space.
fn format_characters() -> List<Char> {
  var found = List<Char>()
  for code in 0..0x110000 {
    char = Char.of(u32(code)) else continue
    if unicode.category(char).label == "Cf" and code != 0x200B { found.push(char) }
  }

  found
}

test "a text reads the same with any format character at any place in it" {
  plain = "Don't go,\r\n \r\ncafe\u{301} r2 'home'; дом.".char_list().map(char => "{char}")
  expected = tokens(plain.join(""))
  for char in format_characters() {
    for at in 0..=plain.size {
      marked = plain[..at].join("") + "{char}" + plain[at..].join("")
      expect (char, at, tokens(marked)) == (char, at, expected)
    }
  }
}

test "a text reads the same with any kind of apostrophe, wherever those are" (seed: u64) {
  var rng = random.new(seed), plain = ""
  for char in model.prose_of(model.draw_pieces(edit rng)).chars {
    if rng.below(4) == 0 { plain.add("'") }
    plain.push_char(char)
  }

  expect tokens(plain.replace("'", each("’", "\u{2BC}"))) == tokens(plain)
}

test "any text gives only words that have letters" (text: Text) {
  each_token(text, token => {
    if token is :word(found) { expect not found.letters.is_empty() }
  })
}
