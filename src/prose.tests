import random
import unicode
import ./model

fn tokens(text: Str) -> Text {
  var shown = List<Text>()
  each_token(text, token => shown.push(match token {
    :word(found) => found.text()
    :sentence_end => "."
    :interruption => "/"
  }))

  shown.join(" ")
}

test "sentences end at their marks and at a blank line" {
  expect tokens("Go home! Now?") == "go home . now ."
  expect tokens("A title\r\n \r\nOne line,\r\nand the next") == "a title . one line and the next"
}

test "curly apostrophes and accents are typed as plain ones" {
  expect tokens("“Don’t” café cafe\u{301} NAÏVE") == "don't cafe cafe naive"
}

test "what can't be typed separates its neighbors" {
  expect tokens("room 101 is; дом r2d2 well-fed") == "room / is / / / well fed"
}

test "a number separates its neighbors, however it's written" {
  expect tokens("add {each("2", "½", "٤", "Ⅳ")} cups") == "add / cups"
}

test "only a letter, a number or one of eight marks comes between two words" {
  for code in 0..0x20000 {
    char = Char.of(u32(code)) else continue
    is_word_or_number = unicode.category(char).label[0] is 'L' | 'N'
    parts_them = is_word_or_number or ".!?…;:()".chars.has(char)
    expect (char, tokens("go {char} home") != "go home") == (char, parts_them)
  }
}

test "a text reads the same with soft hyphens anywhere in it" (seed: u64, ending: Text) {
  var rng = random.new(seed), hyphenated = ""
  plain = model.prose_of(model.draw_pieces(edit rng)) + ending.replace("\u{AD}", "")
  for char in plain.chars {
    hyphenated.add("\u{AD}".repeat(rng.below(3)))
    hyphenated.push_char(char)
  }

  expect tokens(hyphenated) == tokens(plain)
}

test "any text gives only words that have letters" (text: Text) {
  each_token(text, token => {
    if token is :word(found) { expect not found.letters.is_empty() }
  })
}
