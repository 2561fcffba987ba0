// Chooses the likeliest reading of a whole sentence.
import ./lexicon { Lexicon }
import ./search { Cost, Layer, cost_from, is_lattice, is_path, width }
import ./word { Word }

// The surprise of each word after the one before it, added up from position `at` to the end.
pub spec fn surprise_from(known: Lexicon, words: [Word], at: Int) -> Int {
  decreases words.size - at

  if not (0 <= at < words.size) { return 0 }
  previous = if at == 0 { none } else { words[at - 1] }
  (surprise_if_any(known, previous, words[at]) else 0) + surprise_from(known, words, at + 1)
}

// To a proof, this is none where `surprise` would panic. The program never calls it.
fn surprise_if_any(known: Lexicon, previous: Word?, next: Word) -> Cost? {
  known.surprise(previous, next)
}

pub spec fn is_chosen_from(words: [Word], choices: [List<Word>]) -> Bool {
  words.size == choices.size and every at in 0..choices.size { choices[at].has(words[at]) }
}

// Takes the choices for each word of a sentence, and returns one of each.
pub fn likeliest(known: Lexicon, choices: [List<Word>]) -> List<Word> {
  proved require every column in choices { column.size > 0 }
  claim is_chosen_from(result, choices)
  claim every other: List<Word> {
    if is_chosen_from(other, choices) {
      surprise_from(known, result, 0) <= surprise_from(known, other, 0)
    }
  }

  layers = lattice(known, choices)
  path = search.cheapest_path(layers)
  words = List.filled_by(choices.size, at => choices[at][path[at]])
  proof cost_is_surprise(known, choices, layers, path, words, 0)
  prove every other: List<Word> {
    if is_chosen_from(other, choices) {
      surprise_from(known, words, 0) <= surprise_from(known, other, 0)
    }
  } by {
    cost_is_surprise(known, choices, layers, path_of(other, choices), other, 0)
  }

  words
}

// Each step in the lattice costs the surprise of its pair of words.
spec fn has_surprises(layers: [Layer], known: Lexicon, choices: [List<Word>]) -> Bool {
  layers.size == choices.size and every at in 0..choices.size {
    if at == 0 {
      layers[0].size == 1 and is_row(layers[0][0], known, none, choices[0])
    } else {
      layers[at].size == choices[at - 1].size and every from, previous in choices[at - 1] {
        is_row(layers[at][from], known, previous, choices[at])
      }
    }
  }
}

spec fn is_row(row: [Cost], known: Lexicon, previous: Word?, column: [Word]) -> Bool {
  row.size == column.size
    and every to, next in column { surprise_if_any(known, previous, next) == row[to] }
}

fn lattice(known: Lexicon, choices: [List<Word>]) -> List<Layer> {
  proved require every column in choices { column.size > 0 }
  claim result.size == choices.size and is_lattice(result)
  claim every at in 0..choices.size { width(result[at]) == choices[at].size }
  claim has_surprises(result, known, choices)

  List.filled_by(choices.size, at => {
    if at == 0 { return [surprises(known, none, choices[0])] }
    choices[at - 1].map(previous => surprises(known, previous, choices[at]))
  })
}

fn surprises(known: Lexicon, previous: Word?, column: [Word]) -> List<Cost> {
  claim is_row(result, known, previous, column)

  column.map(next => known.surprise(previous, next))
}

// The position of each word among its choices.
spec fn path_of(words: [Word], choices: [List<Word>]) -> [Size] {
  range_list(0, min(words.size, choices.size))
    .map(at => Size.of(choices[at].find(words[at]) else 0) else 0)
}

// A path costs as much as the words along it surprise.
proof fn cost_is_surprise(
  known: Lexicon,
  choices: [List<Word>],
  layers: [Layer],
  path: [Size],
  words: [Word],
  at: Int,
) {
  require has_surprises(layers, known, choices), 0 <= at <= choices.size
  require path.size == choices.size, words.size == choices.size
  require every each in 0..choices.size { choices[each].get(path[each]) == words[each] }
  claim cost_from(layers, path, at) == surprise_from(known, words, at)

  decreases choices.size - at

  if at < choices.size {
    cost_is_surprise(known, choices, layers, path, words, at + 1)
    from = if at == 0 { 0 } else { path[at - 1] }
    previous = if at == 0 { none } else { words[at - 1] }
    prove surprise_if_any(known, previous, words[at]) == layers[at][from][path[at]]
  }
}
