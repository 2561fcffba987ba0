// Chooses the likeliest reading of a whole sentence.
import ./lexicon { Lexicon }
import ./search { Layer, is_lattice, width }
import ./word { Word }

// Takes the choices for each word of a sentence, and returns one of each.
pub fn likeliest(known: Lexicon, choices: [List<Word>]) -> List<Word> {
  proved require every column in choices { column.size > 0 }
  claim result.size == choices.size
  claim every at in 0..choices.size { choices[at].has(result[at]) }

  path = search.cheapest_path(lattice(known, choices))
  List.filled_by(choices.size, at => choices[at][path[at]])
}

fn lattice(known: Lexicon, choices: [List<Word>]) -> List<Layer> {
  proved require every column in choices { column.size > 0 }
  claim result.size == choices.size and is_lattice(result)
  claim every at in 0..choices.size { width(result[at]) == choices[at].size }

  List.filled_by(choices.size, at => {
    if at == 0 { return [surprises(known, none, choices[0])] }
    choices[at - 1].map(previous => surprises(known, previous, choices[at]))
  })
}

fn surprises(known: Lexicon, previous: Word?, column: [Word]) -> List<search.Cost> {
  claim result.size == column.size

  column.map(next => known.surprise(previous, next))
}
