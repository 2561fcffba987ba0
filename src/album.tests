import ./helpers { word_for }

fn rival_of(wit: Int) -> Rival {
  Rival.restore(List.filled(wit, word_for("bat")), List.filled(wit, word_for("cat")), none, wit)
    else panic("bat has the keys of cat")
}

test "only the funniest are collected, once each, but a kept one stays" {
  var book = Album.new()
  book.keep(rival_of(1))
  book.keep(rival_of(1))
  for wit in [1, 12, 2, 3, 4, 5, 6, 7, 8, 9, 10, 11, 12] { book.collect(rival_of(wit)) }
  expect book.collected.map(rival => rival.wit) == [12, 11, 10, 9, 8, 7, 6, 5, 4, 3]
  expect book.kept == [rival_of(1)]
}

test "a rival that's collected again keeps its place, whatever its wit is now" {
  var book = Album.new()
  for wit in [1, 2, 3] { book.collect(rival_of(wit)) }
  again = Rival.restore(rival_of(2).words, rival_of(2).meant, :question, each(-5, 2, 9))
  book.collect(again else panic("bat has the keys of cat"))
  expect book.collected.map(rival => rival.text()) == ["Bat bat bat", "Bat bat?", "Bat"]
  expect book.collected.map(rival => rival.wit) == [3, 2, 1]
}
