// The rivals that outlast their sentences: the funniest so far, and those that she has kept.
import ./rivals { Rival }

const collection_size = 10

pub type Album {
  pub readonly collected: List<Rival> = [],  // funniest first
  pub readonly kept: List<Rival> = [],       // oldest first
}

pub fn Album.new() -> Album { Album {} }

pub fn Album.restore(take collected: List<Rival>, take kept: List<Rival>) -> Album {
  Album { collected, kept }
}

pub fn Album.has_kept(self, rival: Rival) -> Bool { @kept.any(other => other.words == rival.words) }

// Adds a rival if it's among the funniest so far. In a tie, the newer one wins. One that's
// collected again keeps its place, though the odds may have changed its wit since.
pub fn Album.collect(edit self, rival: Rival) {
  claim @kept == old @kept

  if edit @collected.first_where(other => other.words == rival.words) is some(earlier) {
    earlier = rival.with_wit(earlier.wit)
    return
  }

  @collected.insert(0, rival)
  @collected.sort_by(each => -each.wit)
  @collected.truncate(collection_size)
}

pub fn Album.keep(edit self, rival: Rival) {
  claim @has_kept(rival)
  claim every other in old @kept { @kept.has(other) }

  if not @has_kept(rival) { @kept.push(rival) }
}

pub fn Album.let_go(edit self, rival: Rival) {
  claim not @has_kept(rival)
  claim every other in old @kept { other.words == rival.words or @kept.has(other) }

  @kept.retain(other => other.words != rival.words)
}
