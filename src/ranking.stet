// The order of completions.

// An entry's place among those with as many typos. Entries get rising serial numbers as they're
// stored, so no two have the same standing.
pub data Standing { weight: Int, serial: Int }

// Every entry beats this, so it's the best of none.
pub const no_standing = Standing { weight: Int.min_value(), serial: Int.max_value() }

pub fn Standing.beats(self, other: Standing) -> Bool {
  (@weight > other.weight) | ((@weight == other.weight) & (@serial < other.serial))
}

pub fn Standing.or_better(self, other: Standing) -> Standing {
  if other.beats(self) { other } else { self }
}

// A completion's place among all the others.
pub data Rank { typos: Size, standing: Standing }

pub fn Rank.beats(self, other: Rank) -> Bool {
  @typos < other.typos or (@typos == other.typos and @standing.beats(other.standing))
}
