// The order of completions.

// An entry's place among those with as many typos. Entries get rising serial numbers as they're
// stored, so no two have the same standing.
pub data Standing { weight: Int, serial: Int }

pub fn Standing.beats(self, other: Standing) -> Bool {
  @weight > other.weight or (@weight == other.weight and @serial < other.serial)
}

// A completion's place among all the others.
pub data Rank { typos: Size, standing: Standing }

pub fn Rank.beats(self, other: Rank) -> Bool {
  @typos < other.typos or (@typos == other.typos and @standing.beats(other.standing))
}
