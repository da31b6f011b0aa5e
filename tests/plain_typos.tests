// Counts typos the slow and obvious way, for tests to compare with.

// Returns the typos between `typed` and each prefix of `key`, starting with the empty one.
pub fn typos_by_prefix(typed: [Char], key: [Char]) -> List<Int> {
  var grid = List.filled_by(typed.size + 1, i => List.filled_by(key.size + 1, j => i + j))
  for i in 1..=typed.size {
    for j in 1..=key.size {
      var ways: List<Int> = [grid[i - 1][j] + 1, grid[i][j - 1] + 1, grid[i - 1][j - 1] + 1]
      if typed[i - 1] == key[j - 1] { ways.push(grid[i - 1][j - 1]) }
      if i >= 2 and j >= 2 and typed[i - 2..i].reversed() == key[j - 2..j] {
        ways.push(grid[i - 2][j - 2] + 1)
      }

      grid[i][j] = ways.min() else panic("there are always three ways")
    }
  }

  grid[typed.size]
}

// Returns every word of up to `size` letters from a, b and c.
pub fn all_words(size: Int) -> List<Text> {
  if size == 0 { return [""] }
  [""] + all_words(size - 1).flat_map(word => ["a{word}", "b{word}", "c{word}"])
}
