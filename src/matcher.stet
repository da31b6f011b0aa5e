// Compares what was typed with a path through the tree, one letter at a time.
//
// This is the usual table of edit distances, with a row for each prefix of the path and a column
// for each prefix of what was typed. Prefixes whose sizes differ by more than the allowed number of
// typos can't match, so a row keeps only the columns within that distance of its diagonal. A letter
// therefore costs the same however much was typed.
import ./typos { dead_end_is_final, distance, is_dead_end }

// `rows` can be longer than the path needs, since the rest are kept to be used again.
pub type Matcher {
  pub readonly typed: [Char],
  pub readonly allowed: Size,
  pub readonly path: List<Char>,
  rows: List<List<Int>>,
}

pub fn Matcher.new(typed: [Char], allowed: Size) -> Matcher {
  claim result.is_valid() and result.path.size == 0
  claim result.typed == typed and result.allowed == allowed

  // A slot to the left of column 0 is never read.
  top = List.filled_by(2 * allowed + 1, slot => slot - allowed)
  Matcher { typed, allowed, path: [], rows: [top] }
}

// Returns the number of letters in the path.
pub fn Matcher.depth(self) -> Size { @path.size }

// Whether the path is what was typed, give or take the allowed typos.
pub fn Matcher.is_match(self) -> Bool {
  claim if @is_valid() { result == (distance(@typed, @path) <= @allowed) }

  @cell(@path.size, @typed.size) <= @allowed
}

// Whether the path could still grow into a match if this letter came next. That takes a typo to
// spare, or else the very letter that was typed next.
pub fn Matcher.can_take(self, letter: Char) -> Bool {
  claim if @is_valid() and not result { is_dead_end(@typed, @path, letter, @allowed) }

  depth = @path.size
  row = @rows[depth]
  for column in max(depth - @allowed, 0)..min(depth + @allowed, @typed.size) + 1 {
    is_typed_next = column < @typed.size and @typed[column] == letter
    if row[column - depth + @allowed] + Int(not is_typed_next) <= @allowed { return true }
  }

  false
}

// Returns how many more typos are allowed after the path and the first `column` letters that were
// typed. It's negative if there are too many already.
pub fn Matcher.typos_to_spare(self, column: Int) -> Int {
  claim every spare: Int {
    if @is_valid() and @spares(column, spare) { result >= spare }
  }

  @allowed - @cell(@path.size, column)
}

// Adds a letter to the path.
pub fn Matcher.push(edit self, letter: Char) {
  claim if (old self).is_valid() { @is_valid() }
  claim @path == old @path + [letter]
  claim @typed == old @typed and @allowed == old @allowed

  @path.push(letter)
  depth = @path.size
  if depth == @rows.size { @rows.push(List.filled(2 * @allowed + 1, 0)) }

  for column in max(depth - @allowed, 0)..min(depth + @allowed, @typed.size) + 1 {
    // The row may hold another path's numbers, but each is replaced before it's read.
    invariant if (old self).is_valid() { @has_shape() and @is_right_until(depth, column) }

    @rows[depth][column - depth + @allowed] = @work_out(depth, column)
  }
}

// Shortens the path to `depth` letters.
pub fn Matcher.back_to(edit self, depth: Size) {
  claim if (old self).is_valid() { @is_valid() }
  claim @path == (old @path)[..min(depth, old @path.size)]
  claim @typed == old @typed and @allowed == old @allowed

  @path.truncate(depth)
}

// Returns the typos between the first `depth` letters of the path and the first `column` that were
// typed. If there are too many, it returns some number above `allowed`.
fn Matcher.cell(self, depth: Int, column: Int) -> Int {
  slot = column - depth + @allowed
  if 0 <= slot <= 2 * @allowed { @rows[depth][slot] } else { @allowed + 1 }
}

// Works out a cell from those above it and to its left.
fn Matcher.work_out(self, depth: Int, column: Int) -> Int {
  require 1 <= depth <= @path.size and 0 <= column <= @typed.size
  claim if @has_shape() and @is_right_until(depth, column) {
    min(result, @allowed + 1) == min(distance(@typed[..column], @path[..depth]), @allowed + 1)
  }

  if column == 0 { return depth }

  wanted = @path[depth - 1]
  given = @typed[column - 1]
  paired = @cell(depth - 1, column - 1) + Int(given != wanted)
  missing = @cell(depth - 1, column) + 1
  extra = @cell(depth, column - 1) + 1
  fewest = min(paired, min(missing, extra))
  if depth > 1 and column > 1 and given == @path[depth - 2] and wanted == @typed[column - 2] {
    return min(fewest, @cell(depth - 2, column - 2) + 1)
  }

  fewest
}

// Returns the size of the longest prefix of `key` that's a match, or none if no prefix is.
pub fn longest_match(typed: [Char], key: [Char], allowed: Size) -> Size? {
  claim if result is some(size) { size <= key.size and distance(typed, key[..size]) <= allowed }
  claim every size in 0..=key.size {
    if distance(typed, key[..size]) <= allowed { result is some(found) and size <= found }
  }

  var matcher = Matcher.new(typed, allowed)
  var longest: Size? = if matcher.is_match() { 0 } else { none }
  for depth, letter in key {
    invariant matcher.is_valid() and matcher.path == key[..depth]
    invariant if longest is some(size) { size <= depth and distance(typed, key[..size]) <= allowed }

    if not matcher.can_take(letter) {
      proof dead_end_is_final(typed, key, depth, allowed)
      break
    }

    matcher.push(letter)
    if matcher.is_match() { longest = matcher.depth() }
  }

  longest
}

// Whether the table is right for the path. This isn't a claim on the type, since `push` calls
// other methods while its row is half done.
pub spec fn Matcher.is_valid(self) -> Bool {
  opaque

  @has_shape() and @is_right_until(@path.size, @typed.size + 1)
}

spec fn Matcher.has_shape(self) -> Bool {
  @rows.size > @path.size and every row in @rows { row.size == 2 * @allowed + 1 }
}

// Whether the rows above `depth` are right, and so are that row's cells to the left of `end`.
spec fn Matcher.is_right_until(self, depth: Int, end: Int) -> Bool {
  require @has_shape(), depth <= @path.size

  every row in 0..=depth {
    every column in 0..=@typed.size {
      if row < depth or column < end { @is_right(row, column) }
    }
  }
}

spec fn Matcher.is_right(self, depth: Int, column: Int) -> Bool {
  require @has_shape(), 0 <= depth <= @path.size, 0 <= column <= @typed.size

  slot = column - depth + @allowed
  typos = distance(@typed[..column], @path[..depth])
  if 0 <= slot <= 2 * @allowed {
    min(@rows[depth][slot], @allowed + 1) == min(typos, @allowed + 1)
  } else {
    true
  }
}

// Whether so many typos are left after the path and the first `column` letters that were typed.
pub spec fn Matcher.spares(self, column: Int, spare: Int) -> Bool {
  opaque

  claim if result {
    0 <= spare <= @allowed
      and max(@path.size - @allowed, 0) <= column <= min(@path.size + @allowed, @typed.size)
  }

  0 <= column <= @typed.size
    and spare >= 0
    and distance(@typed[..column], @path) + spare <= @allowed
}
