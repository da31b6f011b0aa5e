// Compares what was typed with a path through the tree, one letter at a time.
//
// This is the usual table of edit distances, with a row for each prefix of the path and a column
// for each prefix of what was typed. Prefixes whose sizes differ by more than the allowed number of
// typos can't match, so a row keeps only the columns within that distance of its diagonal. A letter
// therefore costs the same however much was typed.

// `rows` can be longer than the path needs, since the rest are kept to be used again.
pub type Matcher {
  typed: [Char],
  pub readonly allowed: Size,
  path: List<Char>,
  rows: List<List<Int>>,
}

pub fn Matcher.new(typed: [Char], allowed: Size) -> Matcher {
  // A slot to the left of column 0 is never read.
  top = List.filled_by(2 * allowed + 1, slot => slot - allowed)
  Matcher { typed, allowed, path: [], rows: [top] }
}

// Returns the number of letters in the path.
pub fn Matcher.depth(self) -> Size { @path.size }

// Whether the path is what was typed, give or take the allowed typos.
pub fn Matcher.is_match(self) -> Bool { @cell(@path.size, @typed.size) <= @allowed }

// Whether the path could still grow into a match if this letter came next. That takes a typo to
// spare, or else the very letter that was typed next.
pub fn Matcher.can_take(self, letter: Char) -> Bool {
  depth = @path.size
  row = @rows[depth]
  for column in max(depth - @allowed, 0)..min(depth + @allowed, @typed.size) + 1 {
    is_typed_next = column < @typed.size and @typed[column] == letter
    if row[column - depth + @allowed] + Int(not is_typed_next) <= @allowed { return true }
  }

  false
}

// Adds a letter to the path.
pub fn Matcher.push(edit self, letter: Char) {
  @path.push(letter)
  depth = @path.size
  if depth == @rows.size { @rows.push(List.filled(2 * @allowed + 1, 0)) }

  for column in max(depth - @allowed, 0)..min(depth + @allowed, @typed.size) + 1 {
    @rows[depth][column - depth + @allowed] = @work_out(depth, column)
  }
}

// Shortens the path to `depth` letters.
pub fn Matcher.back_to(edit self, depth: Size) { @path.truncate(depth) }

// Returns the typos between the first `depth` letters of the path and the first `column` that were
// typed. If there are too many, it returns some number above `allowed`.
fn Matcher.cell(self, depth: Int, column: Int) -> Int {
  slot = column - depth + @allowed
  if 0 <= slot <= 2 * @allowed { @rows[depth][slot] } else { @allowed + 1 }
}

// Works out a cell from those above it and to its left.
fn Matcher.work_out(self, depth: Int, column: Int) -> Int {
  if column == 0 { return depth }

  wanted = @path[depth - 1]
  given = @typed[column - 1]
  paired = @cell(depth - 1, column - 1) + Int(given != wanted)
  missing = @cell(depth - 1, column) + 1
  extra = @cell(depth, column - 1) + 1
  fewest = min(paired, min(missing, extra))
  if depth > 1 and column > 1 and given == @path[depth - 2] and wanted == @typed[column - 2] {
    return min(fewest, @cell(depth - 2, column - 2) + 1)
  }

  fewest
}

// Returns the size of the longest prefix of `key` that's a match, or none if no prefix is.
pub fn longest_match(typed: [Char], key: [Char], allowed: Size) -> Size? {
  var matcher = Matcher.new(typed, allowed)
  var longest: Size? = if matcher.is_match() { 0 } else { none }
  for letter in key {
    if not matcher.can_take(letter) { break }
    matcher.push(letter)
    if matcher.is_match() { longest = matcher.depth() }
  }

  longest
}
