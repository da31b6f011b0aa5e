// The tree as proofs see it, without its layout in memory. None of this is compiled.
//
// A node's id changes when it's moved, so here it has a number, which doesn't. Numbers count up
// from the root's, which is 0.
import ../keys { Letter, PackedKey }

// Both lists are indexed by number. A node's path is the letters that lead to it from the root.
pub spec data Shape { paths: List<List<Letter>>, parents: List<Int> }

pub spec fn Shape.size(self) -> Int { @paths.size }

pub spec fn Shape.path(self, number: Int) -> [Letter] {
  if 0 <= number < @paths.size { @paths[number] } else { [] }
}

pub spec fn Shape.parent(self, number: Int) -> Int {
  if 0 <= number < @parents.size { @parents[number] } else { 0 }
}

pub spec fn Shape.depth(self, number: Int) -> Int { @path(number).size }

pub spec fn Shape.letter(self, number: Int, depth: Int) -> Letter {
  if 0 <= depth < @depth(number) { @path(number)[depth] } else { 0 }
}

pub spec fn Shape.first_letter(self, number: Int) -> Letter {
  @letter(number, @depth(@parent(number)))
}

pub spec fn Shape.is_child(self, number: Int, parent: Int) -> Bool {
  0 < number < @size() and @parent(number) == parent
}

pub spec fn starts(path: [Letter], key: PackedKey) -> Bool {
  opaque

  every depth in 0..path.size { path[depth] == key.letter(depth) }
}

pub spec fn extends(longer: [Letter], path: [Letter]) -> Bool {
  opaque

  claim if result { path.size < longer.size }

  path.size < longer.size and every depth in 0..path.size { path[depth] == longer[depth] }
}

// Whether a key starts with a node's path.
pub spec fn Shape.leads_to(self, number: Int, key: PackedKey) -> Bool {
  0 <= number < @size() and starts(@path(number), key)
}

// Each path goes on from its parent's, and no two of those go on with the same letter.
pub spec fn Shape.is_valid(self) -> Bool {
  opaque

  claim if result { 0 < @size() == @parents.size and @depth(0) == 0 }

  0 < @size() == @parents.size
    and @depth(0) == 0
    and (every number in 1..@size() {
      0 <= @parent(number) < @size() and extends(@path(number), @path(@parent(number)))
    })
    and every a in 1..@size() {
      every b in 1..@size() {
        a == b or @parent(a) != @parent(b) or @first_letter(a) != @first_letter(b)
      }
    }
}

// Whether a node is the deepest that leads to a key.
pub spec fn Shape.is_home(self, number: Int, key: PackedKey) -> Bool {
  opaque

  claim if result { @leads_to(number, key) }

  @leads_to(number, key)
    and every child in 1..@size() { @parent(child) != number or not @leads_to(child, key) }
}

pub spec fn Shape.with_leaf(self, parent: Int, path: [Letter]) -> Shape {
  Shape { paths: @paths + [path], parents: @parents + [parent] }
}

// Puts a new node above one, at this depth on its path.
pub spec fn Shape.with_fork(self, number: Int, depth: Int) -> Shape {
  if not (0 <= number < @parents.size and 0 <= depth <= @depth(number)) { return self }
  Shape {
    paths: @paths + [@path(number)[..depth]],
    parents: @parents.with_item_at(number, @size()) + [@parent(number)],
  }
}

// Whether this is an earlier shape with one more child of `parent`, which may be above an old one.
pub spec fn Shape.grew_from(self, earlier: Shape, parent: Int) -> Bool {
  added = earlier.size()
  @size() == added + 1
    and 0 <= parent < added
    and @parent(added) == parent
    and (every number in 0..added { @path(number) == earlier.path(number) })
    and every number in 1..added {
      @parent(number) == earlier.parent(number)
        or (@parent(number) == added and earlier.parent(number) == parent)
    }
}

pub proof fn leaf_is_valid(shape: Shape, parent: Int, path: [Letter]) {
  require shape.is_valid(), 0 <= parent < shape.size(), extends(path, shape.path(parent))
  require every number in 1..shape.size() {
    shape.parent(number) != parent or shape.first_letter(number) != path[shape.depth(parent)]
  }

  claim shape.with_leaf(parent, path).is_valid()
  claim shape.with_leaf(parent, path).grew_from(shape, parent)
}

pub proof fn fork_is_valid(shape: Shape, number: Int, depth: Int) {
  require shape.is_valid(),
    0 < number < shape.size(),
    shape.depth(shape.parent(number)) < depth < shape.depth(number)
  claim shape.with_fork(number, depth).is_valid()
  claim shape.with_fork(number, depth).grew_from(shape, shape.parent(number))
}

pub proof fn parent_leads(shape: Shape, number: Int, key: PackedKey) {
  require shape.is_valid(), shape.leads_to(number, key), number != 0
  claim shape.leads_to(shape.parent(number), key)
    and shape.depth(shape.parent(number)) < shape.depth(number)
  claim shape.first_letter(number) == key.letter(shape.depth(shape.parent(number)))
}

// No node on the way to a key is deeper than another one's parent, without being as deep as that
// one.
pub proof fn one_way(shape: Shape, a: Int, b: Int, key: PackedKey) {
  require shape.is_valid(), shape.leads_to(a, key), shape.leads_to(b, key)
  decreases shape.depth(a) + shape.depth(b)
  claim if shape.depth(a) <= shape.depth(b) {
    a == b or (b != 0 and shape.depth(a) <= shape.depth(shape.parent(b)))
  }

  claim if shape.depth(a) == shape.depth(b) { a == b }

  if a != 0 and b != 0 {
    one_way(shape, shape.parent(a), b, key)
    one_way(shape, shape.parent(b), a, key)
    one_way(shape, shape.parent(a), shape.parent(b), key)
  }
}

// Returns the child of `number` that's on the way to a deeper node.
pub spec fn Shape.toward(self, number: Int, deeper: Int, key: PackedKey) -> Int {
  opaque

  require @is_valid(),
    @leads_to(number, key),
    @leads_to(deeper, key),
    @depth(number) < @depth(deeper)
  decreases @depth(deeper)
  claim @is_child(result, number) and @leads_to(result, key) and @depth(result) <= @depth(deeper)

  proof parent_leads(self, deeper, key)
  proof one_way(self, number, deeper, key)
  proof one_way(self, number, @parent(deeper), key)

  if @parent(deeper) == number { deeper } else { @toward(number, @parent(deeper), key) }
}

pub proof fn home_is_deepest(shape: Shape, home: Int, number: Int, key: PackedKey) {
  require shape.is_valid()
  claim if shape.is_home(home, key) and shape.leads_to(number, key) {
    number == home or shape.depth(number) < shape.depth(home)
  }

  if shape.is_home(home, key) and shape.leads_to(number, key) {
    one_way(shape, home, number, key)
    if shape.depth(home) < shape.depth(number) {
      prove shape.is_child(shape.toward(home, number, key), home)
    }
  }
}

pub proof fn one_home(shape: Shape, a: Int, b: Int, key: PackedKey) {
  require shape.is_valid()
  claim if shape.is_home(a, key) and shape.is_home(b, key) { a == b }

  home_is_deepest(shape, a, b, key)
  home_is_deepest(shape, b, a, key)
}

// A new node only becomes the home of keys that it leads to, and whose home was its parent.
pub proof fn home_after_growth(
  shape: Shape,
  earlier: Shape,
  parent: Int,
  home: Int,
  key: PackedKey,
) {
  require earlier.is_valid(), shape.grew_from(earlier, parent), earlier.is_home(home, key)
  claim shape.leads_to(home, key)
  claim if home == parent and shape.leads_to(earlier.size(), key) {
    shape.is_home(earlier.size(), key)
  } else {
    shape.is_home(home, key)
  }
}

// Says where each other node on the way to a key is, compared with this one.
pub proof fn whole_way(shape: Shape, number: Int, key: PackedKey) {
  require shape.is_valid(), shape.leads_to(number, key)
  claim every other in 0..shape.size() {
    if shape.leads_to(other, key) and other != number {
      if shape.depth(other) > shape.depth(number) {
        not shape.is_home(number, key)
      } else {
        number != 0
          and shape.depth(other) <= shape.depth(shape.parent(number)) < shape.depth(number)
      }
    }
  } by {
    one_way(shape, other, number, key)
    home_is_deepest(shape, number, other, key)
  }
}

pub proof fn parents_exist(shape: Shape) {
  require shape.is_valid()
  claim every number in 1..shape.size() {
    0 <= shape.parent(number) < shape.size() and shape.parent(number) != number
  }
}

pub proof fn deeper_home(shape: Shape, earlier: Shape, home: Int, next: Int, key: PackedKey) {
  require shape.is_valid(),
    earlier.is_valid(),
    shape.grew_from(earlier, home),
    earlier.is_home(home, key),
    shape.is_home(next, key)
  claim next == home or shape.depth(next) > earlier.depth(home)

  home_is_deepest(shape, next, home, key)
}
