// Completes a partly typed phrase from a weighted vocabulary, forgiving typos.

pub module

import ./src/letters { letters_of }
import ./src/ranking { Standing }
import ./src/tree { Entry, Node }

// A set of entries, each of which is a phrase and a value, with a weight. A value can be stored
// under several phrases, and a phrase can have several values. `size` counts the entries.
pub type Vocabulary<V: Owned + Equal> { root: Node<V>, next_serial: Int, pub readonly size: Size }

pub fn Vocabulary.new() -> Vocabulary<V> {
  Vocabulary { root: Node.new(), next_serial: 0, size: 0 }
}

// Stores a value under a phrase. If it's already under that exact phrase, it gets the new weight.
pub fn Vocabulary.put(edit self, phrase: Str, take value: V, weight: Int) {
  key = letters_of(phrase)
  serial = @root.remove(key, phrase, value)?.serial else {
    @size += 1
    @next_serial += 1
    @next_serial - 1
  }

  @root.add(key, Entry { phrase, value, standing: Standing { weight, serial } })
}

// Removes a value from one phrase, and returns whether it was there.
pub fn Vocabulary.remove(edit self, phrase: Str, value: V) -> Bool {
  if @root.remove(letters_of(phrase), phrase, value) is none { return false }
  @size -= 1
  true
}

// Returns the weight that a value has under a phrase, or none if it isn't stored there.
pub fn Vocabulary.weight(self, phrase: Str, value: V) -> Int? {
  @root.find(letters_of(phrase), phrase, value)?.weight
}
