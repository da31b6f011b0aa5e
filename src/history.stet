// Gives the letters of any prefix of a text, without folding that prefix.
//
// A new character usually just adds letters at the end. But Unicode sorts the combining characters
// on a letter, so a later one may go in front of earlier ones, and a breve can turn и into й.
import unicode
import ./combining { Combining }
import ./letters { key_of, letters_of }
import ./short_i { Code, ShortSpan, never_short, short_span }

// A letter that a prefix has if it's at least `since` bytes long.
data Arrival { letter: Char, since: Size, short: ShortSpan = never_short }

fn Arrival.letter_at(self, size: Int) -> Char { @short.letter_at(@letter, size) }

// Returns the size at which the letter took the form that it has at this one.
fn Arrival.last_change(self, size: Int) -> Size { max(@since, @short.last_change(size)) }

// `arrivals` has all the letters of the text, in order.
pub type History { arrivals: List<Arrival> }

pub fn History.new(text: Str) -> History {
  claim if text.bytes.is_ascii() {
    every size in 0..=text.size { result.spelling(size) == key_of(text[..size]) }
  }

  if text.bytes.is_ascii() {
    letters = letters_of(text)
    arrivals = List.filled_by(letters.size, at => Arrival { letter: letters[at], since: at + 1 })
    prove every size in 0..=text.size { letters_at(arrivals, size) == key_of(text[..size]) } by {
      one_per_byte(arrivals, size)
    }

    return History { arrivals }
  }

  codes = sorted_codes(text)
  var arrivals = List<Arrival>()
  for at, code in codes {
    short = short_span(codes, at, text.size)
    for letter in letters_of("{code.point}") {
      arrivals.push(Arrival { letter, since: code.since, short })
    }
  }

  History { arrivals }
}

// Returns the decomposed text, and for each code point, the end of the character that it came from.
// Sorting keeps equal code points in their order, so the nth of them came from the nth.
fn sorted_codes(text: Str) -> List<Code> {
  var ends = Map<Char, Deque<Size>>(), end = 0
  for character in text.chars {
    end += character.utf8_size()
    for code in unicode.nfd("{character}").chars {
      ends.get_or_insert(code, Deque()).push_back(end)
    }
  }

  unicode.nfd(text).char_list().map(code => {
    since = ends.get_or_insert(code, Deque()).pop_front() else panic("sorting adds no code point")
    Code { point: code, since }
  })
}

// Returns the letters of the whole characters in the text's first `size` bytes.
pub fn History.letters(self, size: Int) -> List<Char> {
  claim result == @spelling(size)

  var letters = List<Char>()
  for arrival in @arrivals {
    if arrival.since <= size { letters.push(arrival.letter_at(size)) }
  }

  letters
}

// Returns the size from which on the first `count` letters have been as they are at `size`.
pub fn History.settled_at(self, size: Size, count: Size) -> Size {
  claim result <= size
  claim every earlier in result..=size {
    count > @spelling(size).size or @spelling(size)[..count].is_prefix_of(@spelling(earlier))
  }

  var settled: Size = 0, passed = 0
  for at, arrival in @arrivals {
    invariant settled <= size and passed == letters_at(@arrivals[..at], size).size <= count
    invariant every earlier in settled..=size {
      letters_at(@arrivals[..at], earlier) == letters_at(@arrivals[..at], size)
    }

    if passed == count {
      prove every earlier in settled..=size {
        letters_at(@arrivals[..at], earlier).is_prefix_of(@spelling(earlier))
      }

      break
    }

    if arrival.since <= size {
      settled = max(settled, arrival.last_change(size))
      passed += 1
    }
  }

  settled
}

// The rest is only for claims.

pub spec fn History.spelling(self, size: Int) -> [Char] { letters_at(@arrivals, size) }

spec fn letters_at(arrivals: [Arrival], size: Int) -> [Char] {
  last = arrivals.last() else return []
  before = letters_at(arrivals[..arrivals.size - 1], size)
  if last.since <= size { before + [last.letter_at(size)] } else { before }
}

proof fn arrivals_stay(arrivals: [Arrival], combining: Combining, size: Int, later: Int) {
  require size <= later
  decreases arrivals.size

  (before, after) = (letters_at(arrivals, size), letters_at(arrivals, later))
  claim before.size <= after.size and combining.unknown_in(before) <= combining.unknown_in(after)

  if arrivals.size > 0 {
    arrivals_stay(arrivals[..arrivals.size - 1], combining, size, later)
  }
}

// A longer prefix has no fewer letters, and no fewer unknown combining characters.
pub proof fn letters_stay(history: History, combining: Combining, size: Int, later: Int) {
  require size <= later

  (before, after) = (history.spelling(size), history.spelling(later))
  claim before.size <= after.size and combining.unknown_in(before) <= combining.unknown_in(after)

  arrivals_stay(history.arrivals, combining, size, later)
}

proof fn one_per_byte(arrivals: [Arrival], size: Int) {
  require size >= 0
  require every at in 0..arrivals.size {
    arrivals[at].since == at + 1 and arrivals[at].short == never_short
  }

  decreases arrivals.size
  claim letters_at(arrivals, size)
    == arrivals[..min(size, arrivals.size)].map(arrival => arrival.letter)

  if arrivals.size > 0 { one_per_byte(arrivals[..arrivals.size - 1], size) }
}

// Whether the history of each prefix of a text is right, and a longer prefix has no fewer letters.
// It's meant to be true of every text. That's proved for ASCII, and otherwise only tested.
pub spec fn is_steady(text: Str) -> Bool {
  opaque

  every size: Size, end: Size {
    if size <= end and text.is_boundary(size) and text.is_boundary(end) {
      key_of(text[..size]).size <= key_of(text[..end]).size
        and if History.new(text[..end]) returns history {
          history.spelling(size) == key_of(text[..size])
        }
    }
  }
}

pub proof fn ascii_is_steady(text: Str) {
  require text.bytes.is_ascii()
  claim is_steady(text)
}

pub proof fn prefix_is_steady(text: Str, size: Int) {
  require is_steady(text), text.is_boundary(size)
  claim is_steady(text[..size])
  claim every prefix in 0..=size {
    if text.is_boundary(prefix) { key_of(text[..prefix]).size <= key_of(text[..size]).size }
  }
}
