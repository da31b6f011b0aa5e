// A breve is an accent, but и with a breve is й, which is a letter of its own. So a breve that's
// typed after an и changes that letter, until Unicode sorts something else between the two.

// A code point of a decomposed text, which a prefix has if it's at least `since` bytes long.
pub data Code { point: Char, since: Size }

// An и is й in the prefixes whose sizes are in `from..until`.
pub data ShortSpan { from: Size, until: Size }

pub const never_short = ShortSpan { from: 0, until: 0 }

const breve = '\u{306}'

// Returns the span for one of the sorted codes of a text of `text_size` bytes.
pub fn short_span(codes: [Code], at: Int, text_size: Size) -> ShortSpan {
  if not is_i(codes[at]) { return never_short }

  var until = text_size + 1
  for code in codes[at + 1..] {
    if is_i(code) { break }
    if code.point == breve {
      return if code.since < until { ShortSpan { from: code.since, until } } else { never_short }
    }

    until = min(until, code.since)
  }

  never_short
}

fn is_i(code: Code) -> Bool { code.point is 'и' | 'И' }

// Returns what a letter with this span is in the prefix of some size.
pub fn ShortSpan.letter_at(self, letter: Char, size: Int) -> Char {
  if letter == 'и' and @from <= size < @until { 'й' } else { letter }
}

// Returns the last size, up to this one, at which the letter changed. That's 0 if it never has.
pub fn ShortSpan.last_change(self, size: Int) -> Size {
  if size < @from { 0 } else if size < @until { @from } else { @until }
}
