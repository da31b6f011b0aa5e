# completion
Completes a partly typed phrase from a weighted vocabulary, even when a letter is wrong. You store phrases with weights and values, feed a session one key at a time, and get the top few completions, each marked with the part already typed.

Add this folder to your project with `stet add DIR search/completion`, and then:

```stet
import search/completion { Options, Session, Vocabulary }

fn main() {
  var cities = Vocabulary<Text>.new()
  cities.put("Munich", "MUC", weight: 1510)
  cities.put("München", "MUC", weight: 1400)
  cities.put("Mumbai", "BOM", weight: 12440)

  var session = Session.new(Options { limit: 3 })
  for key in "munx".chars { session.press(key) }
  session.backspace()

  for city in session.suggestions(cities) {
    Console.print("[{city.typed}]{city.rest} is {city.value}, typos: {city.typos}")
  }
}
```
```text
[Mun]ich is MUC, typos: 0
[Mum]bai is BOM, typos: 1
```

Fewer typos come first, then heavier phrases, then those stored first. A value appears once, under its best phrase. A typo is a wrong, missing or extra letter, or two neighbors swapped. Case and accents are ignored.

demo/main.stet is a longer example. Build it with `stet build demo/main.stet -o tmp/demo`, and try `tmp/demo 'nwe y' 'sao<<'`, where < is a backspace.

## Calls
| Call | What it does |
|-|-|
| `vocabulary.put(phrase, value, weight)` | Stores a value under a phrase, or changes its weight there. A phrase can have several values. |
| `vocabulary.remove(phrase, value)` | Removes that entry, and returns whether it was there. |
| `vocabulary.weight(phrase, value)` | Returns that entry's weight, or none. `vocabulary.size` counts the entries. |
| `vocabulary.complete(typed, options)` | Returns completions without a session. |
| `session.press(key)`, `session.backspace()` | Types or deletes one character. `session.typed` is the text so far. |
| `session.set_typed(text)` | Replaces the text, as after a paste. |
| `session.suggestions(vocabulary)` | Returns completions from the vocabulary as it is now, so it may change between keys. |

A completion has `phrase`, which is `typed` followed by `rest`, and `typos`, `weight` and `value`.

| Option | Default | Meaning |
|-|-|-|
| `limit` | 5 | The most completions to return |
| `max_typos` | 2 | The most typos to forgive |
| `letters_per_typo` | 3 | One typo is forgiven for each this many letters typed |

Values are compared with `==`, and copied into completions. For a type that can't be, or a large one, store a record that holds a `Frozen` of it and has its own `equals`, as completion.tests does. A value that holds a NaN equals nothing, so it can't be updated or removed.

## Speed
Each branch of the prefix tree remembers the best weight under it, so the search skips those that are too light or too far from what was typed. With a million made-up phrases (bench/main.stet), a keystroke typically takes 0.1 to 0.3 ms, and 99% take under 5 ms. Storing them takes about 1.3 s and about 300 MB.

Some uses cost more:
- `put` and `remove` look through all the values of that phrase, and a search may look through all the matching phrases of one value.
- The time grows with the square of `limit`, so 20,000 results take about a second.
- Calls recurse once for each fork along a phrase. A native program is tested with 5,000 phrases that each extend the last, but a browser's stack holds only hundreds of levels.

## What's proved
- Every completion is a stored entry with its current weight and its true number of typos, which is within what the options forgive.
- Completions are in order of typos and then weight, within the limit, and no value appears twice.
- Skipping loses nothing. A match is only left out if its value is listed with a rank that's as good, or the list is full of ones that are.
- Typing a character and deleting it restores the same suggestions.
- `put` and `remove` change the one entry that they name, and no other.
- A completion's `typed` and `rest` make up its whole phrase.

The proofs cover calls that return. They're checked for values of Int and, apart from the rule about a backspace, for a record with a float in it. Nothing is proved about the weight of a value that holds a NaN. Indexes and sums that aren't proved safe are checked at run time.

These are only tested: how case and accents are folded, where the mark ends, that a tie goes to the older entry, `size`, and that branches really are skipped. The tests also compare whole results with an independent full scan, as a vocabulary grows and shrinks.
