# completion
This Stet package finds the suggestions for a search box. You store phrases, each with a weight and a value. It then completes a partly typed phrase, even when a letter is wrong, and marks the part that was typed.

Add this folder to your project with `stet add DIR search/completion`. Put this in your main file, and run that with `stet run FILE`:

```stet
import search/completion { Options, Session, Vocabulary }

fn main() {
  var cities = Vocabulary<Text>.new()
  cities.put("Munich", "MUC", weight: 1510)
  cities.put("München", "MUC", weight: 1400)
  cities.put("Mumbai", "BOM", weight: 12440)

  var session = Session.new(Options { limit: 3 })
  for key in "munx".chars { session.press(key) }
  session.backspace()

  for city in session.suggestions(cities) {
    Console.print("[{city.typed}]{city.rest} is {city.value}, typos: {city.typos}")
  }
}
```
```text
[Mun]ich is MUC, typos: 0
[Mum]bai is BOM, typos: 1
```

Completions with fewer typos come first, then heavier ones, then those that were stored first. A value appears once, under its best phrase. A typo is a wrong, missing or extra letter, or two neighbors swapped. Case and accents are ignored. Curly quotes, dashes and no-break spaces match the plain ones.

demo/main.stet is a longer example. In this folder, try `stet run demo/main.stet -- 'nwe y' 'sao<<'`, where < is a backspace.

## Calls
| Call | What it does |
|-|-|
| `Vocabulary<V>.new(matching)` | Makes an empty vocabulary. `matching` is `:phrase_start`, which is the default, or `:any_word`. |
| `vocabulary.put(phrase, value, weight)` | Stores a value under a phrase, which can have several. If an equal value is under that exact phrase, its entry takes the new value and weight, and keeps its place in a tie. |
| `vocabulary.remove(phrase, value)` | Removes that entry, and returns whether it was there. |
| `vocabulary.weight(phrase, value)` | Returns that entry's weight, or none. `vocabulary.size` counts the entries. |
| `vocabulary.complete(typed, options)` | Returns completions without a session. |
| `Session.new(options, no_match)` | Makes an empty session. `no_match` is `:show_nothing`, which is the default, or `:keep_last`. |
| `session.press(key)`, `session.backspace()` | Types or deletes one character. `session.typed` is the text so far. |
| `session.set_typed(text)` | Replaces the text, as after a paste. |
| `session.suggestions(vocabulary)` | Returns completions from the vocabulary as it is now. |
| `session.is_kept(vocabulary)` | Returns whether those are a kept list. |

A completion has `phrase`, `value`, `weight` and `typos`. Its phrase is also cut into `before`, `typed` and `rest`, where `typed` is the *mark*, or the part to highlight.

| Option | Default | Meaning |
|-|-|-|
| `limit` | 5 | The most completions to return |
| `max_typos` | 2 | The most typos to forgive |
| `letters_per_typo` | 3 | One typo is forgiven for each this many letters typed |

Values are compared with `==`, and copied into completions. For a type that can't be, or a large one, store a record that holds a `Frozen` of it and has its own `equals`, as completion.tests does.

A web page can keep a vocabulary in a `var`, and a server can keep one in `shared_state`.

### Matching at any word
A phrase's *starts* are the places where a match may begin. By default that's only the beginning of the phrase. In a vocabulary that's made with `:any_word`, each of its first 64 words is a start too, so "york" gives "New [York]". So is a word's sign, so "#r" and "r" both find "I love #rust".

White space and punctuation divide words. A match runs on through the words that follow, in their order, so "steel kettle" finds "Stainless steel kettle", but "kettle steel" and "stainless kettle" don't.

### Keeping the last suggestions
A session gives an empty list when nothing matches, unless you make it with `Session.new(no_match: :keep_last)`. It then gives the list for the longest prefix of its text that does match, and `is_kept` says so. With "New York" stored, "nw" keeps "[N]ew York". It does so even after a backspace from "nwe", which matched.

A kept list comes from the vocabulary as it is now, so it follows each change. The list for an empty box is never kept.

## What's proved and what's tested
The claims in completion.stet and proved.stet prove these rules for both kinds of vocabulary, in every call that returns.

- **Storing.** A new vocabulary is empty. `put`, `remove`, `weight` and `size` do what the table says, and no other entry changes. `put` and `remove` always end.
- **Completions are real.** Each is a stored entry, with its latest value and weight. Its typos are the fewest at any of its starts, and no more than the options forgive.
- **Skipping branches loses nothing.** A match is only left out if its value is listed under a better match, or the list is full of better matches.
- **The order** is as given above. No value appears twice, and there are no more than the limit.
- **The mark** begins at the earliest start with the fewest typos. It runs as far as it can without another typo, and on to the end of that character. The three parts make up the phrase.
- **Sessions.** Pressing a key and deleting it restores the suggestions, and a paste gives what typing it would. A list that isn't kept is what `complete` gives for the text.
- **A kept list** is only given with `:keep_last`, when nothing matches. It's never empty, and is what `complete` gives for a prefix of the text. For ASCII text, it's the list of the longest prefix that matches, and it's given whenever there is one.

Two things are checked on every call, which panics if they're false. One is that a completion has no more typos than it reports. The other, with `:any_word`, is that ignoring case has left none of the capitals A to Z.

These are only tested:
- How text becomes letters, and where characters, words and signs begin. The proofs take those as given, so it's only tested that typing without a slip gives no typos after every key.
- Whether a list is kept, and which one, for text outside ASCII.
- That no call panics, that searches end, and all that's said of time and memory.
- Other types of value. The proofs are run for Int, and many also for a record with a float and for one that's equal by its id. If your type has its own `equals`, that must be symmetric and transitive. Nothing is proved of ties with a value that holds a NaN, or that each such entry appears only once.

The tests also compare whole results with an independent full scan, as a vocabulary of up to ten thousand entries grows and shrinks. `stet prove --thorough` and `stet test --thorough --scripts` run all the checks.

## Korean and other writing systems
Korean letters are the keys of the standard two-set keyboard, so 하나 matches with no typos at each of "ㅎ", "하", "한" and "하나". Pass each text that the box shows to `set_typed`. Other keyboards, and searching by first consonants alone, aren't supported.

Burmese matches in whichever order its asat and its dot below are written. A run of Chinese characters is one word, since nothing divides it. NOTES.md has the exact rules for letters and words, and the two rare cases where correct typing gets a typo.

## Costs
Each node of a prefix tree remembers the best weight under it, so a search skips branches that are too light or too far from what was typed. These figures are for a million phrases, unless a row says otherwise, on one core of a shared server. bench/main.stet times the first three.

| Job | `:phrase_start` | `:any_word` |
|-|-|-|
| Storing the phrases | 0.4 s | 2.5 s |
| A keystroke, with ten suggestions | 13 µs | 15 to 19 µs |
| A change | 1 µs | 5 µs |
| Peak memory | 88 MB | 387 MB |
| Getting 20,000 results | 0.3 s | 12 s |
| A keystroke in Chinese phrases | 15 ms | about 40 ms |
| Storing 40,000 values under one phrase | 0.4 s | 2 s |
| Memory for 10,000 phrases of 64 words | 15 MB | 357 MB |

`:any_word` has three more limits:
- Storing a million Korean phrases takes 11 s, against 2.5 s in ASCII.
- Removing 200,000 Chinese phrases of one weight, oldest first, takes 8.5 s, against 3 s with varied weights.
- Such a vocabulary can't be a `const`.

These apply to both kinds:
- Keep `max_typos` small if anyone may type. With no limit on it, 60 letters that match none of 100,000 phrases take 2 s.
- A search may look through all the matching phrases of one value. It takes half a second if a million matches have only three values.
- An occasional `put` or `remove` takes time in proportion to the whole vocabulary. `shared_state` copies the vocabulary for every change, so make many `put`s in one.
- With `:keep_last`, a keystroke takes up to one and a half times as long, and `is_kept` repeats that work. A paste of 10,000 letters takes about 10 ms, or up to 0.85 s in a million Chinese phrases at any word. There, a paste of 35 classes of combining character in falling order takes 15 to 40 s, if the phrases have had those characters.
