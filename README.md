# completion
Completes a partly typed phrase from a weighted vocabulary, even when a letter is wrong. You store phrases with weights and values, feed a session one key at a time, and get the top few completions, each marked with the part already typed.

Add this folder to your project with `stet add DIR search/completion`, and then:

```stet
import search/completion { Options, Session, Vocabulary }

fn main() {
  var cities = Vocabulary<Text>.new()
  cities.put("Munich", "MUC", weight: 1510)
  cities.put("München", "MUC", weight: 1400)
  cities.put("Mumbai", "BOM", weight: 12440)

  var session = Session.new(Options { limit: 3 })
  for key in "munx".chars { session.press(key) }
  session.backspace()

  for city in session.suggestions(cities) {
    Console.print("[{city.typed}]{city.rest} is {city.value}, typos: {city.typos}")
  }
}
```
```text
[Mun]ich is MUC, typos: 0
[Mum]bai is BOM, typos: 1
```

Fewer typos come first, then heavier phrases, then those stored first. A value appears once, under its best phrase. A typo is a wrong, missing or extra letter, or two neighbors swapped. Case and accents are ignored. Burmese's dot below, U+1037, is an accent, so it doesn't matter whether it comes before or after U+103A.

A phrase that's typed without a slip has no typos after any key, with two exceptions. One is й typed as two code points, which is и until the second arrives. The other is any other mark that counts but is stored out of Unicode's order, such as a Thai tone mark before the vowel below it.

Korean letters are the keys of the standard two-set keyboard, so 하나 matches with no typos at each of "ㅎ", "하", "한" and "하나". Pass each text that the box shows to `set_typed`. A consonant or a vowel is the same letter alone or anywhere in a syllable, composed or decomposed. One that takes two keys, such as ㅘ or ㄺ, is those two letters, and one that takes one key, such as ㄲ or ㅐ, is a letter of its own. The mark takes in all of a syllable that the match reaches into. Archaic and half-width letters only match themselves, and other keyboards and searching by first consonants alone aren't supported.

A web page can keep a vocabulary in a `var`, and a server can keep one in `shared_state`. That library copies its state for each change, so with a large vocabulary, make many `put`s in one change.

demo/main.stet is a longer example. Build it with `stet build demo/main.stet -o tmp/demo`, and try `tmp/demo 'nwe y' 'sao<<'`, where < is a backspace.

## Matching at any word
A match starts at the start of a phrase, unless you make the vocabulary with `:any_word`. Searches with and without a session both follow that choice.

```stet
import search/completion { Vocabulary }

fn main() {
  var places = Vocabulary<Text>.new(:any_word)
  places.put("New York", "NYC", weight: 9)
  places.put("Yorkton", "YQV", weight: 2)
  places.put("Cork", "ORK", weight: 7)

  for place in places.complete("york") {
    Console.print("{place.before}[{place.typed}]{place.rest}, typos: {place.typos}")
  }
}
```
```text
New [York], typos: 0
[York]ton, typos: 0
[Cork], typos: 1
```

A match may then also start at any of a phrase's first 64 words, and runs on through the words that follow, even past the 64th. A word starts at a character that isn't a separator, and that begins the phrase or follows a separator. The separators are Unicode's white space, all of its punctuation but the apostrophes ' and ’, and ASCII's symbols. Other symbols, such as €, aren't separators. An accent on a separator belongs to it. Within a match, separators are letters like any other.

A match may also start at the *sign* of any of those words, so "#r" and "r" both find "I love #rust". A sign is the one separator just before a word, if it isn't white space and itself follows a separator. So the hyphen of "Jean-Paul" isn't one, and nor is the bracket of "see (#tag)". A sign doesn't count as another word.

An entry has the fewest typos of any of its starts, and the earliest start with that few is marked. Where a match starts plays no part in the order. An entry is still named by its whole phrase and its value, counts once in the size, and is listed once.

Words in another order aren't matched, so "kettle steel" doesn't find "Stainless steel kettle". Nor are skipped words, as in "stainless kettle", or words inside text that has no separators, such as a run of Chinese characters.

## Keeping the last suggestions
A session gives an empty list when nothing matches, unless you start it with `:keep_last`. It then gives the last list that did match, and `is_kept` says so. That works with both kinds of vocabulary.

```stet
import search/completion { Session, Vocabulary }

fn main() {
  var shop = Vocabulary<Text>.new(:any_word)
  shop.put("Stainless steel kettle", "K1", weight: 4)

  var session = Session.new(no_match: :keep_last)
  for typed in ["steel kettle", "steel kettle 2 litre"] {
    session.set_typed(typed)
    shade = if session.is_kept(shop) { "grey" } else { "black" }
    for item in session.suggestions(shop) {
      Console.print("{item.before}[{item.typed}]{item.rest} in {shade}, typos: {item.typos}")
    }
  }
}
```
```text
Stainless [steel kettle] in black, typos: 0
Stainless [steel kettle] in grey, typos: 2
```

The kept list is that of the longest start of the text that matches, here "steel kettle 2", with the marks and typos that it had there. So a paste gives what typing it would, a backspace restores what was shown before the deleted key, and it doesn't matter when you ask. The list for an empty box is never kept, so a first letter that matches nothing gives nothing.

A kept list comes from the vocabulary as it is now, like any other. If you remove an entry, or change its weight or value, the kept list changes too.

## Calls
| Call | What it does |
|-|-|
| `Vocabulary<V>.new(matching)` | Makes an empty vocabulary. `matching` is `:phrase_start`, which is the default, or `:any_word`. |
| `vocabulary.put(phrase, value, weight)` | Stores a value under a phrase. If an equal value is under that exact phrase, its entry takes the new value and weight, and keeps its place in a tie. A phrase can have several values. |
| `vocabulary.remove(phrase, value)` | Removes that entry, and returns whether it was there. |
| `vocabulary.weight(phrase, value)` | Returns that entry's weight, or none. `vocabulary.size` counts the entries. |
| `vocabulary.complete(typed, options)` | Returns completions without a session. |
| `Session.new(options, no_match)` | Starts an empty session. `no_match` is `:show_nothing`, which is the default, or `:keep_last`. |
| `session.press(key)`, `session.backspace()` | Types or deletes one character. `session.typed` is the text so far. |
| `session.set_typed(text)` | Replaces the text, as after a paste. |
| `session.suggestions(vocabulary)` | Returns completions from the vocabulary as it is now, so it may change between keys. |
| `session.is_kept(vocabulary)` | Returns whether those are a kept list, since nothing matches the whole text. |

A completion has `phrase`, which is `before`, `typed` and `rest` in that order, and `typos`, `weight` and `value`. `typed` is the part to mark, and `before` is empty for a match at the start of the phrase.

| Option | Default | Meaning |
|-|-|-|
| `limit` | 5 | The most completions to return |
| `max_typos` | 2 | The most typos to forgive |
| `letters_per_typo` | 3 | One typo is forgiven for each this many letters typed |

Values are compared with `==`, and copied into completions. For a type that can't be, or a large one, store a record that holds a `Frozen` of it and has its own `equals`, as completion.tests does. Equal values may then differ, as two records with one id and different prices do. Each entry keeps the value that was last stored for it, and a completion carries the value of the entry that it shows. So to change a price everywhere, `put` the record under each of its phrases. A value that holds a NaN equals nothing, so it can't be updated or removed, and it appears once for each time that it was stored.

## Speed
Each node of the prefix tree remembers the best weight under it, so the search skips branches that are too light or too far from what was typed. A node holds up to 32 entries, which vector instructions compare all at once.

bench/main.stet times a busy search box, with a million made-up phrases. On one core of a shared server:

| Job | In all | Each |
|-|-|-|
| Storing the phrases | 0.5 s | 0.5 µs |
| 66,000 keystrokes, with ten suggestions after each | 0.7 to 0.9 s | 13 µs on average |
| 200,000 changes | 0.2 s | 1 µs |

A program that holds those phrases, with Ints as values, peaks at about 92 MB. bench/unusual.stet times other loads.

Some uses cost more:
- `put` and `remove` look through all the values of that phrase, so storing 40,000 under one takes a second. A search may look through all the matching phrases of one value, so it takes half a second if a million matches have only three values.
- The time grows with the square of `limit`, so 20,000 results take over half a second.
- A search that has to forgive three typos is several times slower, and each further typo can add a pass over the whole vocabulary. So keep `max_typos` small if anyone may type. With no limit on it, 60 letters that match none of 100,000 phrases take 2 s, and 240 take 27 s.
- Large alphabets are slower, since a search tries every branch that starts with a letter outside ASCII. With 500,000 phrases in 5,000 Chinese characters, a keystroke takes 2 to 3 ms.
- An occasional change takes time in proportion to the whole vocabulary. `put` remakes two tables each time the vocabulary doubles. `remove` stores everything again once over half of the stored text is of removed entries, and that's when their memory is given back.

### The cost of matching at any word
The tree then holds each phrase from each of its starts on, and those tails share one copy of the value. A search skips branches just as it does otherwise. These are for a million phrases of one to five words, from bench/main.stet with the arguments `1000000 50000 clustered any_word 5`, and the same with `phrase_start`:

| Job | `:phrase_start` | `:any_word` |
|-|-|-|
| Storing the phrases | 0.4 s | 3 s |
| A keystroke with ten suggestions, on average | 13 µs | 15 to 19 µs |
| A change | 1 µs | 5 µs |
| Peak memory of a program that holds such phrases | 88 MB | 387 MB |

Phrases that end alike cost about the same as others. In test/endings.stet, 200,000 addresses take about 0.3 s to store, 0.5 s to update and 0.8 s to remove, whether they're all on Main Street or each on its own street.

Each tail has its own copy of the text, so time and memory grow with a phrase's length times its number of starts, which is one for each of up to 64 words and one for each of their signs. 10,000 phrases of 64 words and 480 letters take 357 MB, where `:phrase_start` takes 15 MB.

### The cost of keeping the last suggestions
Such a session makes one more search when something matches, and a few more to find the last start that did when nothing does. `is_kept` repeats that work. With a million phrases, a keystroke takes up to about one and a half times as long on average, which bench/main.stet shows with `keep_last` as its sixth argument. A list that's kept after two words too many takes under 0.1 ms.

In test/pastes.stet, one call for a paste of 10,000 letters takes about 10 ms or less, even if they're marks that Unicode sorts, and one for a million letters takes under half a second. A larger `max_typos` slows each search, so the 10,000 take 16 ms with three typos, 60 ms with four and 2 s with eight.

Large alphabets are slower. With `:any_word` and a million phrases in 5,000 Chinese characters, a paste takes 0.3 s, or up to 0.85 s if its last match has six or seven letters, since one search of that length takes 0.17 s. A long run of marks adds nothing if no phrase has had them. If phrases have, and the run is out of Unicode's order, it takes a few searches for each combining class in it. That's milliseconds in a small alphabet, but 15 to 40 s in that Chinese vocabulary for a run of 35 classes.

## What's proved
These rules are proved for both kinds of vocabulary, by the claims in completion.stet and proved.stet. A phrase's *starts* are the places where a match may begin: its own start and, with `:any_word`, its words and their signs.

- **Storing.** A new vocabulary is empty. `put` gives the entry that it names the new value and weight and keeps its place in a tie, or else adds it as the newest. `remove` takes out the entry that it names, and says whether it was there. Neither changes any other entry, and both always end. `weight` and `size` report what's stored, and a vocabulary keeps the kind that it was made with.
- **Completions are real.** Each is a stored entry, with the value and weight that were last stored for it. So a removed entry is never suggested, by any of its words. Its typos are the fewest at any of its starts, and no more than the options forgive.
- **Skipping loses nothing.** The tree holds every entry from each of its starts, and no branch forgets how good its entries are. A match is only left out if its value is listed under a better match, or the list is full of better matches. That holds for every weight and any number of typos.
- **The order.** Fewer typos come first, then heavier entries, then older ones. No value appears twice, and there are no more than the limit.
- **The mark.** `before`, `typed` and `rest` make up the phrase. The mark begins at the earliest start with the fewest typos, so with `:phrase_start`, `before` is empty. It runs as far as it can without another typo, and on to the end of that character.
- **Any word finds its phrase.** With `:any_word`, a phrase matches with no typos if what you've typed is its first letters from any of its starts. That typing without a slip gives those letters after every key is only tested, and it has the two exceptions that are given above.
- **Sessions.** A session starts empty, and keeps its options and its choice of `no_match`. `press` adds one character, and `backspace` deletes one if there is any. `set_typed` leaves the same session as pressing each character of its text in an empty one. Pressing a key and deleting it restores the same suggestions, and whether they're kept.
- **A list that isn't kept** is what `complete` gives for the session's text. No list is kept with `:show_nothing`, or when something matches.
- **A kept list** is never empty. It's what `complete` gives for a shorter piece from the front of the text, with at least one letter. So it has no removed entry, and no old value or weight.
- **Which list is kept, if you've typed only ASCII.** With `:keep_last` and a limit above 0, a text that doesn't match keeps the list of the longest such piece that does, if there is one. So once the box has a letter, a `press` that leaves nothing matching doesn't change the list. For other text, that a list is kept, and which one, are only tested.

After `backspace` or `set_typed`, the kept list may not be the one that was last shown. A Korean key often replaces the last character, so with only 하나 stored, "ㅎ" finds it and then "호" gives nothing.

Two things are checked on every call, which panics if they're false. One is that a completion has no more typos than it reports. The other, with `:any_word`, is that ignoring case has left none of the capitals A to Z in what was typed.

Where the proofs stop:
- **Panics.** The rules are about calls that return. That no call panics, and that `complete`, `suggestions` and `is_kept` end, are only tested. Indexes and sums that aren't proved safe are checked at run time.
- **Letters.** The rules take a text's letters and characters as given. How case and accents are ignored, which keys a Korean letter stands for, where a character ends and how many letters it has are only tested.
- **Words.** They take a phrase's starts as given too. Which characters are separators, where words and signs start and the limit of 64 are only tested.
- **Your type of value.** The proofs are run for values of Int. Most are also run for a record with a float in it, and those on `put` and on completions for a record that's equal by its id. Other types, such as Text, use the same code but have no proof of their own. If yours has its own `equals`, that must be symmetric and transitive. If a value holds a NaN, nothing says who wins a tie with it, and that each of its entries appears at most once is only tested.
- **Time and memory.** Nothing is proved of these. Tests check that branches really are skipped, that room is given back, that phrases which end alike cost no more, that time grows in proportion to the phrases' length, and that long pastes of many kinds are quick.

The tests also compare whole results with an independent full scan of every start of every phrase, for both kinds, as a vocabulary grows and shrinks. They use up to ten thousand entries, and weights from the least Int to the greatest. A session that keeps its last suggestions is compared with one that scans after every key and remembers its last list. Korean is typed on a model of the keyboard, for every syllable and for drawn runs of keys. Drawn Burmese phrases are typed with their marks in either order. test/page.sh builds a web page that keeps both kinds of vocabulary.
