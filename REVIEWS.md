# Reviews

## 2027-01-07, of 9af20cf
I found two bugs, and both are narrow. Nothing panicked, no entry was lost, and every list agreed with a full scan.

### Bugs
**1. A Burmese phrase that's typed without a slip gets a typo.**
- Input: in an `:any_word` vocabulary, store ဖြည့် as U+1016 103C 100A 103A 1037. Press those five keys in a session, in that order.
- Right answer: the phrase with no typos after every key, by rule 8 in NOTES.md.
- What it did: after the fourth key, the phrase has one typo, so it ranks below every exact match. With `max_typos: 0` the list is empty. It's empty with the default options too, if the phrase is U+1004 103A 1037 and two keys are typed. `:phrase_start` gives the same.
- That spelling is common. Of 2,378 real Burmese phrases from translated software, 398 have 103A 1037, and 7 have the other order. The real text of other languages never did this, but a made-up "йод" that's stored as U+0438 0306 043E 0434 gives nothing after its first code point.

**2. Some pastes of 10,000 letters take over a second in a `:keep_last` session.**
- Right answer: "well under a second, with a million phrases", for a paste that stops matching early (TICKET.md). README.md gives a few milliseconds, or 30 in Korean. All of these use the default options, and time one call of `suggestions`. `is_kept` takes as long again.
- Chinese: in an `:any_word` vocabulary, store a million phrases of one to five words with spaces between them. Each word is two to four characters, drawn evenly from the 5,000 that start at U+4E00. Paste 10,000 such characters. It took 1.2 to 1.3 s, where `complete` of that text takes 0.03 s. It took 0.5 s with characters drawn by Zipf's law, and 0.4 s with `:phrase_start`.
- A paste that's made to be slow, with only "steel kettle" stored: "steel ket", and then 285 of each of these marks, in this order: 1DCD 1DFC 1DF6 0483 18A9 1D16D 302E 1939 05C5 1DFA 0F39 1DCE 1DD0 0F74 0F72 0F71 0EC8 0EB8 0E48 0E38 0C56 0C55 0711 061A 0619 0618 08F2 08F1 08F0 FB1E 094D 3099 093C 16FF0 1CD4. It took 1.9 s, where `complete` takes 1 ms. With 10,000 random marks, sorted by falling combining class, it took 5 s. That matters if anyone may type.

### For the owner to decide
README.md or NOTES.md names the rule behind each of these, so I don't count them as bugs.
- **In Korean, a slip in the second key still blanks the list.** Store 하나, and give a `:keep_last` session "ㅎ" and then "호" by `set_typed`, as README.md says to. The first gives [하]나, and the second gives nothing. That's the blink that the ticket set out to cure, but it follows from the ticket's rule for replaced text.
- **A backspace doesn't keep the list that was just shown.** After "nwe" gives [New] York 1, a backspace gives [N]ew York 0, kept. The ticket asks for the last list that did match. This is an open question in NOTES.md, as is that a kept list follows changes to the vocabulary.
- **Some ordinary punctuation doesn't start a word.** With `:any_word`, "paul" doesn't find "Jean‑Paul" if its hyphen is U+2011, though that's the same letter as "-" within a match. Nor does "eto" find "l'Étoile", "qu" find "¿Qué pasa?", or "fa" find "„Faust“". Hebrew's hyphen and Arabic's comma don't divide words either.
- **Chinese is slow at any word.** In the vocabulary of bug 2, a keystroke took 46 ms on average, or 15 ms with `:phrase_start`. README.md only gives 2 to 3 ms, for 500,000 phrases.
- **Removing the oldest entries is slow when weights tie and the alphabet is large.** With every weight 1, removing a million real phrases in many languages, oldest first, took 10 s, or 50 s with `:any_word`. README.md gives 1 and 5 µs for a change, and doesn't name this case.

### What I tried
All of it went through optimized callers that aren't committed.
- 72,000 searches and kept lists, compared with a full scan of my own, as both kinds of vocabulary grew and shrank. They had many ties and repeated values, seven alphabets, limits from 0 to 50 and up to five typos.
- 60,000 pastes of odd text, each compared with a search after every code point. They had marks of every class, flags, joiners, Korean letters, NUL and CR LF.
- The letters of every code point, and whether it divides words.
- 731,000 keystrokes of real phrases in about 180 languages, typed from each word on.
- Times for a million real phrases and a million made-up Chinese ones: storing, typing, pasting and removing. Real pastes in German, Russian, Chinese, Korean and Japanese took under 10 ms.
- A new project that adds the package. It ran README.md's three examples, stored NaNs and both zeros, and passed its own `stet test` and `stet prove`.

## 2027-01-07, of 1ee68b0
This second review looked at the programs that import the package, and at loads of an unusual shape. I found one bug, and no wrong answer, lost entry or panic. The code hasn't changed since the review above, so its two bugs stand.

### Bugs
**1. A web page can't keep a vocabulary in a `var`, and a server can't keep one in `shared_state`.**
- Input: run `stet new page web`, add this package to it as README.md says, put this in site/src/app.stet, and run `stet check`:
  ```stet
  import search/completion { Vocabulary }
  var words = Vocabulary<Int>.new()
  view Page() { <h1>"{@words.size}"</h1> }
  ```
- Right answer: it builds. SPEC.md offers a changing vocabulary to "anyone building a search box", and a `var` is where a page keeps what changes. A vocabulary borrows nothing from its caller, and README.md names no such limit. That page passes with the package as it was just before e3d1c9b, and fails at that commit.
- What it did: "A var can't hold a borrowed value (a `Str`, a `[T]` or a `read T`), or one that's `unique` or has a `cleanup`." Putting the vocabulary in a record, a `Box` or a `Frozen` doesn't help.
- With `type State { words: Vocabulary<Int> }`, the line `locked port Shop = SharedState<State>` is refused too: "`current_state` can't be an operation, because an `edit` parameter contains a borrow or a check". A `Map` or a `Session` is accepted in both places.
- A page can make a vocabulary in a `live` value, but can't then `put` or `remove`. A server can use a `locked port` of its own, where a panic in `put` would end the whole process.

### For the owner to decide
README.md names the cost or the rule behind the first three, so I don't count them as bugs. The times are for optimized builds, with made-up phrases.
- **A large `limit` can take minutes with `:any_word`.** With a million phrases of one to five words and Ints as values, 20,000 completions of an empty text took 17 s. README.md says "over half a second", which fits only `:phrase_start` (0.6 s). Asking for all the matches of "a", with a limit of a million, took 215 s for 150,000 results. A limit of 1,000 took 28 ms.
- **So can many values under one phrase.** Storing 200,000 Texts under "index.html" took 108 s, and I stopped it after 200 s with `:any_word`. README.md gives a second for 40,000, which fits Ints with `:phrase_start`. Those took 4 s with `:any_word`, and Texts took 9 s.
- **A word can't be found with the sign that it starts with.** With `:any_word`, "#r" doesn't find "I love #rust", nor "@b" "mail @bob", nor "$5" "Only $5 each". ".net" finds "Microsoft .NET" with a typo, so it ranks below every exact match.
- **Storing is much slower outside ASCII, and README.md doesn't say so.** With `:any_word`, a million phrases took 4 s in ASCII, 9 s in Russian, 13 s in Vietnamese, 22 s in Hindi and 24 s in Korean. 10,000 phrases of 64 words took 0.9 s in ASCII, and 23 s and 1.2 GB in Korean. Keystrokes stayed under 0.1 ms on average.
- **An `:any_word` vocabulary can't be a `const`,** though a `:phrase_start` one can. The error is "A constant can't hold a Frozen".

### What I tried
All of it went through projects that add the package, and aren't committed.
- Eleven types of value, in both kinds of vocabulary: Text, Bool, u8, F64, an optional, a tuple, a list, a variant, an empty record, one of 4 KB and one with a Map. Each was stored, copied, updated, removed and suggested.
- Keeping a vocabulary in a record, a List, a Map, a constant, a port and a page, and returning one from another task. An importer's tests with 20,000 entries, and its `stet release`, passed in seconds.
- 600,000 drawn changes and searches, with five alphabets and weights at the ends of Int and around 2^53. Native, JavaScript and WebAssembly builds gave the same answers.
- Eight tasks on four cores that changed and searched one vocabulary through a `locked port`, and 100,000 parallel searches, which agreed with the same ones in order.
- Times for 200,000 URLs that start and end alike, a million barcodes, a million phrases with four values, and two million entries that passed through a window of 1,000.
- Storing, pasting and removing texts of 300,000 to a million marks, flag letters, joined emoji, Korean consonants, Hindi conjuncts and soft hyphens.
- About 50 pairs of spellings, for case and accents in several scripts.
