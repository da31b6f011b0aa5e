# Notes

## Open questions about the spec
- **What is a typo, and how many are forgiven?** The spec doesn't say. A typo is a wrong, missing or extra letter, or two neighbors swapped. By default one is forgiven for every three letters typed, up to two. The caller can change both numbers.
- **What breaks a tie in typos and weight?** The entry that was stored first wins, as in a stable sort of a full scan.
- **Can a value really be of any type?** Showing a value once means comparing values, so its type needs `==`. A type without it can be wrapped in a record that says when two are equal.
- **Can one phrase have several values?** Yes, since two towns can both be called Springfield.
- **Which list is kept after a backspace?** "nw" keeps the list for "n", and "nwe" matches again. The ticket's "last list that did match" would have a backspace keep the list for "nwe", which breaks rule 2. The rule wins, so the kept list is always that of the longest start of the text that matches.
- **Is a kept list "as it was" once the vocabulary changes?** No. That would break rules 5 and 7, and would depend on when suggestions were asked for. It's the list that typing the same text would keep in the vocabulary as it is now.

## Rules that must always hold
1. I get exactly the completions that a full scan of every start of every phrase would give me: fewer typos first, then heavier ones. Skipping a branch never costs me one. The only exception is a kept list, which is what that scan gives for a start of what I typed.
2. If I type a letter and delete it, I see the same suggestions as before.
3. I never see a value twice, however many phrases it's stored under.
4. The marked part of a completion is the part that I typed, or in a kept list the part that I'd typed by then, and it never cuts a character in two. The part before the mark, the mark and the rest always make up the phrase that I stored.
5. What I store is found, with the weight that I last gave it, until I remove it. After that it's never suggested, from any of its starts, even in a session that's already open.
6. While I type a stored Korean phrase without a slip, it matches with no typos after every key.
7. A completion carries the value and the weight that I last stored for its entry.
8. In a vocabulary that matches at any word, if I type a stored phrase without a slip, from any of its first 64 words or their signs on, it matches with no typos after every key. There are two exceptions: й typed as two code points, and other marks that count but are stored out of Unicode's order.
9. Whenever something matches what I've typed, I get the same suggestions whether or not my session keeps its last ones, and they aren't called kept.
10. What a session suggests depends only on its text, how it was started and the vocabulary as it is now. So a paste gives what typing it would, and it doesn't matter when I asked before.
11. While I type a stored Burmese phrase without a slip, it matches with no typos after every key, in whichever order U+103A and U+1037 were stored or typed.

## Other rules
- Case and accents are ignored, and are never typos. Spaces, digits and punctuation are letters like any other.
- The accents are the usual ones of Latin, Greek and Cyrillic, the vowel marks of Hebrew and Arabic, and Burmese's dot below, U+1037. Other marks count, so й isn't и, が isn't か, and Burmese's U+103A is a letter, as is an emoji's variation selector.
- Letters are counted after that folding, so ß is two, and a Korean syllable is two to five, one for each key.
- An entry is named by its exact phrase and its value, so "Polish" and "polish" are two entries, though they match alike.
- A new weight or value keeps an entry's place in a tie. Removing it and storing it again makes it the newest.
- A weight is any Int, even zero or negative, and a phrase may be empty.
- A match starts at the start of a phrase. If the vocabulary was made to match at any word, it may also start at any of the first 64 words, or at the sign of one of those.
- An entry's typos are the fewest at any of its starts. Where a match starts plays no part in the order, and an entry is listed only once.
- Of the starts with the fewest typos, the earliest is marked. From there the mark is the longest with that few typos.
- A separator takes with it every mark that Unicode joins to it, so no word starts inside a character, and the keycap #️⃣ is a separator. It also takes an accent that follows a tab or a line break, though Unicode doesn't join those.
- A character that's ignored but isn't an accent, such as a soft hyphen or a direction mark, can start a word, and counts toward the 64.
- Punctuation divides words even where a language uses it inside one, as with Catalan's middle dot, Hebrew's geresh, or ‘ for an apostrophe.
- Two swapped letters are one typo only if nothing else is changed between or within them.
- A backspace deletes one Unicode code point, and does nothing in an empty box.
- The list for an empty box is never kept, and nor is the list for a text with no letters, such as a lone accent. So a first letter that matches nothing always gives nothing.
- An empty list is never called kept, even when it's empty because the limit is 0.
- A replaced text counts as typed one code point at a time. So a composed Korean syllable is one step, and no list is kept from the forms that it had while it was being typed.
- A value that doesn't equal itself, such as a NaN, counts as a new value each time it's stored. Each such entry is suggested at most once, and can't be looked up or removed. That's an exception to rules 3 and 5, and `put` doesn't refuse it.
