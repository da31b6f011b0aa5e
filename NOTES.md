# Notes
README.md gives the main rules, and says what a phrase's *starts* and a completion's *mark* are. A *prefix* is a piece from the front of a text.

## Rules that must always hold
1. I get exactly the completions that a full scan of every start of every phrase would give me: fewer typos first, then heavier ones, then those that were stored first. Skipping a branch never costs me one. The only exception is a kept list, which is what that scan gives for a prefix of what I typed.
2. What a session suggests depends only on its text, the choices that it was made with and the vocabulary as it is now. So typing a letter and deleting it restores the suggestions, a paste gives what typing it would, and it doesn't matter when I asked before.
3. I never see a value twice, however many phrases it's stored under.
4. The mark is the part that I typed, or in a kept list the part that I'd typed by then, and it never cuts a character in two. The part before the mark, the mark and the rest always make up the phrase that I stored.
5. What I store is found, with the value and the weight that I last gave that entry, until I remove it. After that it's never suggested, from any of its starts, even in a session that's already open.
6. While I type a stored phrase without a slip, from any of its starts, it matches with no typos after every key. That holds for Korean as the keyboard redraws it, and for Burmese in whichever order U+103A and U+1037 were stored or typed. There are two exceptions: й typed as two code points, and other combining characters that count as letters but are stored out of Unicode's order, such as a Thai tone before the vowel below it.
7. Whenever something matches what I've typed, I get the same suggestions whether or not my session keeps its last ones, and they aren't called kept.

## Other rules
### Entries
- An entry is named by its exact phrase and its value, so "Polish" and "polish" are two entries, though they match alike.
- Equal values may differ, as two records with one id and different prices do. A `put` changes only the entry that it names, and a completion carries the value of the entry that it shows.
- Removing an entry and storing it again makes it the newest in a tie.
- A weight is any Int, even zero or negative, and a phrase may be empty.
- `put` doesn't refuse a value that doesn't equal itself, such as a NaN. Each time that it's stored makes a new entry, which is suggested at most once and can't be updated, looked up or removed. That's an exception to rules 3 and 5.

### Letters and typos
- Spaces, digits and punctuation are letters like any other.
- The accents are the usual ones of Latin, Greek and Cyrillic, the vowel points of Hebrew and Arabic, and Burmese's dot below, U+1037. Other combining characters count, so й isn't и, が isn't か, and Burmese's U+103A is a letter, as is an emoji's variation selector.
- Letters are counted once case and accents are ignored, so ß is two, and a Korean syllable is two to five, one for each key.
- A Korean consonant or vowel is the same letter alone or anywhere in a syllable, composed or decomposed. One that takes two keys, such as ㅘ or ㄺ, is those two letters, and one that takes one key, such as ㄲ or ㅐ, is a letter of its own. Archaic and half-width letters only match themselves.
- Two swapped letters are one typo only if nothing else is changed between or within them.

### Words and signs
- A word starts at a character that isn't a separator, and that begins the phrase or follows a separator. The separators are Unicode's white space, all of its punctuation but the apostrophes ' and ’, and ASCII's symbols. Other symbols, such as €, aren't separators.
- A word's sign is the one separator just before it, if that isn't white space and itself follows a separator. So the hyphen of "Jean-Paul" isn't one, and nor is the bracket of "see (#tag)". A sign doesn't count as another word.
- A match may run on past the 64th word. Where it starts plays no part in the order, and an entry is listed once and counts once in the size, however many starts it has.
- A separator takes with it every combining character that Unicode joins to it, so no word starts inside a character, and the keycap #️⃣ is a separator. It also takes an accent that follows a tab or a line break, though Unicode doesn't join those.
- A character that's ignored but isn't an accent, such as a soft hyphen or a direction control, can start a word, and counts toward the 64.
- Punctuation divides words even where a language uses it inside one, as with Catalan's middle dot, Hebrew's geresh, or ‘ for an apostrophe.

### Sessions
- A backspace deletes one Unicode code point, and does nothing in an empty box.
- A kept list has the marks and typos of its prefix.
- The list for a text with no letters, such as a lone accent, is never kept. So a first letter that matches nothing always gives nothing.
- An empty list is never called kept, even when it's empty because the limit is 0.
- A replaced text counts as typed one code point at a time. So a composed Korean syllable is one step, and no list is kept from the forms that it had while it was being typed. With only 하나 stored, "ㅎ" finds it and then "호" gives nothing.
