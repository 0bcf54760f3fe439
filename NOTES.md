# Notes

## Rules that must always hold
1. I never get one of my examples back, the same name twice, or a name within my edit distance of an example or an earlier name, even in different batches. For a user name, each example's own user name counts as an example too.
2. No name contains a fragment that I banned, even one that runs into the beginning or the ending that I asked for.
3. A copy, a near copy or a banned fragment is never hidden by a byte order mark or a line's end that came with it, or by swapping one apostrophe (', ‘ or ’), hyphen (-, U+2010 or U+2011) or whitespace character for another of its kind.
4. Every name has the length, the beginning and the ending that I asked for, with at least one invented letter between them, and meets every standard that I set for its batch. Joining its accents doesn't change that. For a user name, this goes by the name before it's rewritten.
5. An ending that I ask for is never split from the invented letters by a space or a hyphen that I didn't write.
6. A user name has no whitespace, and no capital that has a small letter.
7. A name is only rejected if it breaks a rule or misses a standard. It's counted under a filter that it broke, and never blocks a later name.
8. A batch has as many names as I asked for, or else says that it's short, and which filter rejected the most. It never tries more often than I allowed.
9. The same examples, requests and random numbers give me the same names.

## Other rules
These are the rules that neither SPEC.md nor README.md gives.

### Letters
- Whitespace and byte order marks, in any order, are dropped from around names that are compared. An example, a taken name or a banned fragment that has nothing left once it's trimmed is ignored.
- Any other invisible character is a letter, since some scripts need them. So is a byte order mark inside a name, or anywhere in a beginning or an ending.
- An accent that Unicode can't join to its letter is a letter of its own, in lengths, bans, edits and clusters. So banning "q" bans "q́". It's neither a vowel nor a consonant, so it ends a cluster, and one that follows Yoruba's "ẹ́" has no vowel directly before it.
- The vowels are those of the Latin, Greek and Cyrillic alphabets, with y, й and ў among them. Where the examples are thin, learning falls back on them, and other scripts are learned by their letters alone. In a cluster, every other letter of those three alphabets is a consonant, with case ignored as it is for edits. So ь and ъ are consonants, and ñ isn't n.
- A word break is any of Unicode's dashes or whitespace, tabs included. An apostrophe isn't one.

### Learning
- An example that's listed twice counts twice.
- An example with no letter, digit or symbol like ★, such as "--", teaches nothing, but still isn't copied. The same goes for a style whose weight is 0. Here a modifier letter, such as ʼ or Japanese's ー, counts as a mark, since it only makes sense beside another letter.
- A list with a tiny weight still decides what only it has seen, apart from what follows a word break that ends my beginning. Blend English towns into Japanese ones at a weight of 1e-12, and the beginning "Ke" can still give "Kesterfield". Any weight above 0 also lends the list's clusters.
- The examples vote on capitals at each kind of place: first in the name, inside a word, or after a given mark such as a space. Each has one vote, for the case that it has more of there, and abstains if they're level. In a blend, a list's examples share its weight. A tie gives small letters, even if every example with that place abstained, or only rounding parts the weights. So a list of "McKay" and "Smith" gives "Mcnab". A letter with no one-letter capital, such as ß, stays small.
- In an example, an ending or a scored text, a Σ with a letter of any alphabet directly before it and none directly after it counts as ς. An ending is taken to come after a letter, so the ending "Σ" is ς. In a beginning, Σ is always σ.

### Drafting
- A space, a hyphen or an apostrophe is only invented after a letter that it follows in some example.
- An example has the word break that ends my beginning if it has that very character, once or more. If no other start could reach the length and the ending, the examples that have it decide every time.
- After that break, a word that starts "as any word might" also gets the case of a name's first letter. So with "Newcastle upon Tyne" among fifty towns, one batch can have both "New Warwick" and, at that example's share, "New tyne".
- The letter that can't follow an invented final letter is one of any alphabet, whether it's invented or starts the ending. Anything else can follow it, such as a space, a hyphen, a digit or a vowel point, and a letter can follow that. A ς counts even where it's written as Σ, unless every invented letter is a capital. A final letter that ends my beginning isn't invented, so any letter can follow it.

### Copies and bans
- For bans and copies, "ß" is "ss". For edit distance, any letter whose capital is written as two, such as "ß" or "ΐ", is one letter. So "Gießen" is a copy of "GIESSEN", but "Gießer" isn't one edit from it.
- Swapping two letters is two edits.
- Marks of one kind are only one letter for bans, copies and edits, and only after the ends are trimmed. So the ban "hex\t" is the ban "hex ", but "hex\n" is "hex".
- A ban doesn't reach across a space or a hyphen, so banning "newt" allows "New Town".
- A beginning or an ending that contains a banned fragment isn't an error. The batch comes back empty, and blames the ban.

### Standards
- Only whitespace separates words, so a dash between two spaces is a word.
- An invented hyphen or apostrophe is an invented letter of its word. A word that's all mine is let off the word length, even if the space beside it was invented.
- If a cluster crosses both joins, and its invented part is two letters or more, its second chance takes an example that has that part with no vowel on either side, as "St Ives" has "st".
- A standard that makes no sense is an error even if the count is 0.

### User names
- In a user name, Σ is always σ, and both I and İ are i. Its accents are joined once it's rewritten, so "J̌", which is two code points, becomes the one letter "ǰ".
- A user name that was given out blocks a later name that's near it, however that's written, and so does its person. An example's own user name only blocks user names.

### Reports
- If several filters would reject a name, or a person and their user name, the first of banned, word_count, word_length, unsayable, low_score, example, near_example, repeat, near_earlier and unjoined gets the blame. That order also breaks a tie for the top filter. If nothing was rejected, there's no top filter.
- A name that NFC would change, by joining or reordering its accents, is rejected as unjoined and isn't mended, since that could change its length, its beginning or its ending. The standards judge it first, with its accents joined, and as many letters at each end count as mine as my beginning and ending have.
