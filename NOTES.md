# Notes

## Open questions
- **After a beginning that ends in a word break, does starting "as any word might" go for the capital too?** Taken as yes, so such a word gets the case of a name's first letter. Otherwise "Newcastle upon Tyne" among fifty towns would give "New warwick" every time. The cost is that one batch can have both "New Warwick" and, at that example's share, "New tyne". A break that's invented still goes by the vote at its own place.

## Rules that must always hold
1. I never get one of my examples back, or a name within my edit distance of one, even if the example came with a byte order mark.
2. I never get the same name twice, or two names within my edit distance of each other, even in different batches.
3. No name contains a fragment that I banned, even one that runs into the beginning or the ending that I asked for, and even if it came with a byte order mark or a line's end.
4. Every name has the length, the beginning and the ending that I asked for, with at least one invented letter between them. Joining its accents doesn't change that. For a user name, this goes by the name before it's rewritten.
5. A batch has as many names as I asked for, or else says that it's short, and which filter rejected the most. It never tries more often than I allowed.
6. The same examples, requests and random numbers give me the same names.
7. A name is only rejected if it breaks a rule, and is counted under a filter that it broke.
8. An ending that I ask for is never split from the invented letters by a space or a hyphen that I didn't write.
9. Every name in a batch meets every standard that I set for it. For a user name, this goes by the name before it's rewritten.
10. A name that a standard turned away never blocks a later one.
11. A user name has no whitespace, and no capital that has a small letter.
12. No user name is an example's own user name, or within my edit distance of one.
13. Swapping one apostrophe (', ‘ or ’), hyphen (-, U+2010 or U+2011) or whitespace character for another of its kind never hides a banned fragment, a copy or a near copy.

## Other rules
- Every filter ignores case, and how an accented letter was typed, so "ASHFORD" is a copy of "Ashford". Accents themselves count, so banning "ano" doesn't ban "año".
- The Turkish ı and İ are the same letter as i, since the package isn't told the language. So banning "ır" bans "Irmak", and also "Mira".
- Marks of one kind are only merged for bans, copies and edits, and after the ends are trimmed. So the ban "hex\t" is the ban "hex ", but "hex\n" is "hex". Learning, capitals and scores keep them apart.
- A ban doesn't reach across a space or a hyphen. Banning "newt" allows "New Town", except as a user name.
- Swapping two letters is two edits.
- A beginning and an ending never share letters.
- A list with a tiny weight still decides what only it has seen. Blend English towns into Japanese ones at a weight of 1e-12, and the beginning "Ke" can still give "Kesterfield". What follows a word break that ends my beginning is the exception.
- An example has that break if it has that very character, once or more, and a tab counts as one. If no other start could reach the length and the ending, the examples that have it decide every time.
- A list's weight is its share of the attempts, and not of the names that come back.
- An example that's listed twice counts twice.
- Neither the distance nor an example's length has a limit. If both are huge, as with an example of a million letters and a distance as large, `invent` runs out of stack and panics.
- Whitespace and byte order marks, in any order, are dropped from around an example, a taken name, a text that's scored and names that are compared. An example or a taken name with nothing left is ignored. A beginning or an ending keeps them.
- Any other invisible character is a letter, since some scripts need them. So is a byte order mark inside a name.
- An example with no letter, digit or symbol like ★, such as "--", teaches nothing, but still isn't copied. The same goes for a style whose weight is 0. Here a modifier letter, such as ʼ or Japanese's ー, counts as a mark, since it only makes sense beside another letter.
- Byte order marks, carriage returns and line feeds at either end of a banned fragment are dropped. Its spaces count. If nothing is left, it bans nothing.
- An accent that Unicode can't join to its letter is a letter of its own, in lengths, bans, edits and clusters. So banning "q" bans "q́". It's neither a vowel nor a consonant, so it ends a cluster, and one that follows Yoruba's "ẹ́" has no vowel directly before it.
- For bans and copies, "ß" is "ss". For edit distance it's one letter, and so is any other whose capital is written as two, such as "ΐ". So "Gießen" is a copy of "GIESSEN", but "Gießer" isn't one edit from it.
- A beginning or an ending that contains a banned fragment isn't an error. The batch comes back empty, and blames the ban.
- If several filters would reject a name, the first of banned, word_count, word_length, unsayable, low_score, example, near_example, repeat, near_earlier and unjoined gets the blame. That order also breaks a tie for the top filter. If nothing was rejected, there's no top filter.
- A name that NFC would change, by joining or reordering its accents, is rejected as unjoined and isn't mended, since that could change its length, its beginning or its ending.
- `:like_examples` runs from the shortest example's length to the longest's plus the beginning and the ending.
- The examples vote on capitals at each kind of place: first in the name, inside a word, or after a given mark such as a space. Each has one vote, for the case that it has more of there, and abstains if they're level. In a blend, a list's examples share its weight. A tie gives small letters, even if every example with that place abstained, or only rounding parts the weights. So a list of "McKay" and "Smith" gives "Mcnab". A letter with no one-letter capital, such as ß, stays small.
- A space, a hyphen or an apostrophe is only invented after a letter that it follows in some example.
- The word breaks that can't be invented just before an ending are all of Unicode's dashes and whitespace, tabs included. An apostrophe isn't one.
- An invented ς, or one of Hebrew's five final letters, is never directly followed by a letter of any alphabet, whether that's invented or starts the ending. Anything else can follow it, such as a space, a hyphen, a digit or a vowel point, and a letter can follow that. A ς counts even where it's written as Σ, unless every invented letter is a capital. Each of the six is let off if some learned example has it before a letter. One that ends my beginning isn't invented, so any letter can follow it.
- In an example, an ending or a scored text, a Σ with a letter of any alphabet directly before it and none directly after it counts as ς. An ending is taken to come after a letter, so the ending "Σ" is ς. In a beginning, Σ is always σ.
- A name that would split off its ending, or have a letter after a final one, uses up no attempt, and no filter is blamed for it. If no other name has the length, the request fails as out of reach.
- The fallback knows the vowels of the Latin, Greek and Cyrillic alphabets, and counts y, й and ў among them, but not ъ. Other scripts are learned by their letters alone.
- Any of Unicode's whitespace separates words, and nothing else does, so a dash between two spaces is a word.
- An invented hyphen or apostrophe is an invented letter of its word. A word that's all mine is let off the word length, even if the space beside it was invented.
- In a cluster, a consonant is a Latin, Greek or Cyrillic letter that isn't one of the fallback's vowels, with case ignored as it is for edits. So ь and ъ are consonants, and ñ isn't n.
- Every list with a weight above 0 lends its clusters, however tiny the weight is.
- If a cluster crosses both joins, and its invented part is two letters or more, its second chance takes an example that has that part with no vowel on either side, as "St Ives" has "st".
- A name that would be rejected as unjoined is judged by the standards first, with its accents joined. As many letters at each end count as mine as my beginning and ending have.
- A standard that makes no sense is an error even if the count is 0.
- The rules on copies and bans outrank a seed's giving the same people. A person whose user name breaks one is rejected, under the filter that the user name broke.
- A user name that was given out blocks a later name that's near it, however that's written. An example's own user name only blocks user names.
- A user name's accents are joined once it's rewritten, so "J̌", which is two code points, becomes the one letter "ǰ".
- A person who was given out as a user name still blocks later names, as if written in the usual way.
- If a person and their user name break different rules, the first filter of the two gets the blame.
- In a user name, Σ is always σ, and both I and İ are i. A final letter stays as it is, though a letter may follow it once the space is dropped.
