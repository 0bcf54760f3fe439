# Reviews

## 2027-01-06, at 7b1b7a2
**No bug found.**

### What I tried
All of it went through a separate program that imports the package.

- 4,000 random runs of three batches each, with blends, weights from 1e-320 to 1e308, loose accents and user names. A checker that shares no code with the package looked at their 91,266 names for near copies, bans, length, beginning, ending, word count and the form of user names. It only objected that banning a lone U+0307 allows İ, which NOTES.md counts as i.
- Eighteen lists, including Greek, Hebrew, Hindi, Thai, Korean, Turkish, Yoruba and product names with punctuation.
- Counts of 0 and 2^56, no attempts, a distance of 2^56, lengths from 1 to 100,000, and ranges that are backward or take in every Int.
- Blends of 7 names with 50 and with 5,000. Each list's share of the attempts was within 3 points of its weight.
- A million examples (7 s), 100,000 names (12 s), distance 4 (12 s), and 100,000 examples in 3,000 Chinese characters (12 to 30 s). 5,000 batches of one give the same names as one large batch.
- README.md's three programs, and the gaps that it and NOTES.md name.

### For the owner to decide
Each follows from a rule in README.md or NOTES.md, but could hurt a user. The worst is first. "The people" are README.md's eight, and "the towns" are the demo's fifty English ones. The seed is 7, and other settings are the defaults.

1. **A user name can be an example's own login.** Learn "Mary Ann Smith" and "Maryann Jones", and ask for 5 user names at distance 0. The first two are "maryannjones" and "maryannsmith". At the default distance, 5,000 user names from the people include "karethompson", one edit from Karen Thompson's login. An example keeps its spaces when it's compared. If examples are real people, should their logins be kept away too?
2. **A stray space or tab turns a ban off, with no warning.** Ban "hex " or "hex\t", as a line of a file might have it, and 5 towns include "Aylkenhex" and "Hexhard". Should a tab be dropped, and should a space also match a name's start or end?
3. **Passing `given()` as `taken` forgets the people behind user names.** The ticket's case 4 gives "drwrilenthelsonjr" and two more. With those taken, a new generator that's asked in the usual way gives "Dr Wrilen Thelson Jr" and the same two others. The first generator would have refused all three.
4. **A seed doesn't always give the same people as user names,** though the ticket says that it does. It needs no ban or taken name. The 248th name from the people is "Hen Thompson", but as a user name he's skipped for being near the 238th, "hethompson". The ticket's test users first differ at the 1,595th. This is NOTES.md's first open question.
5. **Carrying on with the same seed gives an empty batch.** Take 5,000 towns, pass them as `taken`, and ask for 5 more. It "made 0 of 5 names in 500 attempts", and blames repeats. The seed 8 fills it. README.md's programs all fix the seed, and its advice on repeats doesn't mention changing it.
6. **Invisible characters can hide a copy or a banned fragment.** Wrap the towns' "Bradford" in U+202A and U+202C, as pasting can, and move it last. 5,000 names then include one that looks just like the example "Bedford". Or add "Oxford" and "Wessex" to the towns, with a soft hyphen after "Ox" and "Wes", and ban "oxford". The 66th name reads "Bedfoxford".
7. **A user name can have a final letter in its middle,** as in "άγιοςνιος". NOTES.md allows it, but README.md's rule on final letters names no such exception.
8. **Two smaller gaps are just as NOTES.md says.** With the example "GIESSEN", "Gießer" can be given out at distance 1. An example of a million letters, with a distance of a million, panics for lack of stack.

## 2027-01-06, at a93ab7b
**Two bugs found.** Both need examples of which some, but not all, are in capitals.

This review looked at the learning, capitals, scores and growing, since the last one looked mostly at the filters. The people and the towns are as above. The seed is 7, and other settings are the defaults.

### Bugs
1. **One Greek example in capitals gives names that end in σ.**
   - Input: learn Αθήνα, Βόλος, Πάτρα, Λάρισα, Χανιά, Καβάλα, Τρίπολη, Κοζάνη and ΡΟΔΟΣ, and ask for 200 names.
   - Right answer: no name ends in σ. Greek ends a word with ς, and no example ends in a small σ. The ticket on broken joins called the opposite mistake, "Βόλοςρα", one that no reader would accept.
   - What it did: the batch is full, and 30 of its names end in σ, such as the 4th, "Αθήνισ", and the 27th, "Αθίποσ". With the last example written "Ρόδος", none does.
   - Scores show it too. From the first eight towns alone, "Βόλος" and "βόλος" score 0.61, but "ΒΌΛΟΣ" scores 0.014. They should be equal, as "Ashford" and "ASHFORD" are, and as the test "a score ignores case…" in model.tests says.
2. **One long example in capitals can put every name in capitals.**
   - Input: learn Nike, Sony, Dell and MERCEDES-BENZ, and ask for 50 names.
   - Right answer: "Nercel", "Dedes-Benz", "Dedell" and so on. NOTES.md says that invented letters are capitals "where most of the examples have them", and only one of these four has a capital inside a word.
   - What it did: all 50 are in capitals, starting "NERCEL", "DEDES-BENZ" and "DEDELL". With BMW as the fourth example instead, none is.
   - The lighter list of a blend can win too. Blend Ann, Bob, Eve, Tom, Mary, John, Kate, Paul, Lucy and Mark at weight 3 with the towns in capitals at weight 2, and all of 500 names are in capitals.

### What I tried
All of it went through a separate program that imports the package.

- Capitals in mixed lists and blends, and blend shares with a list of one name, other orders, a length, a beginning or an ending.
- 3,000 random small lists with spaces, tabs, dashes, apostrophes and final letters, at orders from 1 to 9. None of their 33,912 names broke a rule on joins, marks or final letters, and nothing panicked. A development build gave the same names and scores for the first 300 lists.
- Each of Unicode 14's 144,762 characters in a user name's beginning, against Python's lowering and NFC. None differed.
- How often each name is drawn in 40,000 attempts, against its score. They agree at orders 1 and 2. At 3 and 5 they differ, but no rule says that they agree.
- Orders up to 2^62, 100,000 examples at order 10 (4 s and 755 MB with no real limit on the length), 100,000 bans (1 s), 100,000 taken names (7 s), and 5,000 names with a 92-letter beginning at distance 3 (30 s).
- Lists of codes, e-mail addresses, emoji and names with brackets, a list repeated 1,000 times, and a file that wasn't split into lines.

### For the owner to decide
None breaks a rule as NOTES.md words it, but each could hurt a user. The worst is first.

1. **With an ending, an example can come back whole.** 500 user names from the people, with the ending "@example.com", include "karenthompson@example.com" and "helenhughes@example.com". With " Jr", the 10th person is "Sarah Wilson Jr". Banning the examples kept both addresses out, but README.md only suggests that under Standards. Should the invented part be compared with the examples too?
2. **One example with a space decides what follows any beginning that ends in one.** Add "St Ives" to the towns, and ask for 200 names beginning "New ". 160 begin "New I", where 5 do without it.
3. **A beginning or an ending can all but remove a list from a blend.** Blend the first eight Greek towns above with the people, at equal weights. With the beginning "Dr ", 2% of the attempts have a Greek letter, and with the ending " Jr", 7%. README.md says that the share goes by the weight, and names no exception.
4. **A ban misses another kind of space or apostrophe.** Write the people with no-break spaces, as pasting can, and ban "mary s". 23 of 500 names read as if they had it, such as "Mary Smilen". Or learn O’Neil, O’Brien, O’Connor, Murphy, Kelly and Walsh, and ban "o'neil". The 32nd name is "O’Neilsy".
5. **Japanese's middle dot can split off an ending.** Learn ジョン・スミス, メアリー・ジョーンズ, ピーター・ライト, サラ・ウィルソン and カレン・トンプソン, and ask for 100 names ending "スミス". 50 have "・" just before it. A reader sees a word break there, but NOTES.md counts only dashes and whitespace.
