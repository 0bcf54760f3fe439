# Reviews

## 2027-01-06, at 7b1b7a2
**No bug found.**

### What I tried
All of it went through a separate program that imports the package.

- 4,000 random runs of three batches each, with blends, weights from 1e-320 to 1e308, loose accents and user names. A checker that shares no code with the package looked at their 91,266 names for near copies, bans, length, beginning, ending, word count and the form of user names. It only objected that banning a lone U+0307 allows İ, which NOTES.md counts as i.
- Eighteen lists, including Greek, Hebrew, Hindi, Thai, Korean, Turkish, Yoruba and product names with punctuation.
- Counts of 0 and 2^56, no attempts, a distance of 2^56, lengths from 1 to 100,000, and ranges that are backward or take in every Int.
- Blends of 7 names with 50 and with 5,000. Each list's share of the attempts was within 3 points of its weight.
- A million examples (7 s), 100,000 names (12 s), distance 4 (12 s), and 100,000 examples in 3,000 Chinese characters (12 to 30 s). 5,000 batches of one give the same names as one large batch.
- README.md's three programs, and the gaps that it and NOTES.md name.

### For the owner to decide
Each follows from a rule in README.md or NOTES.md, but could hurt a user. The worst is first. "The people" are README.md's eight, and "the towns" are the demo's fifty English ones. The seed is 7, and other settings are the defaults.

1. **A user name can be an example's own login.** Learn "Mary Ann Smith" and "Maryann Jones", and ask for 5 user names at distance 0. The first two are "maryannjones" and "maryannsmith". At the default distance, 5,000 user names from the people include "karethompson", one edit from Karen Thompson's login. An example keeps its spaces when it's compared. If examples are real people, should their logins be kept away too?
2. **A stray space or tab turns a ban off, with no warning.** Ban "hex " or "hex\t", as a line of a file might have it, and 5 towns include "Aylkenhex" and "Hexhard". Should a tab be dropped, and should a space also match a name's start or end?
3. **Passing `given()` as `taken` forgets the people behind user names.** The ticket's case 4 gives "drwrilenthelsonjr" and two more. With those taken, a new generator that's asked in the usual way gives "Dr Wrilen Thelson Jr" and the same two others. The first generator would have refused all three.
4. **A seed doesn't always give the same people as user names,** though the ticket says that it does. It needs no ban or taken name. The 248th name from the people is "Hen Thompson", but as a user name he's skipped for being near the 238th, "hethompson". The ticket's test users first differ at the 1,595th. This is NOTES.md's first open question.
5. **Carrying on with the same seed gives an empty batch.** Take 5,000 towns, pass them as `taken`, and ask for 5 more. It "made 0 of 5 names in 500 attempts", and blames repeats. The seed 8 fills it. README.md's programs all fix the seed, and its advice on repeats doesn't mention changing it.
6. **Invisible characters can hide a copy or a banned fragment.** Wrap the towns' "Bradford" in U+202A and U+202C, as pasting can, and move it last. 5,000 names then include one that looks just like the example "Bedford". Or add "Oxford" and "Wessex" to the towns, with a soft hyphen after "Ox" and "Wes", and ban "oxford". The 66th name reads "Bedfoxford".
7. **A user name can have a final letter in its middle,** as in "άγιοςνιος". NOTES.md allows it, but README.md's rule on final letters names no such exception.
8. **Two smaller gaps are just as NOTES.md says.** With the example "GIESSEN", "Gießer" can be given out at distance 1. An example of a million letters, with a distance of a million, panics for lack of stack.
