# Notes

## Open questions
SPEC.md is a short brief, so these were decided without the owner.
- **Is "ASHFORD" a copy of "Ashford"?** Taken as yes. Every filter ignores case, and how an accented letter was typed. Accents themselves count, so banning "ano" doesn't ban "año".
- **Are the Turkish ı and İ the same letter as i?** Taken as yes. Which of them pair with I and i depends on the language, and the package isn't told that. So banning "ır" bans "Irmak", and also "Mira".
- **Does a ban reach across a space or a hyphen?** Taken as no. Banning "newt" allows "New Town".
- **Is swapping two letters one edit?** Taken as no. An edit adds, drops or changes one letter.
- **How far back does "an earlier result" go?** Taken as every batch of the same generator.
- **May a required beginning and ending share letters?** Taken as no. At least one invented letter stands between them.
- **Is "Gießer" one edit from "GIESSEN"?** Taken as no, though "Gießen" is a copy of it. Edits ignore case one letter at a time. The alternative is to count them both ways, and reject a name that's near in either.
- **Should a list with a tiny weight decide what only it has seen?** Taken as yes. Blend English towns into Japanese ones at a weight of 1e-12, and the beginning "Ke" can still give "Kesterfield", and "Salisbury" scores 0.13 and not 0.0003. The alternative is to fall back on the heavier list there, which would change every blend's names.
- **Is a list's weight its share of the attempts, or of the names that come back?** Taken as the attempts. A short list runs out of new names sooner, so three towns with three quarters of the weight began only a third of 2,000 names.
- **Does an example that's listed twice count twice?** Taken as yes. So fifty towns that are each listed twenty times give mostly copies, and a batch of 5,000 comes back short.
- **Should the distance or an example's length have a limit?** Taken as no. If both are huge, as with an example of a million letters and a distance as large, `invent` runs out of stack and panics.

## Rules that must always hold
1. I never get one of my examples back, or a name within my edit distance of one, even if the example came with a byte order mark.
2. I never get the same name twice, or two names within my edit distance of each other, even in different batches.
3. No name contains a fragment that I banned, even one that runs into the beginning or the ending that I asked for, and even if it came with a byte order mark or a line's end.
4. Every name has the length, the beginning and the ending that I asked for, with at least one invented letter between them. Joining its accents doesn't change that.
5. A batch has as many names as I asked for, or else says that it's short, and which filter rejected the most. It never tries more often than I allowed.
6. The same examples, requests and random numbers give me the same names.
7. A name is only rejected if it breaks a rule, and is counted under a filter that it broke.
8. An ending that I ask for is never split from the invented letters by a space or a hyphen that I didn't write.

## Other rules
- Whitespace and byte order marks, in any order, are dropped from around an example, a taken name, a text that's scored and names that are compared. An example or a taken name with nothing left is ignored. A beginning or an ending keeps them.
- Any other invisible character is a letter, since some scripts need them. So is a byte order mark inside a name.
- An example with no letter, digit or symbol like ★, such as "--", teaches nothing, but still isn't copied. The same goes for a style whose weight is 0.
- Byte order marks, carriage returns and line feeds at either end of a banned fragment are dropped. Its spaces count. If nothing is left, it bans nothing.
- An accent that Unicode can't join to its letter is a letter of its own, in lengths, bans and edits. So banning "q" bans "q́".
- For bans and copies, "ß" is "ss". For edit distance it's one letter, and so is any other whose capital is written as two, such as "ΐ".
- A beginning or an ending that contains a banned fragment isn't an error. The batch comes back empty, and blames the ban.
- If several filters would reject a name, the first of banned, example, near_example, repeat, near_earlier and unjoined gets the blame. That order also breaks a tie for the top filter. If nothing was rejected, there's no top filter.
- A name that NFC would change, by joining or reordering its accents, is rejected as unjoined and isn't mended, since that could change its length, its beginning or its ending.
- `:like_examples` runs from the shortest example's length to the longest's plus the beginning and the ending.
- Invented letters are capitals where most of the examples have them: first in the name, inside a word, or after a given mark such as a space. So a list of "McKay" and "Smith" gives "Mcnab". A letter with no one-letter capital, such as ß, stays small.
- A space, a hyphen or an apostrophe is only invented after a letter that it follows in some example.
- The word breaks that can't be invented just before an ending are all of Unicode's dashes and whitespace, tabs included. An apostrophe isn't one.
- An invented ς, or one of Hebrew's five final letters, is never directly followed by a letter of any alphabet, whether that's invented or starts the ending. Anything else can follow it, such as a space, a hyphen, a digit or a vowel point. Each of the six is let off if some learned example has it before a letter. One that ends my beginning isn't invented, so any letter can follow it.
- That rule holds for a ς even where it's then written as Σ, unless every invented letter is a capital.
- A name that would split off its ending, or have a letter after a final one, uses up no attempt, and no filter is blamed for it. If no other name has the length, the request fails as out of reach.
- The fallback knows the vowels of the Latin, Greek and Cyrillic alphabets, and counts y, й and ў among them, but not ъ. Other scripts are learned by their letters alone.
