# Notes

## Open questions
SPEC.md is a short brief, so these were decided without the owner.
- **Is "ASHFORD" a copy of "Ashford"?** Taken as yes. Every filter ignores case, and how an accented letter was typed. Accents themselves count, so banning "ano" doesn't ban "año".
- **Are the Turkish ı and İ the same letter as i?** Taken as yes. Which of them pair with I and i depends on the language, and the package isn't told that. So banning "ır" bans "Irmak", and also "Mira".
- **Does a ban reach across a space or a hyphen?** Taken as no. Banning "newt" allows "New Town".
- **Is swapping two letters one edit?** Taken as no. An edit adds, drops or changes one letter.
- **How far back does "an earlier result" go?** Taken as every batch of the same generator.
- **May a required beginning and ending share letters?** Taken as no. At least one invented letter stands between them.

## Rules that must always hold
1. I never get one of my examples back, or a name within my edit distance of one.
2. I never get the same name twice, or two names within my edit distance of each other, even in different batches.
3. No name contains a fragment that I banned, even one that runs into the beginning or the ending that I asked for.
4. Every name has the length, the beginning and the ending that I asked for, with at least one invented letter between them. Joining its accents doesn't change that.
5. A batch has as many names as I asked for, or else says that it's short, and which filter rejected the most. It never tries more often than I allowed.
6. The same examples, requests and random numbers give me the same names.
7. A name is only rejected if it breaks a rule, and is counted under a filter that it broke.

## Other rules
- Whitespace around an example or a taken name is dropped, and a blank one is ignored.
- An example with no letter or digit, such as "--", teaches nothing, but still isn't copied. The same goes for a style whose weight is 0.
- A banned fragment is used as it's given, spaces included. An empty one bans nothing.
- An accent that Unicode can't join to its letter is a letter of its own, in lengths, bans and edits. So banning "q" bans "q́".
- For bans and copies, "ß" is "ss". For edit distance it's one letter, and so is any other whose capital is written as two, such as "ΐ".
- A beginning or an ending that contains a banned fragment isn't an error. The batch comes back empty, and blames the ban.
- If several filters would reject a name, the first of banned, example, near_example, repeat, near_earlier and unjoined gets the blame. That order also breaks a tie for the top filter. If nothing was rejected, there's no top filter.
- A name that NFC would change, by joining or reordering its accents, is rejected as unjoined and isn't mended, since that could change its length, its beginning or its ending.
- `:like_examples` runs from the shortest example's length to the longest's plus the beginning and the ending.
- Invented letters are capitals where most of the examples have them: first in the name, inside a word, or after a given mark such as a space. So a list of "McKay" and "Smith" gives "Mcnab".
- A space, a hyphen or an apostrophe is only invented after a letter that it follows in some example.
- The fallback knows the vowels of the Latin, Greek and Cyrillic alphabets. Other scripts are learned by their letters alone.
