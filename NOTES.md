# Notes

## Open questions
SPEC.md is a short brief, so these were decided without the owner.
- **Is "ASHFORD" a copy of "Ashford"?** Taken as yes. Every filter ignores case, and how an accented letter was typed. Accents themselves count, so banning "ano" doesn't ban "año".
- **Does a ban reach across a space or a hyphen?** Taken as no. Banning "newt" allows "New Town".
- **Is swapping two letters one edit?** Taken as no. An edit adds, drops or changes one letter.
- **How far back does "an earlier result" go?** Taken as every batch of the same generator.
- **May a required beginning and ending share letters?** Taken as no. At least one invented letter stands between them.

## Rules that must always hold
1. I never get one of my examples back, or a name within my edit distance of one.
2. I never get the same name twice, or two names within my edit distance of each other, even in different batches.
3. No name contains a fragment that I banned, even one that runs into the beginning or the ending that I asked for.
4. Every name has the length, the beginning and the ending that I asked for.
5. A batch has as many names as I asked for, or else says that it's short, and which filter rejected the most. It never tries more often than I allowed.
6. The same examples, requests and random numbers give me the same names.
