# namesmith

namesmith is a Stet package that invents names. You give it some examples, such as towns, products or people, and it learns their letter habits and makes up more that sound like them. Fifty example towns are enough for five thousand new ones, none of them a copy or a near copy of an example or of each other.

## A first program
Make a project and add this package to it, with the path of this folder in place of PATH/TO/namesmith:

```sh
stet new towns tool empty
cd towns
stet add PATH/TO/namesmith local/namesmith
```

Then put this in src/main.stet. It learns from seven towns, and asks for five more that end in "ton".

```stet
import random
import local/namesmith { Generator, Model, Request, Rules }

fn main() {
  model = Model.learn(["Ashford", "Banbury", "Chester", "Dorking", "Farnham", "Taunton", "Whitby"])
  var towns = Generator(model, Rules { distance: 1, banned: ["ass"] })
  var rng = random.new(7)

  match towns.invent(Request { count: 5, length: :between(7, 10), ending: "ton" }, edit rng) {
    :full(names) => for name in names { Console.print("{name.text} {name.score.to_fixed(2)}") }
    :short(shortfall) => Log.line("{shortfall}")
  }
}
```

`stet run src/main.stet` prints each name with its score, which is higher the more like the examples it is:

```text
Binginton 0.11
Cheston 0.48
Whfonton 0.34
Dorkinton 0.51
Whinton 0.41
```

The seed, which is 7 here, decides the names, so change it to get others. For a longer program, with a blend and a batch that comes back short, run `stet run demo/main.stet` in this folder.

## Learning
A `Model` holds what was learned from the examples.

| Call | What it does |
|-|-|
| `Model.learn(names, order = 3)` | It learns from one list. A letter depends on up to `order` letters before it, and on fewer where the examples are thin. |
| `Model.blend([Style { names, weight }, …], order = 3)` | It learns from several lists. A list's share of the attempts goes by its weight, and not by its size. A short list has more of its attempts rejected. |
| `model.score(text)` | It says how typical any text is, above 0 and up to 1. That's the geometric mean of the chances of its letters and its end, so only compare scores from one model. |

**A beginning or an ending can shift a blend's shares,** toward the list that it suits. In an even blend of eight English people and eight Greek towns, 71 of 200 names had Greek letters, but only 16 did with the ending " Jr".

Learning fails with `:no_examples` if there's nothing to learn from, or with `:bad_weight` for a weight that's negative or isn't finite.

## Inventing
`Generator(model, rules)` makes a generator, which remembers every name that it gives out, across batches. Its rules hold for all of those batches.

| In `Rules` | Default | Meaning |
|-|-|-|
| `distance` | 1 | A name this many edits or fewer from an example or an earlier name is rejected. An edit adds, drops or changes a letter. With 0, only copies are rejected. |
| `banned` | `[]` | No name may contain one of these fragments, even across its beginning or ending. |
| `taken` | `[]` | These names are treated as earlier results. |

All three ignore case, but not accents. [Letters and marks](#letters-and-marks) has the details.

`generator.invent(request, edit rng)` makes a batch.

| In `Request` | Default | Meaning |
|-|-|-|
| `count` | | This is how many names you want. |
| `length` | `:like_examples` | The default runs from the shortest example's length to the longest's plus the beginning and the ending. You can also give `:exactly(7)` or `:between(5, 9)`, for the whole name. |
| `beginning`, `ending` | `""` | They keep the case that you give them. At least one letter is invented between them. |
| `max_attempts` | 100 × `count` | This is the limit for the whole batch. |
| `user_names` | `false` | See [User names](#user-names). |
| `words`, `word_length`, `sayable`, `lowest_score` | Off | See [Standards](#standards). |

A batch is `:full(names)`, or `:short(shortfall)` if the attempts ran out. Each name has its `text` and its `score`.

`invent` fails if no name could have the length at all. The failure is `:no_room` if the beginning and ending fill it, or `:out_of_reach` if the examples show no way to end there.

### Beginnings and endings
**With a beginning or an ending, an example can come back whole inside a name,** because only whole names are compared. With the ending " Jr", the example "Sarah Wilson" can come back as "Sarah Wilson Jr". Banning the examples prevents that: `Rules { banned: examples }`. A short example, such as "Ely", then bans every name that contains it.

The last invented letter before an ending is never a space, a hyphen or any other word break, whatever the ending's case. So the ending "Smith" is always attached, as in "HesanSmith", and " Smith" is always a word of its own, as in "Petery Smith".

If your beginning ends in a word break, as "New " does, the examples that have that break decide how the next word starts only as often as their share of the learned examples, by weight. In the other attempts it starts as any word might. So "St Ives" among fifty towns decides one in 51. If every example has that break, they always decide. A score takes no notice of this share.

### Carrying on in a later run
`generator.given()` lists the names that it has given out. Save them, and pass them as `taken` to the next run's generator.

- **Use a new seed.** The old one drafts the old names again, and each uses up an attempt. After 5,000 towns, a request for 5 more with the same seed makes none.
- **`taken` doesn't remember the people behind user names.** `given()` has only "drannleejr", so the next run can give "Dr Ann Lee Jr", which the first generator would have refused.

### When a batch is short
A shortfall has the `names` that were made, and `top_filter()` says which filter rejected the most. It prints as, for example, "made 30 of 500 names in 2000 attempts, of which 1568 were too near an earlier name".

| Filter | What to try |
|-|-|
| `:banned` | Look for a banned fragment in the beginning or the ending. |
| `:word_count` | Try a wider range, a `length` that suits that many words, or examples that have that many. The words of the beginning and the ending count too. |
| `:word_length` | Try a wider range, or a `length` that such words and their spaces add up to. A beginning or an ending that's attached counts toward its word, so give it a space to let it off. |
| `:unsayable` | Try more examples, a higher order, or a blend with a list that has the clusters you want. Look for consonants where the beginning or the ending meets the invented letters. |
| `:low_score` | Try a lower `lowest_score`, or more attempts. An unusual beginning or ending lowers every score. |
| `:example`, `:near_example` | Try a lower order, a smaller distance, or more examples. An example that's listed many times is copied more, so removing repeats helps. |
| `:repeat`, `:near_earlier` | Try longer names, a smaller distance, or more attempts. If you're carrying on from an earlier run, change the seed. |
| `:unjoined` | Look for an ending that starts with an accent, which would join the letter before it. |

## Standards
Some invented names are clumsy. A request can set standards for its batch, so that you needn't weed it. This makes test users:

```stet
import random
import local/namesmith { Generator, Model, Request }

fn main() {
  people = Model.learn([
    "Mary Smith", "Peter Jones", "Helen Hughes", "Sarah Wilson", "Karen Thompson", "Susan Wright",
    "Anna Lloyd-Evans", "Mark Stone",
  ])
  var users = Generator(people), rng = random.new(7)

  wanted = Request { count: 500, words: :exactly(2), word_length: :between(4, 8), sayable: true }
  match users.invent(wanted, edit rng) {
    :full(names) => for name in names { Console.print(name.text) }
    :short(shortfall) => Log.line("{shortfall}")
  }
}
```

| In `Request` | Such as | Meaning |
|-|-|-|
| `words` | `:exactly(2)` or `:between(1, 3)` | This is how many words the whole name has, with its beginning and ending. Only whitespace separates them, so "Anna Lloyd-Evans" has two. |
| `word_length` | `:exactly(5)` or `:between(4, 8)` | This is the length of the whole of each word that has an invented letter, counted as `length` is. A word that's all yours, such as "Dr" in the beginning "Dr ", is let off. |
| `sayable` | `true` | Consonants cluster only as they do in the examples, so the English towns give no "Glbury". |
| `lowest_score` | `0.25` | The name's score is at least this. |

A cluster is a whole run of two or more Latin, Greek or Cyrillic consonants. Other scripts aren't judged. In a sayable name, each cluster with an invented letter is also in some learned example, in any case, and in the same place: with or without a vowel just before it, and just after it. A cluster between two vowels that reaches into your beginning or ending also passes if its invented part is one letter, or would pass with the word cut at the joins. So with the ending "ville", "Sandville" passes because "nd" ends Richmond.

For the most typical names, set a lowest score instead of asking for extra and throwing names away. A name that you throw away still blocks later ones. One that misses a standard only uses an attempt, and a later request can still give it. To choose the number, look at the scores of a trial batch from another generator with the same model.

A high score doesn't keep out an example with something added, such as "Tivertonbury". Banning the examples does.

A standard that the examples, the beginning or the ending can never meet isn't an error. The batch comes back empty, and says what rejected its attempts. But `invent` fails with `:bad_words` or `:bad_word_length` if that range holds no number above 0, and with `:bad_lowest_score` if that isn't a number from 0 to 1. It names the first of these, after `:no_room` and before `:out_of_reach`.

## User names
With `user_names: true`, a batch's names come back as user names, so "Karen Wiles" is "karenwiles". In the program above, this request gives "susarkwright", "sarahsmighus" and so on:

```stet
wanted = Request {
  count: 5, words: :exactly(2), word_length: :between(4, 8), sayable: true, user_names: true,
}
```

All whitespace is dropped and each capital becomes its small letter, in your beginning and ending too. Accents, digits, hyphens and everything else stay, and the text is still in NFC. `given()` lists each name as it came back.

The length, the beginning, the ending, the standards and the score go by the *person*, which is the name before it's rewritten. So "karenwiles" has a length of 11 and two words.

A user name also keeps your distance from every example's own user name, so you never get a real person's user name as a whole name. With the example "Mary Ann Smith", "maryannsmith" is rejected as `:example`, and "maryannsmyth" as `:near_example`.

**With a beginning or an ending, you can get a real person's user name inside a name.** With the ending "@example.com", the example "Mary Smith" can come back as "marysmith@example.com". Banning the examples prevents that. Ban their user names as well, or an invented "Maryann Smith" could still give the address of the example "Mary Ann Smith".

Taken names keep their spaces, so list the user names themselves in `taken`.

A seed gives the same people as it does without user names, with one exception: `Rules` hold for the user name as well as the person. So "New Town" is rejected if you've banned "newt", and "Mar Yann" is rejected once "maryann" has been given out, is taken or is an example's user name. That uses an attempt, and the batch can differ from there on.

## Letters and marks
These are the fine points, which matter for text that's pasted, read from a file or not in English. NOTES.md has the rest.

- A name's text is in NFC, which joins accents to their letters, and its length counts its Unicode code points.
- Whitespace and byte order marks around an example, a taken name or a scored text are dropped. Byte order marks, carriage returns and line feeds at either end of a banned fragment are dropped too, but its spaces count.
- Bans, copies and edits ignore case, and how an accented letter was typed. Accents themselves count, so banning "ano" doesn't ban "año". The package isn't told the language, so the Turkish ı and İ count as i.
- They also take the apostrophes ', ‘ and ’ for one letter, and likewise the hyphens -, U+2010 and U+2011, and all whitespace characters. So banning "o'neil" bans "O’Neilsy". Names are still written with the characters that you gave.
- No letter directly follows an invented ς or Hebrew final letter, unless an example that was learned has that final letter before a letter. In a user name one can, once a space is dropped.
- A name that would break that rule, or have a word break just before its ending, uses up no attempt. If no other name has the length, `invent` fails with `:out_of_reach`. For instance, if every example ends in ς, an ending can't start with a letter that no example has.

## Speed
These are the times on one core, from the demo's fifty English towns:

| Names | Distance | Time |
|-|-|-|
| 5,000 | 1 | 0.15 s |
| 5,000 | 2 | 0.5 s |
| 5,000 | 3 | 1.6 s |
| 100,000 | 1 | 9 s |

Learning a million examples takes 4 s. Each call of `invent` first makes a plan, whose time and memory grow with the size of the model times the length of the names. So ask for one large batch and not many small ones. The package sets no limit on the examples, the distance, the length or the count, so if strangers choose those, limit them first.

Standards cost the attempts that they reject: 5,000 sayable towns with a lowest score of 0.25 take three times as long as any 5,000. A sayable batch also starts by reading the examples, which takes a fifth as long as learning them did.

User names take about twice as long, since both forms of each attempt are checked. So do that generator's later batches. Its first user name also works out every example's own.

A beginning that ends in a word break that only some examples have takes two plans.

## What's proved
Stet's prover has shown that these rules hold for every call that returns. The proofs rely on the claims of Stet's unicode and random packages, and leave out blank examples, blank taken names and empty fragments.

- **No copies.** No name is a copy of an example, a taken name or an earlier name from the same generator, or is within the distance of one. A different case, or another way of typing an accent, doesn't hide one. But for the distance, ß is one letter and not ss. Another apostrophe, hyphen or space of the same kind costs no edit.
- **No banned fragments.** No name contains one as you wrote it, even across its beginning or ending. That it's also caught in another case, or with its accents, apostrophes, hyphens or spaces typed another way, is only tested.
- **The shape that you asked for.** Each name has your beginning, your ending, at least one character between them, and a length that you allowed. For `:like_examples`, that the limits come from the shortest and the longest example is only tested. That joining its accents wouldn't change a name is checked on every attempt.
- **Your standards.** Each name meets every standard that you set for its batch. A sayable name is judged by the clusters of the learned examples, and no others.
- **User names.** A user name has no capital that has a small letter. Its person has the shape, the standards and the score. The rules on copies and bans hold for it as it comes back. It's no copy of an example's own user name either, and isn't within the distance of one. But taken names and fragments keep their spaces, so at distance 0 the taken name "Mary Ann Smith" doesn't rule out "maryannsmith".
- **No needless rejections.** An attempt is rejected exactly when it misses a standard or breaks a rule, either as a person or as the user name that you asked for. It's counted under the first such filter, and never blocks a later name.
- **True reports.** No batch makes more attempts than you allowed. A full one has exactly the count. A short one has fewer, used every attempt, and has each filter's true count. It blames the filter with the highest, or the first of those that tie.
- **Errors.** `invent` fails with `:no_room` exactly when the length leaves none. Otherwise it fails on a standard exactly when a range has no number above 0, or the lowest score isn't from 0 to 1, and it names the first. A failure gives out no names.

## What's only tested
The proofs take these steps on trust:

- Trimming drops all the whitespace around a name. It drops nothing else but byte order marks, and from a fragment only those and line ends.
- Ignoring case counts the Turkish ı and İ as i, keeps different letters such as n and ñ apart, and finds no fragment that isn't there. Marks of different kinds, such as a hyphen and an en dash, stay apart too.
- The right letters count as vowels, as consonants, and as something to learn from. Words are split at whitespace alone.

These rules are tested, and aren't proved either:

- A user name has no whitespace, and keeps everything else but its capitals. A seed gives the same people with and without user names, apart from the exception under [User names](#user-names).
- No word break is invented just before an ending, and no letter follows an invented final letter.
- `invent` fails with `:out_of_reach` just when it should, attempts vary enough for a batch to fill, and messages are worded as this page shows.
- The learning, blending, capitals and scores work as this page says, and so does the start of a word after your beginning. A seed keeps its names from one version to the next.
- Nothing panics or runs forever, except that a huge example with a huge distance does run out of stack. The indexes and sums that aren't proved safe are checked at run time.

The main tests are these:

- Generated runs of batches are compared with a plain version of the rules, name by name and count by count. They use blends, standards, user names, byte order marks, line ends, loose accents, ß, Greek's sigmas and Turkish's i's.
- Bans and copies are tried with every letter that has a case or an accent, in each case and typed each way. Bans are also tried beside a loose accent, and capitals with each of those letters.
- Bans, copies and near copies are tried with every pair of apostrophes, hyphens and whitespace characters. Generated runs get the same verdicts with those swapped.
- Every name of six characters from a small alphabet, with every size of beginning and ending, is compared with a plain version of the word length and of what's sayable.
- The search for near names, the bans and the growing are each compared with a plain version.
- Drafts from small generated lists are compared with a plain list of every name that the rules on word breaks and final letters allow. A length has to be out of reach exactly when that list is empty.
- In generated blends, the votes on capitals are compared with an exact count, and the drafts that a word break's examples decide are compared with their share.
- A script measures every pair of 5,000 names, and of 5,000 user names and their examples' own.

## Working on the package
To check a change, run `stet prove --thorough` and then `stet test --thorough --scripts`. NOTES.md has the rules that a change has to keep.

namesmith.stet lists what callers can use. model.stet learns, request.stet checks what's asked for, drafter.stet drafts names, standards.stet and filters.stet judge them, and generator.stet runs those steps for a batch. Claims stand beside their code, apart from the laws on case and accents in unicode_laws.stet.

Each module's tests are in the .tests file beside it. The tests in test/ ask for whole batches as a caller would, with a file for each subject. Tests share the lists in samples.tests and the helpers in helpers.tests.
