# namesmith

A Stet package that learns the letter habits of a list of names and invents more. Fifty example towns are enough for five thousand new ones, none of them a copy or a near copy of an example or of each other.

Add it to a program with `stet add PATH/TO/namesmith local/namesmith`.

```stet
import random
import local/namesmith { Generator, Model, Request, Rules }

fn main() {
  model = Model.learn(["Ashford", "Banbury", "Chester", "Dorking", "Farnham", "Taunton", "Whitby"])
  var towns = Generator(model, Rules { distance: 1, banned: ["ass"] })
  var rng = random.new(7)

  match towns.invent(Request { count: 5, length: :between(7, 10), ending: "ton" }, edit rng) {
    :full(names) => for name in names { Console.print("{name.text} {name.score.to_fixed(2)}") }
    :short(shortfall) => Log.line("{shortfall}")
  }
}
```

demo/main.stet is a longer program, with a blend and a short batch.

## Learning
| Call | What it does |
|-|-|
| `Model.learn(names, order = 3)` | Learns from one list. A letter depends on up to `order` letters before it, and on fewer where the examples are thin. |
| `Model.blend([Style { names, weight }, …], order = 3)` | Learns from several lists. A list's share goes by its weight, and not by its size. |
| `model.score(text)` | How typical any text is, above 0 and up to 1. It's the geometric mean of the chances of its letters and its end, so only compare scores from one model. |

Learning fails with `:no_examples`, or with `:bad_weight` for a weight that's negative or isn't finite.

## Inventing
`Generator(model, rules)` remembers every name that it gives out, across batches. `generator.given()` lists them.

| In `Rules` | Default | Meaning |
|-|-|-|
| `distance` | 1 | A name this many edits or fewer from an example or an earlier name is rejected. An edit adds, drops or changes a letter. With 0, only copies are rejected. |
| `banned` | `[]` | Fragments that no name may contain, even across its beginning or ending. |
| `taken` | `[]` | Names to treat as earlier results, such as the last run's `given()`. |

All three ignore case, but not accents. `generator.invent(request, edit rng)` makes a batch.

| In `Request` | Default | Meaning |
|-|-|-|
| `count` | | How many names you want. |
| `length` | `:like_examples` | Or `:exactly(7)` or `:between(5, 9)`. It counts the whole name's Unicode code points, with accents joined to their letters (NFC). |
| `beginning`, `ending` | `""` | They keep the case that you give them. At least one letter is invented between them. |
| `max_attempts` | 100 × `count` | For the whole batch. |

A batch is `:full(names)`, or `:short(shortfall)` if the attempts ran out. Each name has its `text`, which is in NFC, and its `score`. A shortfall has the `names` that were made, and `top_filter()` says which filter rejected the most. It prints as, for example, "made 30 of 500 names in 2000 attempts, of which 1568 were too near an earlier name".

| Filter | What to try |
|-|-|
| `:banned` | Look for a banned fragment in the beginning or the ending. |
| `:example`, `:near_example` | A lower order, a smaller distance, or more examples. |
| `:repeat`, `:near_earlier` | Longer names, a smaller distance, or more attempts. |
| `:unjoined` | Look for an ending that starts with an accent, which would join the letter before it. |

`invent` fails if no name could have the length at all: with `:no_room` if the beginning and ending fill it, or `:out_of_reach` if the examples show no way to end there.

Some invented names are clumsy. For the best ones, ask for more than you need and keep those with the highest scores.

## Speed
On one core, from the demo's fifty English towns:

| Names | Distance | Time |
|-|-|-|
| 5,000 | 1 | 0.15 s |
| 5,000 | 2 | 0.5 s |
| 5,000 | 3 | 1.6 s |
| 100,000 | 1 | 9 s |

Learning a million examples takes 4 s. Each call of `invent` first makes a plan, whose time and memory grow with the size of the model times the length of the names. So ask for one large batch and not many small ones, and if strangers choose the length or the count, limit them first.

## What's proved
- Of all the names that a generator gives out, in any batch, none is within the distance of an example, of a taken name or of another of them. None is given twice.
- None contains a banned fragment.
- Each has the beginning and the ending that were asked for.
- A full batch has exactly the count. A short one has fewer, used exactly the attempts that were allowed, and counts each attempt as a name or a rejection. No filter has a higher count than the one that it blames.

The first two are proved of names and fragments in the form that they're compared in, with case folded and accents joined, and leave out blank examples and empty fragments. Putting them in that form is only tested. All are about calls that return.

These are only tested: that names have the length that was asked for, that a good name isn't rejected and so batches do fill, that a rejection is counted under the right filter, that the same seed gives the same names, and all of the learning, blending, capitals and scores. The tests compare the search for near names, the bans and the growing with plain versions, and a script measures every pair of 5,000 names.
