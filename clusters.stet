// The runs of consonants that the examples have, by which a name is judged sayable.
import unicode
import ./letters
import ./runs { Run, runs_in }

// Its letters are folded. The two Bools are its place.
type Cluster { consonants: List<Char>, follows_vowel: Bool, precedes_vowel: Bool }

pub type Clusters { known: Set<Cluster> }

// The examples' accents have to be joined already.
pub fn Clusters.new(examples: [Text]) -> Clusters {
  var known = Set<Cluster>()
  for example in examples {
    spelling = example.char_list()
    for run in cluster_runs(spelling) { known.add(cluster_at(spelling, run)) }
  }

  Clusters { known }
}

pub fn Clusters.can_say(self, spelling: [Char], invented: Run) -> Bool {
  cluster_runs(spelling).all(run => @allows(spelling, run, invented))
}

fn Clusters.allows(self, spelling: [Char], run: Run, invented: Run) -> Bool {
  part = run.overlap(invented)
  if part.is_empty() { return true }

  whole = cluster_at(spelling, run)
  if @known.has(whole) { return true }

  // Between two vowels, a speaker can pause at a join, as in "Sand" + "ville". A consonant stands
  // beyond each join that the cluster crosses, so the part has the place that a cut there would
  // give it. If it crosses none, the part is the whole, and fails again.
  whole.follows_vowel
    and whole.precedes_vowel
    and (part.to - part.from == 1 or @known.has(cluster_at(spelling, part)))
}

fn cluster_runs(spelling: [Char]) -> List<Run> {
  runs_in(spelling.map(is_consonant)).filter(run => run.to - run.from >= 2)
}

fn cluster_at(spelling: [Char], run: Run) -> Cluster {
  Cluster {
    consonants: spelling[run.from..run.to].map(letters.fold),
    follows_vowel: run.from > 0 and is_vowel(spelling[run.from - 1]),
    precedes_vowel: run.to < spelling.size and is_vowel(spelling[run.to]),
  }
}

fn is_vowel(letter: Char) -> Bool { letters.kind(letter) == :vowel }

// This is narrower than the chain's consonants, which take in digits, marks and other scripts.
fn is_consonant(letter: Char) -> Bool {
  small = letters.fold(letter)
  unicode.is_letter(small)
    and unicode.script(small) is :latin | :greek | :cyrillic
    and not is_vowel(letter)
}
