// The runs of consonants that the examples have, by which a name is judged sayable.
import unicode
import ./letters
import ./runs { Run, is_run, runs_in }

// Its letters are folded. The two Bools are its place.
type Cluster { consonants: List<Char>, follows_vowel: Bool, precedes_vowel: Bool }

spec fn is_cluster(spelling: [Char], run: Run) -> Bool {
  run.to - run.from >= 2 and is_run(spelling.map(is_consonant), run.from, run.to)
}

spec fn has_vowel_at(spelling: [Char], at: Int) -> Bool {
  0 <= at < spelling.size and is_vowel(spelling[at])
}

// Whether a text has these folded consonants as a cluster, with or without a vowel on each side.
spec fn has_cluster(spelling: [Char], consonants: [Char], before: Bool, after: Bool) -> Bool {
  any run: Run {
    is_cluster(spelling, run)
      and spelling[run.from..run.to].map(letters.fold_letter) == consonants
      and has_vowel_at(spelling, run.from - 1) == before
      and has_vowel_at(spelling, run.to) == after
  }
}

// A proof's texts can be any size, but the examples are real ones.
spec fn is_taught(examples: [Text], consonants: [Char], before: Bool, after: Bool) -> Bool {
  opaque

  any example in examples {
    example.size <= Size.max_items() and has_cluster(example.char_list(), consonants, before, after)
  }
}

// Whether this run is no obstacle to saying a name.
spec fn passes(examples: [Text], spelling: [Char], run: Run, invented: Run) -> Bool {
  opaque

  if not is_cluster(spelling, run) { return true }

  (from, to) = (max(run.from, invented.from), min(run.to, invented.to))
  if to <= from { return true }

  (before, after) = (has_vowel_at(spelling, run.from - 1), has_vowel_at(spelling, run.to))
  if is_taught(examples, spelling[run.from..run.to].map(letters.fold_letter), before, after) {
    return true
  }

  // The second chance. Where the word is cut, no vowel is left beside the invented part.
  (is_cut_before, is_cut_after) = (run.from < invented.from, run.to > invented.to)
  before
    and after
    and (is_cut_before or is_cut_after)
    and (to - from == 1
      or is_taught(
        examples,
        spelling[from..to].map(letters.fold_letter),
        not is_cut_before,
        not is_cut_after,
      ))
}

pub spec fn is_sayable(examples: [Text], spelling: [Char], invented: Run) -> Bool {
  every run: Run {
    if is_cluster(spelling, run) { passes(examples, spelling, run, invented) }
  }
}

pub type Clusters { known: Set<Cluster> }

// Whether it has all of these examples' clusters, and no others.
pub spec fn Clusters.is_for(self, examples: [Text]) -> Bool {
  every cluster: Cluster {
    @known.has(cluster)
      == is_taught(examples, cluster.consonants, cluster.follows_vowel, cluster.precedes_vowel)
  }
}

// The examples' accents have to be joined already.
pub fn Clusters.new(examples: [Text]) -> Clusters {
  claim result.is_for(examples)

  var known = Set<Cluster>()
  for done, example in examples {
    invariant every cluster: Cluster {
      known.has(cluster) == is_taught(
        examples[..done],
        cluster.consonants,
        cluster.follows_vowel,
        cluster.precedes_vowel,
      )
    }

    known.extend(clusters_in(example.char_list()))
  }

  Clusters { known }
}

fn clusters_in(spelling: [Char]) -> List<Cluster> {
  claim every cluster: Cluster {
    result.has(cluster)
      == has_cluster(spelling, cluster.consonants, cluster.follows_vowel, cluster.precedes_vowel)
  }

  cluster_runs(spelling).map(run => cluster_at(spelling, run))
}

pub fn Clusters.can_say(self, spelling: [Char], invented: Run) -> Bool {
  claim every examples: List<Text> {
    if @is_for(examples) { result == is_sayable(examples, spelling, invented) }
  }

  cluster_runs(spelling).all(run => @allows(spelling, run, invented))
}

fn Clusters.allows(self, spelling: [Char], run: Run, invented: Run) -> Bool {
  proved require is_cluster(spelling, run)
  claim every examples: List<Text> {
    if @is_for(examples) { result == passes(examples, spelling, run, invented) }
  }

  part = run.overlap(invented)
  if part.is_empty() { return true }

  whole = cluster_at(spelling, run)
  if @known.has(whole) { return true }

  // Between two vowels, a speaker can pause at a join, as in "Sand" + "ville". A consonant stands
  // beyond each join that the cluster crosses, so the part has the place that a cut there would
  // give it. If it crosses none, the part is the whole, and fails again.
  prove if run.from < part.from { not has_vowel_at(spelling, part.from - 1) }
  prove if part.to < run.to { not has_vowel_at(spelling, part.to) }
  whole.follows_vowel
    and whole.precedes_vowel
    and (part.to - part.from == 1 or @known.has(cluster_at(spelling, part)))
}

fn cluster_runs(spelling: [Char]) -> List<Run> {
  claim every run: Run { result.has(run) == is_cluster(spelling, run) }

  runs_in(spelling.map(is_consonant)).filter(run => run.to - run.from >= 2)
}

fn cluster_at(spelling: [Char], run: Run) -> Cluster {
  require 0 <= run.from <= run.to <= spelling.size
  claim result.consonants == spelling[run.from..run.to].map(letters.fold_letter)
  claim result.follows_vowel == has_vowel_at(spelling, run.from - 1)
  claim result.precedes_vowel == has_vowel_at(spelling, run.to)

  Cluster {
    consonants: spelling[run.from..run.to].map(letters.fold_letter),
    follows_vowel: run.from > 0 and is_vowel(spelling[run.from - 1]),
    precedes_vowel: run.to < spelling.size and is_vowel(spelling[run.to]),
  }
}

fn is_vowel(letter: Char) -> Bool { letters.kind(letter) == :vowel }

// This is narrower than the chain's consonants, which take in digits, marks and other scripts.
fn is_consonant(letter: Char) -> Bool {
  small = letters.fold_letter(letter)
  unicode.is_letter(small)
    and unicode.script(small) is :latin | :greek | :cyrillic
    and not is_vowel(letter)
}
