// Judges names by the standards that a request sets for its batch.
import unicode
import ./clusters { Clusters, is_sayable }
import ./filters { Filter }
import ./model { Model }
import ./request { Request, Span }
import ./runs { Run, is_run, runs_in }

// Whether each word that has an invented letter has one of the lengths.
spec fn has_fitting_words(spelling: [Char], invented: Run, lengths: Span) -> Bool {
  opaque

  every word: Run {
    if is_run(spelling.map(letter => not letter.is_space()), word.from, word.to)
        and max(word.from, invented.from) < min(word.to, invented.to) {
      lengths.allows(word.to - word.from)
    }
  }
}

// The first standard that a name misses.
internal spec fn first_unmet(name: Str, score: F64, wanted: Request, lessons: [Text]) -> Filter? {
  opaque

  spelling = unicode.nfc(name).char_list()
  invented = Run {
    from: unicode.nfc(wanted.beginning).char_count(),
    to: spelling.size - unicode.nfc(wanted.ending).char_count(),
  }

  if wanted.words is some(span) and not span.allows(unicode.words(name).size) { return :word_count }
  if wanted.word_length is some(span) and not has_fitting_words(spelling, invented, span) {
    return :word_length
  }

  if wanted.sayable and not is_sayable(lessons, spelling, invented) { return :unsayable }
  if wanted.lowest_score is some(lowest) and not (score >= lowest) { return :low_score }

  none
}

internal type Standards { internal readonly wanted: Request, clusters: Clusters? }

internal spec fn Standards.is_for(self, learned: Model) -> Bool {
  if @clusters is some(clusters) {
    @wanted.sayable and clusters.is_for(learned.lessons)
  } else {
    not @wanted.sayable
  }
}

// The clusters are found here and not in learning, so that only a sayable batch pays for them.
internal fn Standards.new(learned: Model, wanted: Request) -> Standards {
  claim identical(result.wanted, wanted) and result.is_for(learned)

  Standards { wanted, clusters: if wanted.sayable { Clusters(learned.lessons) } else { none } }
}

// The filter of the first standard that a name misses.
internal fn Standards.first_missed(self, learned: Model, name: Str) -> Filter? {
  proved require @is_for(learned)
  claim result == first_unmet(name, learned.score(name), @wanted, learned.lessons)

  if @wanted.words is some(span) and not span.has(unicode.words(name).size) { return :word_count }
  if @wanted.word_length is some(span) {
    (spelling, invented) = @spelled_out(name)
    if not words_fit(spelling, invented, span) { return :word_length }
  }

  if @clusters is some(clusters) {
    (spelling, invented) = @spelled_out(name)
    if not clusters.can_say(spelling, invented) { return :unsayable }
  }

  if @wanted.lowest_score is some(lowest) and not (learned.score(name) >= lowest) {
    return :low_score
  }

  none
}

// A name's letters, as its length counts them, and which of them were invented.
fn Standards.spelled_out(self, name: Str) -> (List<Char>, Run) {
  spelling = unicode.nfc(name).char_list()
  from = unicode.nfc(@wanted.beginning).char_count()
  to = spelling.size - unicode.nfc(@wanted.ending).char_count()
  (spelling, Run { from, to })
}

fn words_fit(spelling: [Char], invented: Run, lengths: Span) -> Bool {
  claim result == has_fitting_words(spelling, invented, lengths)

  words = runs_in(spelling.map(letter => not letter.is_space()))
  words.all(word => word.overlap(invented).is_empty() or lengths.has(word.to - word.from))
}
