// Judges names by the standards that a request sets for its batch.
import unicode
import ./clusters { Clusters }
import ./filters { Filter }
import ./model { Model }
import ./request { Request, Span }
import ./runs { Run, runs_in }

internal type Standards { wanted: Request, clusters: Clusters? }

// The clusters are found here and not in learning, so that only a sayable batch pays for them.
internal fn Standards.new(learned: Model, wanted: Request) -> Standards {
  Standards { wanted, clusters: if wanted.sayable { Clusters(learned.lessons) } else { none } }
}

// The filter of the first standard that a name misses. `learned` has to be the model that the
// standards were made for.
internal fn Standards.first_missed(self, learned: Model, name: Str) -> Filter? {
  if @wanted.words is some(span) and not span.has(unicode.words(name).size) { return :word_count }
  if @wanted.word_length is some(span) {
    (spelling, invented) = @spelled_out(name)
    if not words_fit(spelling, invented, span) { return :word_length }
  }

  if @clusters is some(clusters) {
    (spelling, invented) = @spelled_out(name)
    if not clusters.can_say(spelling, invented) { return :unsayable }
  }

  if @wanted.lowest_score is some(lowest) and not (learned.score(name) >= lowest) {
    return :low_score
  }

  none
}

// A name's letters, as its length counts them, and which of them were invented.
fn Standards.spelled_out(self, name: Str) -> (List<Char>, Run) {
  spelling = unicode.nfc(name).char_list()
  from = unicode.nfc(@wanted.beginning).char_count()
  to = spelling.size - unicode.nfc(@wanted.ending).char_count()
  (spelling, Run { from, to })
}

fn words_fit(spelling: [Char], invented: Run, lengths: Span) -> Bool {
  words = runs_in(spelling.map(letter => not letter.is_space()))
  words.all(word => word.overlap(invented).is_empty() or lengths.has(word.to - word.from))
}
