// Judges names by the standards that a request sets for its batch.
import unicode
import ./filters { Filter }
import ./request { Request }

internal type Standards { wanted: Request }

internal fn Standards.new(wanted: Request) -> Standards { Standards { wanted } }

// The filter of the first standard that a name misses.
internal fn Standards.first_missed(self, name: Str) -> Filter? {
  if @wanted.words is some(span) and not span.has(unicode.words(name).size) { return :word_count }
  none
}
