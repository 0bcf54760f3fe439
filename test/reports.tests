// What a batch says when its attempts run out.
import namesmith { Filter, Request, Rules, Shortfall }
import ./batches { batch_of, shortfall_of, texts }

fn complaint(filter: Filter) -> Text {
  shortfall = Shortfall {
    names: [],
    wanted: 1,
    attempts: 2,
    rejections: Map.of_pairs([(filter, 2)]),
  }

  "{shortfall}".trim_prefix("made 0 of 1 names in 2 attempts, of which ")
}

test complaint {
  :banned       => "2 had a banned fragment"
  :word_count   => "2 had the wrong number of words"
  :word_length  => "2 had a word of the wrong length"
  :unsayable    => "2 weren't sayable"
  :low_score    => "2 scored too low"
  :example      => "2 copied an example"
  :near_example => "2 were too near an example"
  :repeat       => "2 repeated an earlier name"
  :near_earlier => "2 were too near an earlier name"
  :unjoined     => "2 had letters that would join into one"
}

test "a batch that's filled by its last attempt is full" {
  expect batch_of(Request { count: 1, length: :exactly(20), max_attempts: 1 }) is :full(_)
}

test "a batch with too few attempts blames no filter" {
  shortfall = shortfall_of(batch_of(Request { count: 3, max_attempts: 0 }))
  expect "{shortfall}" == "made 0 of 3 names in 0 attempts, and none were rejected"
}

test "a batch that has used up the possible names comes back with them, and blames repeats" {
  request = Request { count: 10, length: :exactly(2), max_attempts: 2000 }
  batch = batch_of(request, Rules { distance: 0 }, ["aabb", "bbaa"])
  expect texts(batch).sorted() == ["aa", "ab", "ba", "bb"]
  expect shortfall_of(batch).rejections == Map.of_pairs([(Filter.repeat, 1996)])
}

test "a distance that nothing can meet is blamed on the examples" {
  batch = batch_of(Request { count: 3 }, Rules { distance: 1 << 56 })
  expect texts(batch).is_empty() and shortfall_of(batch).top_filter() == :near_example
}

test "a tie between filters goes to the first" {
  rejections = Map.of_pairs([(Filter.repeat, 2), (Filter.example, 2), (Filter.banned, 1)])
  expect Shortfall { names: [], wanted: 1, attempts: 5, rejections }.top_filter() == :example
}

test "a tie between standards goes to the first, after a ban and before a copy" {
  order = [Filter.banned, :word_count, :word_length, :unsayable, :low_score, :example]
  for at, first in order {
    rejections = Map.of(order[at..].reversed(), filter => (filter, 1))
    expect Shortfall { names: [], wanted: 1, attempts: rejections.size, rejections }.top_filter()
      == first
  }
}
