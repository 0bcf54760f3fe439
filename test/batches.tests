// Helpers for the tests that ask for whole batches, as a caller would.
import codec
import namesmith { Batch, Generator, Model, Request, Rules, Shortfall }
import random
import sha256
import ../helpers { plain_distance }
import ../samples { towns }

pub fn batch_of(
  request: Request,
  rules: Rules = Rules {},
  examples: [Text] = towns,
  seed: Int = 1,
) -> Batch {
  var smith = Generator(Model.learn(examples), rules), rng = random.new(seed)
  smith.invent(request, edit rng)
}

pub fn texts(batch: Batch) -> List<Text> { batch.names_so_far().map(name => name.text) }

// Each name and its score, as README.md's first example prints them.
pub fn scored(batch: Batch) -> List<Text> {
  batch.names_so_far().map(name => "{name.text} {name.score.to_fixed(2)}")
}

pub fn shortfall_of(batch: Batch) -> Shortfall {
  :short(shortfall) = batch else panic("the batch is full")
  shortfall
}

// Pins a list of names that's too long to write out.
pub fn digest(names: [Text]) -> Text { codec.hex(sha256.sha256(names.join("\n"))).first_bytes(16) }

pub fn distance_between(a: Str, b: Str) -> Int {
  plain_distance(a.lower_ascii().char_list(), b.lower_ascii().char_list())
}
