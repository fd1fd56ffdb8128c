// Counts the ways to draw a sample, exactly.
//
// An *order* is a list of distinct parts, in the sequence in which they're drawn. Every order of
// the same length is equally likely, so a chance is one count of orders divided by another.
part proofs/draws

import big { Integer }
import ./patterns { Counter, Samples }

// The orders of `draws` parts from a lot of `parts`. Each draw leaves one part fewer.
pub spec fn orders(parts: Int, draws: Int) -> Int {
  claim if parts >= 0 { result >= 0 }
  claim if draws <= parts { result > 0 }

  if draws <= 0 { 1 } else { parts * orders(parts - 1, draws - 1) }
}

// The orders of `draws` parts in which exactly `found` are defective. The first part is one of the
// defective ones or one of the sound ones, and isn't put back.
pub spec fn orders_finding(defective: Int, sound: Int, draws: Int, found: Int) -> Int {
  decreases draws
  claim if found < 0 or found > max(draws, 0) { result == 0 }
  claim if defective >= 0 and sound >= 0 { result >= 0 }

  if draws <= 0 {
    return if found == 0 { 1 } else { 0 }
  }

  defective * orders_finding(defective - 1, sound, draws - 1, found - 1)
    + sound * orders_finding(defective, sound - 1, draws - 1, found)
}

// The orders in which fewer than `limit` parts are defective.
pub spec fn orders_below(defective: Int, sound: Int, draws: Int, limit: Int) -> Int {
  decreases limit

  if limit <= 0 { return 0 }
  orders_below(defective, sound, draws, limit - 1)
    + orders_finding(defective, sound, draws, limit - 1)
}

// The orders of both samples in which fewer than `limit` parts are defective, of which the first
// sample has at least `samples.low`, and fewer than `high`.
pub spec fn orders_of_both(
  defective: Int,
  sound: Int,
  samples: Samples,
  high: Int,
  limit: Int,
) -> Int {
  decreases high - samples.low

  if high <= samples.low { return 0 }
  found = high - 1
  sound_left = sound - (samples.first - found)
  orders_of_both(defective, sound, samples, found, limit)
    + orders_finding(defective, sound, samples.first, found) * orders_below(
      defective - found,
      sound_left,
      samples.second,
      limit - found,
    )
}

pub fn count(parts: Int, draws: Size) -> Integer {
  claim result.value() == orders(parts, draws)

  if draws == 0 { return Integer.from_int(1) }
  if draws == 1 { return Integer.from_int(parts) }

  // Multiplying halves of the same length is much faster than taking one factor at a time.
  half = draws / 2
  proof orders_split(parts, half, draws - half)
  count(parts, half).mul(count(parts - half, draws - half))
}

// Counts the orders with fewer than `limit` defective parts.
pub fn count_below(defective: Int, sound: Int, draws: Size, limit: Int) -> Integer {
  claim result.value() == orders_below(defective, sound, draws, limit)

  if limit <= 0 { return Integer.from_int(0) }
  most = min(limit - 1, draws)
  alone = Samples { first: draws, second: 0, low: 0, high: most + 1 }
  proof one_sample_alone(defective, sound, alone, most + 1, most + 1)
  count_both(defective, sound, alone, most).mul(count(sound, draws - most))
}

// Counts the orders of both samples with `most` defective parts or fewer. Each of those has a sound
// part for all but `most` of its draws, and the factors for these are left out.
pub fn count_both(defective: Int, sound: Int, samples: Samples, most: Size) -> Integer {
  require most <= samples.first + samples.second
  claim result.value() * orders(sound, samples.first + samples.second - most)
    == orders_of_both(defective, sound, samples, samples.high, most + 1)

  proof fillings_are_orders(defective, sound, samples, most, most + 1)
  var counter = Counter(samples)
  fill_patterns(edit counter, defective, sound - (samples.first + samples.second - most), most)
}

// Adds up the ways to fill `open` draws of each pattern with parts. Those draws are all sound in
// the counter's current patterns, have one defective part in its next ones, and so on up to all of
// them.
fn fill_patterns(edit counter: Counter, defective: Int, sound: Int, open: Size) -> Integer {
  claim counter.samples == (old counter).samples and counter.found == (old counter).found + open
  claim result.value()
    == fillings(defective, sound, counter.samples, (old counter).found, open, open + 1)

  if open == 0 { return counter.count }

  // As in `count`, working by halves leaves only a few multiplications of long numbers.
  half = (open + 1) / 2
  rest = open + 1 - half
  proof fillings_split(defective, sound, counter.samples, counter.found, half, rest, rest)
  lower = fill_patterns(edit counter, defective, sound - rest, half - 1)
  counter.advance()
  upper = fill_patterns(edit counter, defective - half, sound, rest - 1)
  lower.mul(count(sound, rest)).add(upper.mul(count(defective, half)))
}
