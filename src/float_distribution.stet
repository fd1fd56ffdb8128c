// The chances of each value of a count, in floats. They only guide the search.
import ./bisect { first_where }
import ./lot { Lot }

// A value's chance is dropped once it's `negligible` times that of the likeliest one.
pub type Distribution {
  lowest: Int,
  chances: List<F64>,  // of `lowest`, `lowest + 1` and so on

  // Both tails are summed from their own end, since 1 minus the other would lose a small one.
  heads: List<F64>,  // heads[i] is the sum of chances[..i]
  tails: List<F64>,  // tails[i] is the sum of chances[i..], and of any that weren't listed
} where heads.size == chances.size + 1, tails.size == chances.size + 1

// The values to list, the chance of getting one of them, and that of getting a higher one.
data Listed { low: Int, high: Int, chance: F64 = 1.0, above: F64 = 0.0 }

// The number of defective parts in a sample. This is the hypergeometric distribution.
pub fn of_sample(lot: Lot, size: Size, negligible: F64) -> Distribution {
  require size <= lot.size

  all = Listed { low: lot.fewest_defects_in(size), high: lot.most_defects_in(size) }
  from_ratios(all, negligible, found => {
    F64(lot.defective - found) * F64(size - found)
      / (F64(found + 1) * F64(lot.sound() - size + found + 1))
  })
}

// Defects strike `sampled + unsampled` parts one at a time, in a random order. This is the number
// of sampled parts that are hit before `misses` unsampled ones have been, which has the negative
// hypergeometric distribution. The result needn't tell the values above `most` apart.
pub fn of_hits_before(
  misses: Size,
  sampled: Size,
  unsampled: Size,
  most: Size,
  negligible: F64,
) -> Distribution {
  require 1 <= misses <= unsampled

  // If most parts are sampled, the hits spread far too widely to list. But there are `most` or
  // fewer just if no more than that many of the first `misses + most` defects are hits.
  listed = if sampled > max(unsampled, most) {
    hits =
      of_sample(Lot { size: sampled + unsampled, defective: misses + most }, sampled, negligible)
    Listed { low: 0, high: most, chance: hits.at_most(most), above: hits.at_least(most + 1) }
  } else {
    Listed { low: 0, high: sampled }
  }

  from_ratios(listed, negligible, hits => {
    F64(hits + misses) * F64(sampled - hits)
      / (F64(hits + 1) * F64(sampled + unsampled - misses - hits))
  })
}

// `ratio(k)` is the chance of k + 1 divided by that of k, and mustn't rise with k. Working outward
// from the peak needs no factorials, and can't overflow.
fn from_ratios(listed: Listed, negligible: F64, ratio: fn(Int) -> F64) -> Distribution {
  Listed { low, high, .. } = listed
  peak = first_where(low, high - 1, k => ratio(k) <= 1.0) else high
  var weights: List<F64> = [1.0], lowest = peak
  while lowest > low and weights[weights.size - 1] > negligible {
    lowest -= 1
    weights.push(weights[weights.size - 1] / ratio(lowest))
  }

  weights.reverse()
  for k in peak..high {
    if weights[weights.size - 1] <= negligible { break }
    weights.push(weights[weights.size - 1] * ratio(k))
  }

  total = weights.sum()
  chances = weights.map(weight => weight / total * listed.chance)
  var heads = List.filled(chances.size + 1, 0.0)
  var tails = List.filled(chances.size + 1, listed.above)
  for i, chance in chances { heads[i + 1] = heads[i] + chance }
  for i, chance in reverse chances { tails[i] = tails[i + 1] + chance }
  Distribution { lowest, chances, heads, tails }
}

pub fn Distribution.at_most(self, count: Int) -> F64 { @heads[@values_below(count + 1)] }

pub fn Distribution.at_least(self, count: Int) -> F64 { @tails[@values_below(count)] }

// The sum, over the values strictly between the two, of each one's chance times its `weight`.
pub fn Distribution.sum_between(self, low: Int, high: Int, weight: fn(Int) -> F64) -> F64 {
  var sum = 0.0
  for i in @values_below(low + 1)..@values_below(high) { sum += @chances[i] * weight(@lowest + i) }
  sum
}

fn Distribution.values_below(self, count: Int) -> Size { (count - @lowest).clamp(0, @chances.size) }
