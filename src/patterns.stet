// Counts the patterns of two samples. A *pattern* says which of the draws are defective, but not
// which parts they are, so these counts are the same for every lot, and much shorter than its
// orders.
part proofs/patterns

import big { Integer }
import ./draws { choose }

// The sizes of two samples. The first has at least `low` defective parts, and fewer than `high`.
pub data Samples { first: Size, second: Size, low: Int, high: Int } where 0 <= low <= high

// The patterns with `found` defective parts in all, of which `in_first` are in the first sample.
pub spec fn Samples.patterns_with(self, in_first: Int, found: Int) -> Int {
  choose(@first, in_first) * choose(@second, found - in_first)
}

// Those whose first sample has at least `@low`, and fewer than `high`.
pub spec fn Samples.patterns_below(self, high: Int, found: Int) -> Int {
  decreases high - @low

  if high <= @low {
    0
  } else {
    @patterns_below(high - 1, found) + @patterns_with(high - 1, found)
  }
}

// Counts the patterns with no defective part, then those with one, and so on.
pub type Counter {
  pub readonly samples: Samples,
  pub readonly found: Int,
  pub readonly count: Integer,
  at_low: Integer,
  at_high: Integer,
}
  claim @found >= 0
  claim @count.value() == @samples.patterns_below(@samples.high, @found)
  claim @at_low.value() == @samples.patterns_with(@samples.low, @found)
  claim @at_high.value() == @samples.patterns_with(@samples.high, @found)

pub fn Counter.new(samples: Samples) -> Counter {
  claim result.samples == samples and result.found == 0

  proof flawless_patterns(samples, samples.high)
  at_low = Integer.from_int(if samples.low == 0 { 1 } else { 0 })
  at_high = Integer.from_int(if samples.high == 0 { 1 } else { 0 })
  Counter { samples, found: 0, count: at_low.sub(at_high), at_low, at_high }
}

// Making any sound draw defective gives each of the next patterns once for each of its defects.
// That only needs correcting where the first sample's count enters its range, or leaves it.
pub fn Counter.advance(edit self) {
  claim @samples == old @samples and @found == old @found + 1

  Samples { first, second, low, high } = @samples
  found = @found + 1
  at_low = next_with(@at_low, @samples, low, found)
  at_high = next_with(@at_high, @samples, high, found)
  repeated =
    @count.mul_int(first + second - @found).add(at_low.mul_int(low)).sub(at_high.mul_int(high))
  proof patterns_step(@samples, high, @found)
  self = Counter {
    samples: @samples,
    found,
    count: divide_evenly(repeated, found),
    at_low,
    at_high,
  }
}

// From the patterns with one defect fewer in the second sample, works out those with `found` in
// all.
fn next_with(before: Integer, samples: Samples, in_first: Int, found: Int) -> Integer {
  proved require before.value() == samples.patterns_with(in_first, found - 1)
  claim result.value() == samples.patterns_with(in_first, found)

  in_second = found - in_first
  if in_second < 0 { return Integer.from_int(0) }
  if in_second == 0 { return binomial(samples.first, in_first) }
  proof draws.choose_step(samples.second, in_second - 1)
  prove before.value() * (samples.second - (in_second - 1))
    == samples.patterns_with(in_first, found) * in_second
  divide_evenly(before.mul_int(samples.second - (in_second - 1)), in_second)
}

fn binomial(n: Size, k: Size) -> Integer {
  claim result.value() == choose(n, k)

  var ways = Integer.from_int(1)
  for chosen in 0..k {
    invariant ways.value() == choose(n, chosen)

    proof draws.choose_step(n, chosen)
    ways = divide_evenly(ways.mul_int(n - chosen), chosen + 1)
  }

  ways
}

fn divide_evenly(multiple: Integer, divisor: Int) -> Integer {
  claim every factor: Int {
    if divisor > 0 and multiple.value() == factor * divisor { result.value() == factor }
  }

  division = multiple.div_rem_truncated(Integer.from_int(divisor)) else panic("divided by zero")
  division.quotient
}
