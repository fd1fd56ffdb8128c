part of patterns

proof fn flawless_patterns(samples: Samples, high: Int) {
  decreases high - samples.low
  claim samples.patterns_below(high, 0) == if samples.low == 0 and high > 0 { 1 } else { 0 }

  if high > samples.low { flawless_patterns(samples, high - 1) }
}

proof fn patterns_step(samples: Samples, high: Int, found: Int) {
  require high >= samples.low
  decreases high - samples.low
  claim samples.patterns_below(high, found + 1) * (found + 1)
    == samples.patterns_below(high, found) * (samples.first + samples.second - found)
      + samples.patterns_with(samples.low, found + 1) * samples.low
      - samples.patterns_with(high, found + 1) * high

  if high > samples.low {
    patterns_step(samples, high - 1, found)
    one_count_step(samples, high - 1, found)
  }
}

// The same for a range of one count. The corrections of neighboring counts cancel.
proof fn one_count_step(samples: Samples, in_first: Int, found: Int) {
  claim samples.patterns_with(in_first, found + 1) * (found + 1)
    == samples.patterns_with(in_first, found) * (samples.first + samples.second - found)
      + samples.patterns_with(in_first, found + 1) * in_first
      - samples.patterns_with(in_first + 1, found + 1) * (in_first + 1)

  // The new defect is in one sample or the other.
  draws.choose_step(samples.first, in_first)
  draws.choose_step(samples.second, found - in_first)
}
