// A set of first stages, given by a range for each of their three numbers. The search rules out a
// whole family at once by trying its two extremes.
import ./float_distribution
import ./float_risks { margin }
import ./lot { Lot }
import ./opening { Opening }

pub data Span { low: Int, high: Int } where low <= high

fn Span.of(low: Int, high: Int) -> Span? {
  if low <= high { Span { low, high } } else { none }
}

fn Span.width(self) -> Int { @high - @low }

fn Span.middle(self) -> Int { @low + @width() / 2 }

// Whether the span has values on both sides of a boundary just after `last`.
pub fn Span.straddles(self, last: Int) -> Bool { @low <= last < @high }

fn Span.split(self, last: Int) -> [Span; 2] {
  require @straddles(last)

  [Span { low: @low, high: last }, Span { low: last + 1, high: @high }]
}

pub type Family { pub readonly size: Span, pub readonly accept: Span, pub readonly reject: Span }
  claim @size.low >= 1

// Whether this is one of the family's first stages. Each can leave a count undecided.
pub spec fn Family.has(self, size: Int, accept: Int, reject: Int) -> Bool {
  @size.low <= size <= @size.high
    and @accept.low <= accept <= @accept.high
    and @reject.low <= reject <= @reject.high
    and accept + 2 <= reject <= size + 1
}

// Every first stage of up to `max_size` parts, whose reject number is at most `max_reject`.
pub fn Family.all(max_size: Int, max_reject: Size) -> Family? {
  whole = Family {
    size: try Span.of(1, max_size),
    accept: Span { low: -1, high: max_size },
    reject: try Span.of(1, max_reject),
  }

  whole.trimmed()
}

// Narrows each range to the values that some member has. Returns none if there are no members.
fn Family.trimmed(self) -> Family? {
  claim every size: Int, accept: Int, reject: Int {
    @has(size, accept, reject) == (result is some(family) and family.has(size, accept, reject))
  }

  reject = try Span.of(max(@reject.low, @accept.low + 2), min(@reject.high, @size.high + 1))
  Family {
    size: Span { low: max(@size.low, reject.low - 1), high: @size.high },
    accept: Span { low: @accept.low, high: min(@accept.high, reject.high - 2) },
    reject,
  }
}

// With the same ending, no member accepts a lot more often than this, or less often than the next.
pub fn Family.most_lenient(self) -> Opening {
  Opening { size: @size.low, accept: @accept.high, reject: @reject.high }
}

pub fn Family.strictest(self) -> Opening {
  Opening { size: @size.high, accept: @accept.low, reject: @reject.low }
}

pub fn Family.only_member(self) -> Opening? {
  if @most_lenient() == @strictest() { @strictest() } else { none }
}

// One of a first stage's three numbers.
pub type Number = size | accept | reject

// Where to split a family: between the members whose `number` is `last` or less, and the others.
pub data Boundary { number: Number, last: Int }

pub fn Family.split(self, boundary: Boundary) -> [Family?; 2] {
  // No member is lost.
  claim every size: Int, accept: Int, reject: Int {
    @has(size, accept, reject)
      == any half in result { half is some(family) and family.has(size, accept, reject) }
  }

  match boundary.number {
    :size => {
      [low, high] = @size.split(boundary.last)
      [Family { ..self, size: low }.trimmed(), Family { ..self, size: high }.trimmed()]
    }
    :accept => {
      [low, high] = @accept.split(boundary.last)
      [Family { ..self, accept: low }.trimmed(), Family { ..self, accept: high }.trimmed()]
    }
    :reject => {
      [low, high] = @reject.split(boundary.last)
      [Family { ..self, reject: low }.trimmed(), Family { ..self, reject: high }.trimmed()]
    }
  }
}

// The middle of the range that most affects the verdict for `lot`. A number that `follows_size` is
// left until there's only one size, since its range narrows as that one does.
pub fn Family.middle(self, lot: Lot, follows_size: fn(Number) -> Bool) -> Boundary {
  accepts = if follows_size(:accept) and @size.width() > 0 { 0 } else { @accept.width() }
  rejects = if follows_size(:reject) and @size.width() > 0 { 0 } else { @reject.width() }

  // A range of sizes counts for the defects that so many parts would hold.
  widest = max(accepts, rejects)
  if i128(@size.width()) * lot.defective >= i128(widest) * lot.size {
    Boundary { number: :size, last: @size.middle() }
  } else if accepts == widest {
    Boundary { number: :accept, last: @accept.middle() }
  } else {
    Boundary { number: :reject, last: @reject.middle() }
  }
}

// A member takes a second sample from `lot` at least this often, if its first one accepts that lot
// at most `max_accepted` of the time, and rejects it at most `max_rejected`.
pub fn Family.least_unsure(
  self,
  lot: Lot,
  max_accepted: F64 = 1.0,
  max_rejected: F64 = 1.0,
) -> F64 {
  negligible = margin / 1000.0
  accepted = float_distribution.of_sample(lot, @size.low, negligible).at_most(@accept.high)
  rejected = float_distribution.of_sample(lot, @size.high, negligible).at_least(@reject.low)
  max(1.0 - min(accepted, max_accepted) - min(rejected, max_rejected) - margin, 0.0)
}
