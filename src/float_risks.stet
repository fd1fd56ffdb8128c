// Quick estimates of a plan's risks, in floats, which let the search rule plans out. They never
// rule one in, and where a float is too close to call, they leave the plan to the exact test.
part proofs/float_risks

import ./float_distribution { Distribution }
import ./lot { Lot }
import ./opening { Ending, Opening }
import ./proofs/rule
import ./risk { RiskLimit }
import ./zero_limit { Room }

// An estimate's relative error is at most about 1e-15 for each term of its sums, and those have
// no more terms than the sample has parts. So this covers a hundred million parts at the least.
pub const margin = 1e-7

// Not far below this, floats start to lose digits.
const tiny = 1e-280

// How one lot fares after a given first stage, and how often it may be misjudged.
pub type Outlook {
  pub readonly lot: Lot,
  pub readonly opening: Opening,
  pub readonly exact_limit: ProofOnly<RiskLimit>,
  found: Distribution,  // in the first sample
  limit: Limit,
  negligible: F64,
  room_to_accept: Room,
  room_to_reject: Room,
}

// The most often that a lot may be judged wrongly, and so the least often that it's to be judged
// rightly. A float that's near 1 has too few digits to give the other.
data Limit { wrong: F64, right: F64 }

pub fn Outlook.new(lot: Lot, opening: Opening, exact_limit: RiskLimit) -> Outlook {
  claim result.lot == lot and result.opening == opening and result.exact_limit == exact_limit

  wrong = exact_limit.chance.to_float()
  limit = Limit { wrong, right: exact_limit.chance.complement().to_float() }

  // Dropping tails moves an estimate by a few times this at most, which is far inside the margin.
  // No estimate is held against a limit of 0, so rough ones will do there.
  negligible = if exact_limit.is_zero() {
    1e-12
  } else {
    max(min(wrong, limit.right), tiny) * 1e-12
  }

  found = float_distribution.of_sample(lot, opening.size, negligible)
  accepts_near = Estimate.rejecting_from(found, opening.accept + 1).accepts_near(limit)
  rejects_near = Estimate.rejecting_from(found, opening.reject).rejects_near(limit)
  Outlook {
    lot,
    opening,
    exact_limit: proof_only(exact_limit),
    found,
    limit,
    negligible,
    room_to_accept: zero_limit.room_to_accept(lot, opening, exact_limit, accepts_near),
    room_to_reject: zero_limit.room_to_reject(lot, opening, exact_limit, rejects_near),
  }
}

pub fn Outlook.surely_too_lenient(self, asked: Ending) -> Bool {
  // A family's strictest opening may be larger than the total. Raising that is stricter still.
  ending = Ending { ..asked, total: max(asked.total, @opening.size) }
  match @room_to_accept {
    :zero => zero_limit.ever_accepts(@lot, @opening, ending)
    :used_up => zero_limit.ever_accepts_later(@lot, @opening, ending)
    :some_left => @estimate(ending).is_too_lenient(@limit)
  }
}

// Whether the first stage alone accepts too often. It doesn't judge a limit of zero.
pub fn Outlook.surely_too_lenient_at_once(self) -> Bool {
  @room_to_accept is not :zero
    and Estimate.rejecting_from(@found, @opening.accept + 1).is_too_lenient(@limit)
}

pub fn Outlook.surely_too_strict(self, ending: Ending) -> Bool {
  match @room_to_reject {
    :zero => zero_limit.ever_rejects(@lot, @opening, ending)
    :used_up => zero_limit.ever_rejects_later(@lot, @opening, ending)
    :some_left => {
      // If this is one expression, the proof of `least_ending` can't see that the call returned.
      estimate = @estimate(ending)
      estimate.is_too_strict(@limit)
    }
  }
}

fn Outlook.estimate(self, ending: Ending) -> Estimate {
  require @opening.size <= ending.total <= @lot.size

  Opening { size, accept, reject } = @opening

  // The second stage accepts if at least `misses` defective parts stay out of both samples.
  misses = @lot.defective - ending.accept
  unsampled = @lot.size - ending.total
  if misses <= 0 { return Estimate.rejecting_from(@found, reject) }
  if misses > unsampled { return Estimate.rejecting_from(@found, accept + 1) }

  // Think of the defects that the first sample left as striking the other parts one at a time. The
  // lot is accepted if they get that many misses before too many hits. Put that way, one
  // distribution serves for every count in the first sample.
  more = ending.total - size
  hits = float_distribution.of_hits_before(misses, more, unsampled, ending.accept, @negligible)
  Estimate {
    accepted: @found.at_most(accept)
      + @found.sum_between(accept, reject, first => hits.at_most(ending.accept - first)),
    rejected: @found.at_least(reject)
      + @found.sum_between(accept, reject, first => hits.at_least(ending.accept - first + 1)),
  }
}

// The chances of each verdict. Both are kept, since one minus the other would lose a small one.
data Estimate { accepted: F64, rejected: F64 }

// If the lot is rejected just when the first sample has `count` defective or more.
fn Estimate.rejecting_from(found: Distribution, count: Int) -> Estimate {
  Estimate { accepted: found.at_most(count - 1), rejected: found.at_least(count) }
}

fn Estimate.is_too_lenient(self, limit: Limit) -> Bool {
  is_surely_over(@accepted, limit.wrong) or is_surely_over(limit.right, @rejected)
}

fn Estimate.is_too_strict(self, limit: Limit) -> Bool {
  is_surely_over(@rejected, limit.wrong) or is_surely_over(limit.right, @accepted)
}

fn Estimate.accepts_near(self, limit: Limit) -> Bool {
  is_near(@accepted, limit.wrong) and is_near(@rejected, limit.right)
}

fn Estimate.rejects_near(self, limit: Limit) -> Bool {
  is_near(@rejected, limit.wrong) and is_near(@accepted, limit.right)
}

fn is_surely_over(chance: F64, other: F64) -> Bool { chance > other * (1.0 + margin) + tiny }

fn is_near(chance: F64, other: F64) -> Bool { (chance - other).abs() < other * margin }
