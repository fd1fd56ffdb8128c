// Quick estimates of a plan's risks, which let the search rule plans out. They never rule one in,
// and where a float is too close to call, they leave the plan for exact arithmetic to decide.
part proofs/float_risks

import ./exact_chances
import ./exact_cost
import ./float_distribution { Distribution }
import ./fraction { Fraction }
import ./lot { Lot }
import ./opening { Ending, Opening }
import ./plan { Plan, Stage }
import ./proofs/rule
import ./risk { RiskLimit }

// An estimate's relative error is at most about 1e-15 for each term of its sums, and those have
// no more terms than the sample has parts. So this covers a hundred million parts at the least.
pub const margin = 1e-7

// Not far below this, floats start to lose digits.
const tiny = 1e-280

// How one lot fares after a given first stage, and how often it may be misjudged.
pub type Outlook {
  pub readonly lot: Lot,
  pub readonly opening: Opening,
  pub readonly exact_limit: ProofOnly<RiskLimit>,
  found: Distribution,  // in the first sample
  limit: Limit?,        // none if the lot must never be misjudged
  negligible: F64,

  // If the first stage alone is exactly at the limit, the second may never add to its risk.
  can_accept_no_more: Bool,
  can_reject_no_more: Bool,
}

// The most often that a lot may be judged wrongly, and so the least often that it's to be judged
// rightly. A float that's near 1 has too few digits to give the other.
data Limit { wrong: F64, right: F64 }

data Split { accepted: F64, rejected: F64 }

pub fn Outlook.new(lot: Lot, opening: Opening, limit: RiskLimit) -> Outlook {
  claim result.lot == lot and result.opening == opening and result.exact_limit == limit

  wrong = limit.chance.to_float()
  right = limit.chance.complement().to_float()
  is_zero = limit.is_zero()

  // Dropping tails moves an estimate by a few times this at most, which is far inside the margin.
  negligible = if is_zero { 1e-12 } else { max(min(wrong, right), tiny) * 1e-12 }
  found = float_distribution.of_sample(lot, opening.size, negligible)
  (accept, reject) = (opening.accept, opening.reject)
  Outlook {
    lot,
    opening,
    exact_limit: proof_only(limit),
    limit: if is_zero { none } else { Limit { wrong, right } },
    negligible,
    can_accept_no_more: is_near(found.at_most(accept), wrong)
      and is_near(found.at_least(accept + 1), right)
      and is_exactly(limit.chance, lot, opening.size, accept),
    can_reject_no_more: is_near(found.at_least(reject), wrong)
      and is_near(found.at_most(reject - 1), right)
      and is_exactly(limit.chance.complement(), lot, opening.size, reject - 1),
    found,
  }
}

fn is_near(chance: F64, other: F64) -> Bool { (chance - other).abs() < other * margin }

// Whether it's quick to show that a sample has `most` defective parts or fewer with just this
// chance.
fn is_exactly(chance: Fraction, lot: Lot, size: Size, most: Int) -> Bool {
  0 <= most < size
    and exact_cost.is_cheap_for_equality(lot, size)
    and exact_chances.acceptance(Plan { first: Stage.final(size, most) }, lot).compare(chance) == 0
}

pub spec fn Outlook.is_too_lenient(self, ending: Ending) -> Bool {
  @opening.with_ending(ending).accepts_too_often(@lot, @exact_limit)
}

pub spec fn Outlook.is_too_strict(self, ending: Ending) -> Bool {
  @opening.with_ending(ending).rejects_too_often(@lot, @exact_limit)
}

// Whatever it's sure of is true. This is only tested, so the claims that need it start with an
// `if`.
pub spec fn Outlook.is_safe(self) -> Bool {
  every ending: Ending {
    if ending.total <= @lot.size {
      (if @surely_too_lenient(ending) returns true { @is_too_lenient(ending) })
        and (if @surely_too_lenient_at_once() returns true { @is_too_lenient(ending) })
        and (if @opening.size <= ending.total and @surely_too_strict(ending) returns true {
          @is_too_strict(ending)
        })
    }
  }
}

pub spec fn is_safe_for(lot: Lot, limit: RiskLimit) -> Bool {
  every opening: Opening {
    if Outlook(lot, opening, limit) returns outlook { outlook.is_safe() }
  }
}

pub fn Outlook.surely_too_lenient(self, asked: Ending) -> Bool {
  // A family's strictest opening may be larger than the total. Raising that is stricter still.
  ending = Ending { ..asked, total: max(asked.total, @opening.size) }
  limit = @limit else return @accepts_best_order(0, ending)
  if @can_accept_no_more { return @accepts_best_order(@opening.accept + 1, ending) }
  @split(ending).is_too_lenient(limit)
}

// Whether the first stage alone accepts too often. It doesn't judge a limit of zero.
pub fn Outlook.surely_too_lenient_at_once(self) -> Bool {
  @limit is some(limit) and @cut_at(@opening.accept + 1).is_too_lenient(limit)
}

pub fn Outlook.surely_too_strict(self, ending: Ending) -> Bool {
  limit = @limit else return not @accepts_worst_order(@opening.size, ending)
  if @can_reject_no_more { return not @accepts_worst_order(@opening.reject - 1, ending) }
  @split(ending).is_too_strict(limit)
}

// A float can't tell a tiny chance from none, so this tries drawing the sound parts as early as it
// can, with at least `fewest` defective ones in the first sample.
fn Outlook.accepts_best_order(self, fewest: Int, ending: Ending) -> Bool {
  in_first = max(@lot.fewest_defects_in(@opening.size), fewest)
  @accepts(in_first, max(@lot.fewest_defects_in(ending.total), in_first), ending)
}

// Here the defective parts come as early as they can, with at most `most` in the first sample.
fn Outlook.accepts_worst_order(self, most: Int, ending: Ending) -> Bool {
  in_first = min(most, @lot.defective)
  @accepts(in_first, min(in_first + ending.total - @opening.size, @lot.defective), ending)
}

fn Split.is_too_lenient(self, limit: Limit) -> Bool {
  is_surely_over(@accepted, limit.wrong) or is_surely_over(limit.right, @rejected)
}

fn Split.is_too_strict(self, limit: Limit) -> Bool {
  is_surely_over(@rejected, limit.wrong) or is_surely_over(limit.right, @accepted)
}

fn is_surely_over(chance: F64, other: F64) -> Bool { chance > other * (1.0 + margin) + tiny }

fn Outlook.accepts(self, in_first: Int, in_all: Int, ending: Ending) -> Bool {
  in_first <= @opening.accept or (in_first < @opening.reject and in_all <= ending.accept)
}

fn Outlook.split(self, ending: Ending) -> Split {
  require @opening.size <= ending.total <= @lot.size

  Opening { size, accept, reject } = @opening

  // The second stage accepts if at least `misses` defective parts stay out of both samples.
  misses = @lot.defective - ending.accept
  unsampled = @lot.size - ending.total
  if misses <= 0 { return @cut_at(reject) }
  if misses > unsampled { return @cut_at(accept + 1) }

  // Think of the defects that the first sample left as striking the other parts one at a time. The
  // lot is accepted if they get that many misses before too many hits. Put that way, one
  // distribution serves for every count in the first sample.
  more = ending.total - size
  hits = float_distribution.of_hits_before(misses, more, unsampled, ending.accept, @negligible)
  Split {
    accepted: @found.at_most(accept)
      + @found.sum_between(accept, reject, first => hits.at_most(ending.accept - first)),
    rejected: @found.at_least(reject)
      + @found.sum_between(accept, reject, first => hits.at_least(ending.accept - first + 1)),
  }
}

// The chances if the lot is rejected just when the first sample has `count` defective or more.
fn Outlook.cut_at(self, count: Int) -> Split {
  Split { accepted: @found.at_most(count - 1), rejected: @found.at_least(count) }
}
