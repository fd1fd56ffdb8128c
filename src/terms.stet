// What the buyer and the supplier ask of a plan, and the exact test of whether they get it.
part proofs/terms

import ./bisect { first_where }
import ./draws { orders }
import ./exact_chances { accepting_orders }
import ./figures
import ./lot { Lot }
import ./mirror
import ./plan { Plan }
import ./proofs/rule { rule_of }
import ./risk { RiskLimit, is_within }

pub data Terms {
  lot_size: Size,
  good: Size,                 // A lot with this many defective parts or fewer is good.
  bad: Size,                  // A lot with this many or more is bad.
  supplier_limit: RiskLimit,  // for the chance of rejecting a good lot
  buyer_limit: RiskLimit,     // for the chance of accepting a bad lot
  max_sample: Size,           // for both samples together
} where good < bad <= lot_size, max_sample <= lot_size

pub fn Terms.good_lot(self) -> Lot { Lot { size: @lot_size, defective: @good } }

pub fn Terms.bad_lot(self) -> Lot { Lot { size: @lot_size, defective: @bad } }

// The same terms for a lot whose sound and defective parts are swapped.
pub fn Terms.mirrored(self) -> Terms {
  Terms {
    ..self,
    good: @lot_size - @bad,
    bad: @lot_size - @good,
    supplier_limit: @buyer_limit,
    buyer_limit: @supplier_limit,
  }
}

// All that a recommended plan has to do. It names the terms' own fields, and not the helpers above,
// so that a slip in one of those can't change it too.
pub spec fn Terms.allow(self, plan: Plan) -> Bool {
  sampled = plan.first.size + (plan.second?.size else 0)
  all = orders(@lot_size, sampled)
  good_rejected = all - accepting_orders(plan, Lot { size: @lot_size, defective: @good })
  bad_accepted = accepting_orders(plan, Lot { size: @lot_size, defective: @bad })
  sampled <= @max_sample
    and sampled <= @lot_size
    and is_within(good_rejected, all, @supplier_limit)
    and is_within(bad_accepted, all, @buyer_limit)
}

pub type Objection = too_large | too_lenient | too_strict

// Why the plan can't be recommended, or none if it can.
pub fn Terms.objection(self, plan: Plan) -> Objection? {
  claim (result is none) == @allow(plan)
  claim if result is some(:too_lenient) {
    rule_of(plan).accepts_too_often(@bad_lot(), @buyer_limit)
  }

  claim if result is some(:too_strict) {
    rule_of(plan).rejects_too_often(@good_lot(), @supplier_limit)
  }

  if plan.total_size() > @max_sample { return :too_large }
  proof rule.risks_match_plan(plan, @good_lot(), @supplier_limit)
  proof rule.risks_match_plan(plan, @bad_lot(), @buyer_limit)
  if not @buyer_limit_holds(plan, @bad) { return :too_lenient }
  if not @supplier_limit_holds(plan, @good) { return :too_strict }
  none
}

// The plan's chance of rejecting a lot with this many defective parts is within the supplier's
// limit.
pub spec fn Terms.protect_supplier(self, plan: Plan, defective: Size) -> Bool {
  all = orders(@lot_size, plan.total_size())
  defective <= @lot_size
    and is_within(
      all - accepting_orders(plan, Lot { size: @lot_size, defective }),
      all,
      @supplier_limit,
    )
}

// Its chance of accepting such a lot is within the buyer's limit.
pub spec fn Terms.protect_buyer(self, plan: Plan, defective: Size) -> Bool {
  all = orders(@lot_size, plan.total_size())
  defective <= @lot_size
    and is_within(accepting_orders(plan, Lot { size: @lot_size, defective }), all, @buyer_limit)
}

pub fn Terms.supplier_limit_holds(self, plan: Plan, defective: Size) -> Bool {
  claim result == @protect_supplier(plan, defective)

  lot = Lot { size: @lot_size, defective }
  figures.compare(plan, lot, @supplier_limit.chance.complement(), @supplier_limit.places) >= 0
}

pub fn Terms.buyer_limit_holds(self, plan: Plan, defective: Size) -> Bool {
  claim result == @protect_buyer(plan, defective)

  lot = Lot { size: @lot_size, defective }
  figures.compare(plan, lot, @buyer_limit.chance, @buyer_limit.places) <= 0
}

// The supplier's limit holds for every lot with `most` defective parts or fewer, and for no other.
pub spec fn Terms.protect_supplier_up_to(self, plan: Plan, most: Size) -> Bool {
  opaque

  most <= @lot_size and every defective in 0..=@lot_size {
    @protect_supplier(plan, defective) == (defective <= most)
  }
}

// The buyer's holds for every lot with `fewest` or more, and for no other.
pub spec fn Terms.protect_buyer_from(self, plan: Plan, fewest: Size) -> Bool {
  opaque

  fewest <= @lot_size and every defective in 0..=@lot_size {
    @protect_buyer(plan, defective) == (defective >= fewest)
  }
}

// The most defective parts that a lot can have while the supplier's limit holds for it.
pub fn Terms.most_for_supplier(self, plan: Plan) -> Size {
  require plan.total_size() <= @lot_size
  claim @protect_supplier_up_to(plan, result)

  // This and the next search start from 0, since a huge plan is only quick to judge on few defects.
  too_many = first_where(0, @lot_size, defective => not @supplier_limit_holds(plan, defective))
    else panic("every plan rejects a lot with no sound part")

  // Both confirm the edge, since a proof can't see that the calls inside `first_where` returned.
  most = too_many - 1
  if not @supplier_limit_holds(plan, most) or @supplier_limit_holds(plan, too_many) {
    panic("the search missed the end of the supplier's range")
  }

  proof supplier_range_ends_once(self, plan, most)
  most
}

// The fewest defective parts that a lot can have while the buyer's limit holds for it.
pub fn Terms.fewest_for_buyer(self, plan: Plan) -> Size {
  require plan.total_size() <= @lot_size
  claim @protect_buyer_from(plan, result)

  fewest = first_where(0, @lot_size, defective => @buyer_limit_holds(plan, defective))
    else panic("every plan rejects a lot with no sound part")
  if not @buyer_limit_holds(plan, fewest) or @buyer_limit_holds(plan, fewest - 1) {
    panic("the search missed the start of the buyer's range")
  }

  proof buyer_range_starts_once(self, plan, fewest)
  fewest
}
