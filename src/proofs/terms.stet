part of terms

// The limits hold for every good lot and every bad one, and not just at the two counts.
pub proof fn limits_cover_every_lot(terms: Terms, plan: Plan, lot: Lot) {
  require terms.allow(plan), lot.size == terms.lot_size

  spec all = orders(lot.size, plan.total_size())
  spec accepted = accepting_orders(plan, lot)
  claim if lot.defective <= terms.good { is_within(all - accepted, all, terms.supplier_limit) }
  claim if lot.defective >= terms.bad { is_within(accepted, all, terms.buyer_limit) }

  if lot.defective <= terms.good { rule.worse_lot_is_accepted_less(plan, lot, terms.good_lot()) }
  if lot.defective >= terms.bad { rule.worse_lot_is_accepted_less(plan, terms.bad_lot(), lot) }
}

pub proof fn allowed_by_rule(terms: Terms, plan: Plan) {
  claim terms.allow(plan)
    == (plan.total_size() <= terms.max_sample
      and not rule_of(plan).rejects_too_often(terms.good_lot(), terms.supplier_limit)
      and not rule_of(plan).accepts_too_often(terms.bad_lot(), terms.buyer_limit))

  if plan.total_size() <= terms.lot_size {
    rule.risks_match_plan(plan, terms.good_lot(), terms.supplier_limit)
    rule.risks_match_plan(plan, terms.bad_lot(), terms.buyer_limit)
  }
}

pub proof fn image_is_allowed(terms: Terms, plan: Plan) {
  require terms.allow(plan)
  claim terms.mirrored().allow(mirror.of_plan(plan))

  allowed_by_rule(terms, plan)
  allowed_by_rule(terms.mirrored(), mirror.of_plan(plan))
  mirror.risks_swap(plan, terms.good_lot(), terms.supplier_limit)
  mirror.risks_swap(plan, terms.bad_lot(), terms.buyer_limit)
}

// A worse lot is never accepted more often, so the two lots at a range's edge settle all the
// others.
proof fn supplier_range_ends_once(terms: Terms, plan: Plan, most: Size) {
  spec size = terms.lot_size

  require plan.total_size() <= size, most < size
  require terms.protect_supplier(plan, most), not terms.protect_supplier(plan, most + 1)

  claim every defective in 0..=size {
    terms.protect_supplier(plan, defective) == (defective <= most)
  } by {
    lot = Lot { size, defective }
    if defective <= most {
      rule.worse_lot_is_accepted_less(plan, lot, Lot { size, defective: most })
    } else {
      rule.worse_lot_is_accepted_less(plan, Lot { size, defective: most + 1 }, lot)
    }
  }
}

proof fn buyer_range_starts_once(terms: Terms, plan: Plan, fewest: Size) {
  spec size = terms.lot_size

  require plan.total_size() <= size, terms.protect_buyer(plan, fewest)
  require fewest == 0 or not terms.protect_buyer(plan, fewest - 1)

  claim every defective in 0..=size {
    terms.protect_buyer(plan, defective) == (defective >= fewest)
  } by {
    lot = Lot { size, defective }
    if defective >= fewest {
      rule.worse_lot_is_accepted_less(plan, Lot { size, defective: fewest }, lot)
    } else {
      rule.worse_lot_is_accepted_less(plan, lot, Lot { size, defective: fewest - 1 })
    }
  }
}
