part of zero_limit

// It even accepts a good lot whose defective parts all come first.
proof fn accepts_every_defect(terms: Terms, plan: Plan) {
  require terms.allow(plan), terms.supplier_limit.is_zero()
  claim plan.last_stage().accept >= terms.good

  good = terms.good_lot()
  allowed_by_rule(terms, plan)
  rule.mirror_accepts_the_rest(rule_of(plan), good.defective, good.sound())
  rule.best_order_decides(rule_of(plan).mirrored(), good.sound(), good.defective)
  prove rule_of(plan).mirrored().accepted(good.sound(), good.defective) <= 0
}
