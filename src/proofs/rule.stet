// Proves which way a plan's chance of accepting moves, if the lot or the plan changes. None of this
// is run.
//
// Think of the whole lot as laid out in a random order, and tested from one end. All plans then
// have the same orders to choose from, so they can be compared by how many they accept.
part rule_lemmas

import ../draws { orders, orders_below, orders_finding }
import ../exact_chances { accepting_orders }
import ../lot { Lot }
import ../plan { Plan }
import ../risk { RiskLimit, is_within }

// A plan's five numbers, with no limits on them.
pub spec data Rule {
  first: Int,        // the parts in the first sample
  accept: Int,       // Accept if that has this many defective or fewer.
  reject: Int,       // Otherwise reject if it has this many or more.
  total: Int,        // the parts in both samples
  last_accept: Int,  // Otherwise accept if those have this many or fewer.
}

// A one-stage plan has an empty first stage.
pub spec fn one_stage(size: Int, accept: Int) -> Rule {
  Rule { first: 0, accept: -1, reject: 1, total: size, last_accept: accept }
}

pub spec fn rule_of(plan: Plan) -> Rule {
  first = plan.first
  last = plan.second else return one_stage(first.size, first.accept)
  Rule {
    first: first.size,
    accept: first.accept,
    reject: first.reject,
    total: first.size + last.size,
    last_accept: last.accept,
  }
}

// Each stage tests at least as many parts as the other's, and tolerates no more defects. A last
// stage is also as strict as one that can't reject.
pub spec fn Rule.is_as_strict_as(self, other: Rule) -> Bool {
  @first >= other.first
    and @accept <= other.accept
    and @reject <= other.reject
    and ((@total >= other.total and @last_accept <= other.last_accept)
      or other.last_accept >= max(other.total, 0))
}

// The rule for the rest of the lot, if the next part is sound.
spec fn Rule.after_sound(self) -> Rule {
  Rule { ..self, first: max(@first - 1, 0), total: max(@total - 1, 0) }
}

// A defective part also uses up one of those that each unfinished stage tolerates.
spec fn Rule.after_defective(self) -> Rule {
  in_first = if @first > 0 { 1 } else { 0 }
  in_total = if @total > 0 { 1 } else { 0 }
  Rule {
    ..@after_sound(),
    accept: @accept - in_first,
    reject: @reject - in_first,
    last_accept: @last_accept - in_total,
  }
}

// The orders of the whole lot that the rule accepts.
pub spec fn Rule.accepted(self, defective: Int, sound: Int) -> Int {
  decreases defective + sound

  if defective + sound <= 0 {
    return if @accept >= 0 or (@reject > 0 and @last_accept >= 0) { 1 } else { 0 }
  }

  defective * @after_defective().accepted(defective - 1, sound)
    + sound * @after_sound().accepted(defective, sound - 1)
}

pub spec fn Rule.accepts_too_often(self, lot: Lot, limit: RiskLimit) -> Bool {
  opaque
  not is_within(@accepted(lot.defective, lot.sound()), orders(lot.size, lot.size), limit)
}

pub spec fn Rule.rejects_too_often(self, lot: Lot, limit: RiskLimit) -> Bool {
  opaque
  all = orders(lot.size, lot.size)
  not is_within(all - @accepted(lot.defective, lot.sound()), all, limit)
}

// This ties a rule to the chances that the program works out. The parts that the plan doesn't
// sample may come in any order.
pub proof fn rule_matches_plan(plan: Plan, lot: Lot) {
  spec unsampled = lot.size - plan.total_size()

  require unsampled >= 0

  claim rule_of(plan).accepted(lot.defective, lot.sound())
    == accepting_orders(plan, lot) * orders(unsampled, unsampled)

  if plan.second is none {
    last_stage(rule_of(plan), lot.defective, lot.sound())
    exact_chances.accepted_at_once(plan, lot, plan.first.accept + 1)
    exact_chances.rejected_at_once(plan, lot, plan.first.size + 1)
  } else {
    first_stage(rule_of(plan), lot.defective, lot.sound())
    both_stages(plan, lot, plan.first.size + 1)
  }
}

pub proof fn risks_match_plan(plan: Plan, lot: Lot, limit: RiskLimit) {
  require plan.total_size() <= lot.size

  spec all = orders(lot.size, plan.total_size())
  spec accepted = accepting_orders(plan, lot)
  claim rule_of(plan).accepts_too_often(lot, limit) == not is_within(accepted, all, limit)
  claim rule_of(plan).rejects_too_often(lot, limit) == not is_within(all - accepted, all, limit)

  unsampled = lot.size - plan.total_size()
  rule_matches_plan(plan, lot)
  draws.orders_split(lot.size, plan.total_size(), unsampled)
  same_share(accepted, all, orders(unsampled, unsampled), limit)
  same_share(all - accepted, all, orders(unsampled, unsampled), limit)
}

// The search rests on this, since it lets one plan rule out many.
pub proof fn risks_spread(strict: Rule, lenient: Rule, lot: Lot, limit: RiskLimit) {
  require strict.is_as_strict_as(lenient)
  claim if strict.accepts_too_often(lot, limit) { lenient.accepts_too_often(lot, limit) }
  claim if lenient.rejects_too_often(lot, limit) { strict.rejects_too_often(lot, limit) }

  stricter_accepts_less(strict, lenient, lot.defective, lot.sound())
}

// No plan accepts a lot more often than one of the same size with fewer defective parts.
pub proof fn worse_lot_is_accepted_less(plan: Plan, better: Lot, worse: Lot) {
  require plan.total_size() <= better.size
  require worse.size == better.size, worse.defective >= better.defective
  claim accepting_orders(plan, worse) <= accepting_orders(plan, better)

  rule_matches_plan(plan, better)
  rule_matches_plan(plan, worse)
  more_defects(rule_of(plan), better.size, better.defective, worse.defective)
}
