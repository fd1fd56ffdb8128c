part of rule

proof fn stricter_accepts_less(strict: Rule, lenient: Rule, defective: Int, sound: Int) {
  require strict.is_as_strict_as(lenient), defective >= 0, sound >= 0
  decreases defective + sound
  claim strict.accepted(defective, sound) <= lenient.accepted(defective, sound)

  if defective > 0 {
    stricter_accepts_less(strict.after_defective(), lenient.after_defective(), defective - 1, sound)
  }

  if sound > 0 {
    stricter_accepts_less(strict.after_sound(), lenient.after_sound(), defective, sound - 1)
  }
}

proof fn one_more_defect(rule: Rule, defective: Int, sound: Int) {
  require defective >= 0, sound >= 0
  decreases defective + sound
  claim rule.accepted(defective + 1, sound) <= rule.accepted(defective, sound + 1)

  // The two lots differ in one part. If that comes first, it leaves a stricter rule for the rest.
  stricter_accepts_less(rule.after_defective(), rule.after_sound(), defective, sound)
  if defective > 0 {
    one_more_defect(rule.after_defective(), defective - 1, sound)
  }

  if sound > 0 { one_more_defect(rule.after_sound(), defective, sound - 1) }
}

proof fn more_defects(rule: Rule, size: Int, few: Int, many: Int) {
  require 0 <= few <= many <= size
  decreases many - few
  claim rule.accepted(many, size - many) <= rule.accepted(few, size - few)

  if few < many {
    more_defects(rule, size, few, many - 1)
    one_more_defect(rule, many - 1, size - many)
  }
}

// The rule for the rest of the lot, if the first sample has `found` defective parts.
spec fn Rule.after_first(self, found: Int) -> Rule {
  Rule {
    first: 0,
    accept: @accept - found,
    reject: @reject - found,
    total: @total - @first,
    last_accept: @last_accept - found,
  }
}

// The accepted orders whose first sample has fewer than `limit` defective parts.
spec fn Rule.accepted_below(self, defective: Int, sound: Int, limit: Int) -> Int {
  decreases limit

  if limit <= 0 { return 0 }
  found = limit - 1
  @accepted_below(defective, sound, found)
    + orders_finding(defective, sound, @first, found) * @after_first(found)
      .accepted(defective - found, sound - (@first - found))
}

proof fn below_by_first_part(rule: Rule, defective: Int, sound: Int, limit: Int) {
  require 0 < rule.first <= rule.total
  decreases limit
  claim rule.accepted_below(defective, sound, limit)
    == defective * rule.after_defective().accepted_below(defective - 1, sound, limit - 1)
      + sound * rule.after_sound().accepted_below(defective, sound - 1, limit)

  if limit > 0 {
    below_by_first_part(rule, defective, sound, limit - 1)
    prove rule.after_defective().after_first(limit - 2) == rule.after_first(limit - 1)
    prove rule.after_sound().after_first(limit - 1) == rule.after_first(limit - 1)
  }
}

proof fn first_stage(rule: Rule, defective: Int, sound: Int) {
  require 0 <= rule.first <= rule.total <= defective + sound
  decreases rule.first
  claim rule.accepted(defective, sound) == rule.accepted_below(defective, sound, rule.first + 1)

  if rule.first > 0 {
    below_by_first_part(rule, defective, sound, rule.first + 1)
    first_stage(rule.after_defective(), defective - 1, sound)
    first_stage(rule.after_sound(), defective, sound - 1)
  }
}

// Once the first stage is over, the lot is accepted if the second sample has fewer defects than
// this.
spec fn Rule.last_limit(self) -> Int {
  if @accept >= 0 { @total + 1 } else if @reject > 0 { @last_accept + 1 } else { 0 }
}

proof fn last_stage(rule: Rule, defective: Int, sound: Int) {
  spec unsampled = defective + sound - rule.total

  require rule.first == 0, rule.total >= 0, unsampled >= 0
  decreases defective + sound

  claim rule.accepted(defective, sound)
    == orders_below(defective, sound, rule.total, rule.last_limit()) * orders(unsampled, unsampled)

  if rule.total == 0 {
    settled(rule, defective, sound)
    draws.below_levels_off(defective, sound, 0, rule.last_limit())
  } else {
    last_stage(rule.after_defective(), defective - 1, sound)
    last_stage(rule.after_sound(), defective, sound - 1)
    draws.below_by_first_draw(defective, sound, rule.total, rule.last_limit())
  }
}

proof fn settled(rule: Rule, defective: Int, sound: Int) {
  spec size = defective + sound

  require rule.first == 0, rule.total == 0, size >= 0
  decreases size

  claim rule.accepted(defective, sound)
    == if rule.last_limit() > 0 { orders(size, size) } else { 0 }

  if size > 0 {
    settled(rule, defective - 1, sound)
    settled(rule, defective, sound - 1)
  }
}

proof fn both_stages(plan: Plan, lot: Lot, limit: Int) {
  spec unsampled = lot.size - plan.total_size()

  require plan.second is not none, unsampled >= 0, limit >= 0
  decreases limit

  claim rule_of(plan).accepted_below(lot.defective, lot.sound(), limit)
    == exact_chances.accepting_below(plan, lot, limit) * orders(unsampled, unsampled)

  if limit > 0 {
    found = limit - 1
    rest = rule_of(plan).after_first(found)
    both_stages(plan, lot, found)
    exact_chances.accepted_later(plan, lot, found)
    last_stage(rest, lot.defective - found, lot.sound() - (plan.first.size - found))
    prove rest.last_limit() == exact_chances.second_limit(plan, found)
  }
}

proof fn same_share(misjudged: Int, all: Int, factor: Int, limit: RiskLimit) {
  require factor > 0
  claim is_within(misjudged * factor, all * factor, limit) == is_within(misjudged, all, limit)
}

// A reject number makes no difference while it's above the lot's whole count of defects.
pub proof fn reject_is_out_of_reach(rule: Rule, reject: Int, defective: Int, sound: Int) {
  require 0 <= defective < reject <= rule.reject, sound >= 0
  decreases defective + sound
  claim Rule { ..rule, reject }.accepted(defective, sound) == rule.accepted(defective, sound)

  left = if rule.first > 0 { reject - 1 } else { reject }
  if defective > 0 {
    reject_is_out_of_reach(rule.after_defective(), left, defective - 1, sound)
  }

  if sound > 0 {
    reject_is_out_of_reach(rule.after_sound(), reject, defective, sound - 1)
  }
}

// Nor does an accept number, while the lot has too few sound parts to give it.
pub proof fn accept_is_out_of_reach(rule: Rule, accept: Int, defective: Int, sound: Int) {
  require rule.accept <= accept < rule.first - sound, 0 <= rule.first <= defective + sound
  require defective >= 0, sound >= 0
  decreases defective + sound
  claim Rule { ..rule, accept }.accepted(defective, sound) == rule.accepted(defective, sound)

  left = if rule.first > 0 { accept - 1 } else { accept }
  if defective > 0 {
    accept_is_out_of_reach(rule.after_defective(), left, defective - 1, sound)
  }

  if sound > 0 {
    accept_is_out_of_reach(rule.after_sound(), accept, defective, sound - 1)
  }
}

// A first stage that leaves no count open is a one-stage plan.
pub proof fn decided_at_once(rule: Rule, defective: Int, sound: Int) {
  spec single = one_stage(rule.first, rule.accept)

  require rule.reject == rule.accept + 1
  decreases defective + sound

  claim single.accepted(defective, sound) == rule.accepted(defective, sound)

  if defective + sound > 0 {
    decided_at_once(rule.after_defective(), defective - 1, sound)
    decided_at_once(rule.after_sound(), defective, sound - 1)
  }
}

// The rule that counts sound parts, and rejects where this one accepts.
pub spec fn Rule.mirrored(self) -> Rule {
  Rule {
    ..self,
    accept: @first - @reject,
    reject: @first - @accept,
    last_accept: @total - @last_accept - 1,
  }
}

pub proof fn mirror_accepts_the_rest(rule: Rule, defective: Int, sound: Int) {
  require 0 <= rule.first <= rule.total <= defective + sound, rule.accept < rule.reject
  decreases defective + sound
  claim rule.accepted(defective, sound) + rule.mirrored().accepted(sound, defective)
    == orders(defective + sound, defective + sound)

  if defective + sound > 0 {
    mirror_accepts_the_rest(rule.after_defective(), defective - 1, sound)
    mirror_accepts_the_rest(rule.after_sound(), defective, sound - 1)
  }
}

// A first reject number makes no difference while it's too many for the last stage.
pub proof fn reject_is_too_late(rule: Rule, reject: Int, defective: Int, sound: Int) {
  require rule.last_accept < reject <= rule.reject, rule.first <= rule.total
  decreases defective + sound
  claim Rule { ..rule, reject }.accepted(defective, sound) == rule.accepted(defective, sound)

  if defective + sound > 0 {
    left = if rule.first > 0 { reject - 1 } else { reject }
    reject_is_too_late(rule.after_defective(), left, defective - 1, sound)
    reject_is_too_late(rule.after_sound(), reject, defective, sound - 1)
  }
}

// Whether the rule accepts an order that has all of the sound parts first.
pub spec fn Rule.accepts_best_order(self, sound: Int) -> Bool {
  in_first = max(@first - sound, 0)
  in_first <= @accept or (in_first < @reject and max(@total - sound, 0) <= @last_accept)
}

pub proof fn best_order_decides(rule: Rule, defective: Int, sound: Int) {
  require 0 <= rule.first <= rule.total <= defective + sound, defective >= 0, sound >= 0
  decreases defective + sound
  claim rule.accepted(defective, sound) >= 0
  claim (rule.accepted(defective, sound) > 0) == rule.accepts_best_order(sound)

  if defective > 0 {
    best_order_decides(rule.after_defective(), defective - 1, sound)
  }

  if sound > 0 { best_order_decides(rule.after_sound(), defective, sound - 1) }
}

pub proof fn one_stage_accepts(size: Int, accept: Int, lot: Lot) {
  require 0 <= size <= lot.size
  claim one_stage(size, accept).accepted(lot.defective, lot.sound())
    == orders_below(lot.defective, lot.sound(), size, accept + 1)
      * orders(lot.size - size, lot.size - size)

  last_stage(one_stage(size, accept), lot.defective, lot.sound())
}

// Each of a rule's three numbers makes a one-stage rule by itself, and those bound what it accepts.
pub proof fn stages_bound_rule(rule: Rule, defective: Int, sound: Int) {
  require rule.accept < rule.reject, defective >= 0, sound >= 0
  decreases defective + sound

  spec all = orders(defective + sound, defective + sound)
  spec accepted = rule.accepted(defective, sound)
  spec at_once = one_stage(rule.first, rule.accept).accepted(defective, sound)
  spec not_rejected = one_stage(rule.first, rule.reject - 1).accepted(defective, sound)
  spec few_in_all = one_stage(rule.total, rule.last_accept).accepted(defective, sound)
  claim at_once <= accepted <= not_rejected
  claim not_rejected + few_in_all - all <= accepted <= at_once + few_in_all

  if defective > 0 {
    stages_bound_rule(rule.after_defective(), defective - 1, sound)
  }

  if sound > 0 { stages_bound_rule(rule.after_sound(), defective, sound - 1) }
}
