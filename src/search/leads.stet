// The families of openings that the search hasn't ruled out yet, and the least work that each
// needs.
part of search

// A family that hasn't been ruled out, and what its plans need at the least to meet the terms.
data Lead {
  family: Family,
  ending: Ending,
  unsure: F64,  // the chance of a second sample for a good lot, plus that for a bad one
}

fn Lead.work_with(self, total: Int) -> F64 {
  first = @family.size.low
  2.0 * F64(first) + @unsure * F64(total - first)
}

fn Lead.least_work(self) -> F64 { @work_with(@ending.total) }

// The most parts that its plans may test in all, if they aren't to need more than `most` work.
fn Lead.max_total(self, terms: Terms, most: F64) -> Size {
  claim result <= terms.max_sample
  claim every rival: Plan {
    if terms.allow(rival) and @covers(terms, rival) {
      rival.total_size() <= result or is_priced_out(terms, rival, most)
    }
  }

  too_many = first_where(@ending.total, terms.max_sample, total => @work_with(total) > most)
  (too_many else return terms.max_sample) - 1
}

// Adds a lead for the family, unless none of its plans can meet the terms with `most` work or less.
fn follow(terms: Terms, family: Family, from: Ending, most: F64, edit leads: Heap<Lead>) {
  claim every rival: Plan {
    if is_pending(terms, (old leads).items(), rival) { is_pending(terms, leads.items(), rival) }
  }

  claim every rival: Plan {
    if risks_are_safe(terms)
        and terms.allow(rival)
        and is_member(rival, family)
        and from.is_at_most(ending_of(rival)) {
      is_pending(terms, leads.items(), rival) or is_priced_out(terms, rival, most)
    }
  }

  leads.push(assess(terms, family, from, most) else return, is_more_promising)
}

fn next_lead(edit leads: Heap<Lead>) -> Lead? {
  claim every terms: Terms, rival: Plan {
    if is_pending(terms, (old leads).items(), rival) {
      result is some(lead)
        and (lead.covers(terms, rival) or is_pending(terms, leads.items(), rival))
    }
  }

  leads.pop(is_more_promising)
}

fn is_more_promising(a: Lead, b: Lead) -> Bool { a.least_work() < b.least_work() }

// Returns none if no plan in the family can meet the terms with `most` work or less.
fn assess(terms: Terms, family: Family, from: Ending, most: F64) -> Lead? {
  claim every rival: Plan {
    if risks_are_safe(terms)
        and terms.allow(rival)
        and is_member(rival, family)
        and from.is_at_most(ending_of(rival)) {
      (result is some(lead) and lead.covers(terms, rival)) or is_priced_out(terms, rival, most)
    }
  }

  // A first stage that goes on with more defects than the last one accepts only wastes work.
  start = Ending {
    total: max(from.total, family.size.low + 1),
    accept: max(from.accept, family.reject.low - 1),
  }

  lead = Lead { family, ending: start, unsure: least_unsure(terms, family) }

  // Each side gets the extreme that suits it, so what fails here fails for every member.
  good = Outlook(terms.good_lot(), family.most_lenient(), terms.supplier_limit)
  bad = Outlook(terms.bad_lot(), family.strictest(), terms.buyer_limit)
  prove every rival: Plan {
    if terms.allow(rival) and is_member(rival, family) { is_open(good, bad, ending_of(rival)) }
  } by {
    allowed_is_open(terms, rival, good, bad)
  }

  Lead { ..lead, ending: try least_ending(good, bad, start, lead.max_total(terms, most)) }
}

// For the members that meet the terms. Their first samples can't misjudge a lot more often than the
// whole plan may, however much the family's extremes do.
fn least_unsure(terms: Terms, family: Family) -> F64 {
  family.least_unsure(terms.good_lot(), max_rejected: terms.supplier_limit.chance.to_float())
    + family.least_unsure(terms.bad_lot(), max_accepted: terms.buyer_limit.chance.to_float())
}

// The smallest plan for a lead whose family is down to one opening, unless it needs over `most`
// work.
fn finish_lead(terms: Terms, lead: Lead, opening: Opening, most: F64) -> Plan? {
  proved require opening == lead.family.strictest() and opening == lead.family.most_lenient()
  claim if result is some(plan) { terms.allow(plan) and plan.second is not none }
  claim every rival: Plan {
    if risks_are_safe(terms) and terms.allow(rival) and lead.covers(terms, rival) {
      is_match_for(terms, result, rival) or is_priced_out(terms, rival, most)
    }
  }

  found = complete(terms, opening, lead.ending, lead.max_total(terms, most))
  prove every rival: Plan {
    if found is some(plan) and terms.allow(rival) and work.is_no_longer(plan, rival) {
      work(terms, plan) <= work(terms, rival)
    }
  } by {
    if found is some(plan) { work.no_longer_is_no_more_work(terms, plan, rival) }
  }

  found
}
