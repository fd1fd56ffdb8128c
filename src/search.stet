// Finds the plans that meet the terms with the least work.
//
// All of it rests on one fact: a plan accepts more often if any of its accept or reject numbers
// rises, and less often if it samples more parts. So ruling out one plan rules out many.
import ./bisect { first_where }
import ./estimate { Ending, Opening, Outlook }
import ./plan { Plan, Stage }
import ./terms { Terms }

// The one-stage plan with the smallest sample, or none if no such plan meets the terms.
pub fn one_stage(terms: Terms) -> Plan? {
  claim if result is some(plan) { terms.allow(plan) and plan.second is none }

  nothing = Opening { size: 0, accept: -1, reject: 1 }
  complete(terms, nothing, Ending { total: 1, accept: 0 })
}

// The smallest plan that begins with `opening` and meets the terms. No ending with a lower total or
// accept number than `from` may meet them.
fn complete(terms: Terms, opening: Opening, from: Ending) -> Plan? {
  claim if result is some(plan) {
    terms.allow(plan) and (plan.second is none) == (opening.size == 0)
  }

  good = Outlook(terms.good_lot(), opening, terms.supplier_limit)
  bad = Outlook(terms.bad_lot(), opening, terms.buyer_limit)
  var ending = from
  loop {
    ending = try least_ending(good, bad, ending, terms.sample_limit())
    plan = assemble(opening, ending)
    match terms.objection(plan) else return plan {
      :too_lenient => ending.total += 1
      :too_strict => ending.accept += 1
      :too_large => panic("the search went past the sample limit")
    }
  }
}

// Raises an ending until the estimates no longer rule it out. Only a larger sample can help the
// buyer, and only a higher accept number can help the supplier, so each step is forced.
fn least_ending(good: Outlook, bad: Outlook, from: Ending, max_total: Size) -> Ending? {
  var ending = from
  loop {
    total = try first_where(max(ending.total, ending.accept + 1), max_total, total => {
      not bad.surely_too_lenient(Ending { total, accept: ending.accept })
    })

    accept = try first_where(ending.accept, total, accept => {
      not good.surely_too_strict(Ending { total, accept })
    })

    if accept == ending.accept { return Ending { total, accept } }
    ending = Ending { total, accept }
  }
}

fn assemble(opening: Opening, ending: Ending) -> Plan {
  last = Stage.final(ending.total - opening.size, ending.accept)
  if opening.size == 0 { return Plan { first: last } }
  first = Stage { size: opening.size, accept: opening.accept, reject: opening.reject }
  Plan { first, second: last }
}
