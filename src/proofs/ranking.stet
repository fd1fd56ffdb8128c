part of ranking

pub spec fn is_best_of(best: Plan?, terms: Terms, given: [Plan]) -> Bool {
  opaque

  plan = best else return every rival in given { not terms.allow(rival) }
  given.has(plan) and terms.allow(plan) and every rival in given {
    if terms.allow(rival) {
      rival == plan or ranks_before(terms, plan, rival, :as_written)
    }
  }
}

pub spec fn ranks_before(terms: Terms, plan: Plan, rival: Plan, ties: TieOrder) -> Bool {
  work(terms, plan) < work(terms, rival)
    or (work(terms, plan) == work(terms, rival) and tie_break(plan, ties) < tie_break(rival, ties))
}

pub spec fn is_right(terms: Terms, contender: Contender?) -> Bool {
  if contender is some(held) { work.is_bounded_by(held.work, terms, held.plan) } else { true }
}

// Neither the order of the given plans nor any repeat changes which is best.
pub proof fn order_is_ignored(terms: Terms, given: [Plan], reordered: [Plan]) {
  require every plan in given { reordered.has(plan) }
  require every plan in reordered { given.has(plan) }
  claim if best_of(terms, given) returns best and best_of(terms, reordered) returns other {
    best == other
  }
}
