// What the reports' claims say of their text. These spell out the words a second time on purpose,
// so that one slip can't change both the code and its claim.
part of report

// The report has a paragraph that describes the plan.
pub spec fn offers(text: [u8], terms: Terms, plan: Plan) -> Bool {
  any paragraph: Text {
    text.contains(paragraph) and describes(paragraph, terms, plan)
  }
}

// It's headed by the plan's written form, and ends with the plan's two risks and their limits.
spec fn describes(text: [u8], terms: Terms, plan: Plan) -> Bool {
  all = orders(terms.lot_size, plan.total_size())
  good_rejected = all - accepting_orders(plan, Lot { size: terms.lot_size, defective: terms.good })
  bad_accepted = accepting_orders(plan, Lot { size: terms.lot_size, defective: terms.bad })
  text.starts_with(title_of(plan) + "\n") and any supplier: Text, buyer: Text {
    text.ends_with(
      "\n  Supplier's risk of a good lot being rejected: "
        + supplier
        + "\n  Buyer's risk of a bad lot being accepted: "
        + buyer
    )
      and states_risk(supplier, good_rejected, all, terms.supplier_limit, chance_places(terms))
      and states_risk(buyer, bad_accepted, all, terms.buyer_limit, chance_places(terms))
  }
}

spec fn title_of(plan: Plan) -> [u8] {
  stages = if plan.second is none { "One" } else { "Two" }
  stages + "-stage plan " + written(plan)
}

spec fn states_risk(text: [u8], misjudged: Int, all: Int, limit: RiskLimit, places: Int) -> Bool {
  any risk: Text, allowed: Text {
    text == risk + " (limit " + allowed + ")"
      and percent.shows(risk, misjudged, all, places)
      and limit.is_written_as(allowed)
  }
}

pub spec fn judges_each(text: [u8], terms: Terms, plans: [Plan]) -> Bool {
  opaque

  every plan: Plan {
    if plans.has(plan) { judges(text, terms, plan) }
  }
}

// The report has a paragraph that judges the plan.
spec fn judges(text: [u8], terms: Terms, plan: Plan) -> Bool {
  opaque

  any paragraph: Text { text.contains(paragraph) and reviews(paragraph, terms, plan) }
}

// If the plan fits the lot, it describes the plan, gives each limit's range, and then concludes.
spec fn reviews(text: [u8], terms: Terms, plan: Plan) -> Bool {
  opaque

  if plan.total_size() > terms.lot_size {
    return text == title_of(plan) + too_large_for(plan, "the lot has ", terms.lot_size)
  }

  any description: Text, ranges: Text, ending: Text {
    text == description + ranges + ending
      and describes(description, terms, plan)
      and states_ranges(ranges, terms, plan)
      and concludes(ending, terms, plan)
  }
}

spec fn states_ranges(text: [u8], terms: Terms, plan: Plan) -> Bool {
  any most: Size, fewest: Size {
    terms.protect_supplier_up_to(plan, most)
      and terms.protect_buyer_from(plan, fewest)
      and text == range_lines(most, fewest)
  }
}

spec fn range_lines(most: Size, fewest: Size) -> [u8] {
  "\n  The supplier's limit holds for lots with "
    + (if most == 0 { "0" } else { decimal_with_commas(most) + " or fewer" })
    + " defective.\n  The buyer's limit holds for lots with "
    + decimal_with_commas(fewest)
    + " or more defective."
}

// It passes the plan just if the terms allow it, and otherwise names each limit that it's over.
spec fn concludes(text: [u8], terms: Terms, plan: Plan) -> Bool {
  if terms.allow(plan) { return text == "\n  Meets your limits." }
  size = too_large_for(plan, "your sample limit is ", terms.max_sample)
  supplier = "\n  Fails: the supplier's risk is over its limit."
  buyer = "\n  Fails: the buyer's risk is over its limit."
  text.size > 0
    and text
      == (if plan.total_size() <= terms.max_sample { "" } else { size })
        + (if terms.protect_supplier(plan, terms.good) { "" } else { supplier })
        + (if terms.protect_buyer(plan, terms.bad) { "" } else { buyer })
}

spec fn too_large_for(plan: Plan, bound: [u8], count: Int) -> [u8] {
  noun = if plan.total_size() == 1 { " part" } else { " parts" }
  "\n  Fails: it may test "
    + decimal_with_commas(plan.total_size())
    + noun
    + ", and "
    + bound
    + decimal_with_commas(count)
    + "."
}

pub spec fn recommends(text: [u8], plan: Plan) -> Bool {
  counts = if plan.second is none { " FOUND" } else { " FOUND [FOUND-IN-SECOND]" }
  text.ends_with(
    "\n\nRecommended: "
      + written(plan)
      + "\nAfter testing, run: lotplan verdict "
      + written(plan)
      + counts
  )
}

pub spec fn passes_none(text: [u8]) -> Bool {
  text.ends_with("\n\nNo plan that you gave meets your limits. Try lotplan design.")
}

pub spec fn announces(text: [u8], verdict: Verdict) -> Bool {
  match verdict {
    :accept => text.starts_with("Accept the lot: ")
    :reject => text.starts_with("Reject the lot: ")
    :sample_again => text.starts_with("Sample again: ")
  }
}

proof fn judgments_stay(text: [u8], terms: Terms, plans: [Plan]) {
  require judges_each(text, terms, plans)
  claim every longer: Text {
    if longer.bytes.starts_with(text) { judges_each(longer, terms, plans) }
  }
}
