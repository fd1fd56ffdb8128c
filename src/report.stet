// The words and tables that the commands print.
part proofs/report

import unicode
import ./chances { Lot, accepting_orders }
import ./draws { orders }
import ./notation { written }
import ./odds
import ./percent
import ./plan { Plan, Stage, Verdict }
import ./risk { RiskLimit }
import ./search { Plans }
import ./terms { Terms }

// The report has a paragraph that describes the plan.
pub spec fn offers(text: [u8], terms: Terms, plan: Plan) -> Bool {
  any paragraph: Text {
    text.contains(paragraph) and describes(paragraph, terms, plan)
  }
}

// It's headed by the plan's written form, and ends with the plan's two risks and their limits.
spec fn describes(text: [u8], terms: Terms, plan: Plan) -> Bool {
  all = orders(terms.lot_size, plan.total_size())
  good_rejected = all - accepting_orders(plan, Lot { size: terms.lot_size, defective: terms.good })
  bad_accepted = accepting_orders(plan, Lot { size: terms.lot_size, defective: terms.bad })
  text.starts_with(title_of(plan) + "\n") and any supplier: Text, buyer: Text {
    text.ends_with(
      "\n  Supplier's risk of a good lot being rejected: "
        + supplier
        + "\n  Buyer's risk of a bad lot being accepted: "
        + buyer
    )
      and states_risk(supplier, good_rejected, all, terms.supplier_limit, chance_places(terms))
      and states_risk(buyer, bad_accepted, all, terms.buyer_limit, chance_places(terms))
  }
}

spec fn title_of(plan: Plan) -> [u8] {
  stages = if plan.second is none { "One" } else { "Two" }
  stages + "-stage plan " + written(plan)
}

spec fn states_risk(text: [u8], misjudged: Int, all: Int, limit: RiskLimit, places: Int) -> Bool {
  any risk: Text, allowed: Text {
    text == risk + " (limit " + allowed + ")"
      and percent.shows(risk, misjudged, all, places)
      and limit.is_written_as(allowed)
  }
}

pub spec fn judges_each(text: [u8], terms: Terms, plans: [Plan]) -> Bool {
  opaque

  every plan: Plan {
    if plans.has(plan) { judges(text, terms, plan) }
  }
}

// The report has a paragraph that judges the plan.
spec fn judges(text: [u8], terms: Terms, plan: Plan) -> Bool {
  opaque

  any paragraph: Text { text.contains(paragraph) and reviews(paragraph, terms, plan) }
}

// If the plan fits the lot, it describes the plan, gives each limit's range, and then concludes.
spec fn reviews(text: [u8], terms: Terms, plan: Plan) -> Bool {
  opaque

  if plan.total_size() > terms.lot_size {
    return text == title_of(plan) + too_large_for(plan, "the lot has ", terms.lot_size)
  }

  any description: Text, ranges: Text, ending: Text {
    text == description + ranges + ending
      and describes(description, terms, plan)
      and states_ranges(ranges, terms, plan)
      and concludes(ending, terms, plan)
  }
}

spec fn states_ranges(text: [u8], terms: Terms, plan: Plan) -> Bool {
  any most: Size, fewest: Size {
    terms.protect_supplier_up_to(plan, most)
      and terms.protect_buyer_from(plan, fewest)
      and text == range_lines(most, fewest)
  }
}

spec fn range_lines(most: Size, fewest: Size) -> [u8] {
  "\n  The supplier's limit holds for lots with "
    + (if most == 0 { "0" } else { decimal_with_commas(most) + " or fewer" })
    + " defective.\n  The buyer's limit holds for lots with "
    + decimal_with_commas(fewest)
    + " or more defective."
}

// It passes the plan just if the terms allow it, and otherwise names each limit that it's over.
spec fn concludes(text: [u8], terms: Terms, plan: Plan) -> Bool {
  if terms.allow(plan) { return text == "\n  Meets your limits." }
  size = too_large_for(plan, "your sample limit is ", terms.max_sample)
  supplier = "\n  Fails: the supplier's risk is over its limit."
  buyer = "\n  Fails: the buyer's risk is over its limit."
  text.size > 0
    and text
      == (if plan.total_size() <= terms.max_sample { "" } else { size })
        + (if terms.protect_supplier(plan, terms.good) { "" } else { supplier })
        + (if terms.protect_buyer(plan, terms.bad) { "" } else { buyer })
}

spec fn too_large_for(plan: Plan, bound: [u8], count: Int) -> [u8] {
  noun = if plan.total_size() == 1 { " part" } else { " parts" }
  "\n  Fails: it may test "
    + decimal_with_commas(plan.total_size())
    + noun
    + ", and "
    + bound
    + decimal_with_commas(count)
    + "."
}

pub spec fn recommends(text: [u8], plan: Plan) -> Bool {
  counts = if plan.second is none { " FOUND" } else { " FOUND [FOUND-IN-SECOND]" }
  text.ends_with(
    "\n\nRecommended: "
      + written(plan)
      + "\nAfter testing, run: lotplan verdict "
      + written(plan)
      + counts
  )
}

pub spec fn passes_none(text: [u8]) -> Bool {
  text.ends_with("\n\nNo plan that you gave meets your limits. Try lotplan design.")
}

// What `design` prints for the plans that it found. `extra_rows` are defect counts for its table.
pub fn design(terms: Terms, plans: Plans, extra_rows: [Size]) -> Text {
  claim if plans.one_stage is some(plan) { offers(result, terms, plan) }
  claim if plans.two_stage is some(plan) { offers(result, terms, plan) }
  claim if plans.recommended() is some(plan) {
    recommends(result, plan)
  } else {
    result.ends_with(
      "\n\nNo one-stage or two-stage plan meets both risk limits within {parts(terms.sample_limit())}."
    )
  }

  heading = state_terms(terms)
  within = "meets both risk limits within {parts(terms.sample_limit())}"
  best = plans.recommended() else return "{heading}\n\nNo one-stage or two-stage plan {within}."
  single = plans.one_stage.map(plan => describe(terms, plan)) else "No one-stage plan {within}."
  double = plans.two_stage.map(plan => describe(terms, plan))
    else "No two-stage plan {within} with less work."
  shown = [plans.one_stage, plans.two_stage].filter_map(plan => plan)
  offered = "{heading}\n\n{single}\n\n{double}\n\n{curve(terms, shown, extra_rows, kind)}"
  recommend(offered, best)
}

// What `check` prints for the given plans, where `best` is the one to recommend.
pub fn check(terms: Terms, given: [Plan], best: Plan?, extra_rows: [Size]) -> Text {
  claim judges_each(result, terms, given)
  claim if best is some(plan) { recommends(result, plan) } else { passes_none(result) }

  plans = without_repeats(given)
  var text = state_terms(terms)
  for at, plan in plans {
    invariant judges_each(text, terms, plans[..at])

    text.add("\n\n{review(terms, plan)}")
  }

  proof judgments_stay(text, terms, given)

  fitting = plans.filter(plan => plan.total_size() <= terms.lot_size)
  if not fitting.is_empty() {
    text.add("\n\n{curve(terms, fitting, extra_rows, notation.write)}")
  }

  chosen = best else return "{text}\n\nNo plan that you gave meets your limits. Try lotplan design."
  recommend(text, chosen)
}

fn without_repeats(plans: [Plan]) -> List<Plan> {
  claim every plan: Plan { result.has(plan) == plans.has(plan) }

  Set.of(plans).keys()
}

fn review(terms: Terms, plan: Plan) -> Text {
  claim reviews(result, terms, plan)

  if plan.total_size() > terms.lot_size {
    return "{title(plan)}\n  Fails: it may test {parts(plan.total_size())}, "
      + "and the lot has {terms.lot_size.with_commas()}."
  }

  "{describe(terms, plan)}{state_ranges(terms, plan)}{conclusion(terms, plan)}"
}

fn state_ranges(terms: Terms, plan: Plan) -> Text {
  claim states_ranges(result, terms, plan)

  write_ranges(terms.most_for_supplier(plan), terms.fewest_for_buyer(plan))
}

fn write_ranges(most: Size, fewest: Size) -> Text {
  claim result == range_lines(most, fewest)

  "\n  The supplier's limit holds for lots with {at_most(most)} defective."
    + "\n  The buyer's limit holds for lots with {at_least(fewest)} defective."
}

fn conclusion(terms: Terms, plan: Plan) -> Text {
  require plan.total_size() <= terms.lot_size
  claim concludes(result, terms, plan)

  var failures = ""
  if plan.total_size() > terms.max_sample {
    failures.add("\n  Fails: it may test {parts(plan.total_size())}, ")
    failures.add("and your sample limit is {terms.max_sample.with_commas()}.")
  }

  if not terms.supplier_limit_holds(plan, terms.good) {
    failures.add("\n  Fails: the supplier's risk is over its limit.")
  }

  if not terms.buyer_limit_holds(plan, terms.bad) {
    failures.add("\n  Fails: the buyer's risk is over its limit.")
  }

  if failures.is_empty() { "\n  Meets your limits." } else { failures }
}

fn state_terms(terms: Terms) -> Text {
  "A lot of {parts(terms.lot_size)} is good with {at_most(terms.good)} defective, "
    + "and bad with {at_least(terms.bad)}."
}

fn recommend(offered: Str, best: Plan) -> Text {
  claim result.starts_with(offered) and recommends(result, best)

  code = notation.write(best)
  counts = if best.second is none { "FOUND" } else { "FOUND [FOUND-IN-SECOND]" }
  "{offered}\n\nRecommended: {code}\nAfter testing, run: lotplan verdict {code} {counts}"
}

fn describe(terms: Terms, plan: Plan) -> Text {
  claim describes(result, terms, plan)

  places = chance_places(terms)
  spec all = orders(terms.lot_size, plan.total_size())
  spec good_rejected = all - accepting_orders(plan, terms.good_lot())
  spec bad_accepted = accepting_orders(plan, terms.bad_lot())
  supplier = with_limit(odds.write_rejection(plan, terms.good_lot(), places), terms.supplier_limit)
  buyer = with_limit(odds.write_acceptance(plan, terms.bad_lot(), places), terms.buyer_limit)
  prove states_risk(supplier, good_rejected, all, terms.supplier_limit, places)
  prove states_risk(buyer, bad_accepted, all, terms.buyer_limit, places)
  risks = "\n  Supplier's risk of a good lot being rejected: {supplier}"
    + "\n  Buyer's risk of a bad lot being accepted: {buyer}"
  "{title(plan)}\n  {instructions(terms, plan)}{risks}"
}

fn title(plan: Plan) -> Text { "{kind(plan)} plan {notation.write(plan)}" }

fn instructions(terms: Terms, plan: Plan) -> Text {
  first = "Test {parts(plan.first.size)}. {rule(plan.first, plan.first.size, "defective")}"
  last = plan.second else return first
  in_all = rule(last, plan.total_size(), "defective in all")
  good = workload(plan, terms.good_lot())
  bad = workload(plan, terms.bad_lot())
  "{first}\n  Otherwise test {last.size.with_commas()} more. {in_all}"
    + "\n  Average workload: {good} parts for a good lot, {bad} for a bad one"
}

fn with_limit(risk: Str, limit: RiskLimit) -> Text {
  claim every misjudged: Int, all: Int, places: Int {
    if percent.shows(risk, misjudged, all, places) {
      states_risk(result, misjudged, all, limit, places)
    }
  }

  "{risk} (limit {limit})"
}

fn kind(plan: Plan) -> Text {
  if plan.second is none { "One-stage" } else { "Two-stage" }
}

fn rule(stage: Stage, tested: Int, defective: Str) -> Text {
  if stage.accept < 0 {
    if stage.reject > tested { return "Don't accept yet. Don't reject yet." }
    return "Don't accept yet. Reject with {at_least(stage.reject)} {defective}."
  }

  accept = "Accept with {at_most(stage.accept)} {defective}."
  if stage.reject > tested { return "{accept} Don't reject yet." }
  "{accept} Reject with {at_least(stage.reject)}."
}

// A table of how each plan treats lots from flawless to worse than bad.
fn curve(terms: Terms, plans: [Plan], extra_rows: [Size], name: fn(Plan) -> Text) -> Text {
  var titles: List<Text> = ["Defective", ""], subtitles: List<Text> = ["in the lot", ""]
  var alignments: List<unicode.Align> = [:right, :left]
  for plan in plans {
    titles.extend([name(plan), "Average"])
    subtitles.extend(["accepts", "workload"])
    alignments.extend([:right, :right])
  }

  var rows: List<List<Text>> = [titles, subtitles]
  for defective in defect_counts(terms, extra_rows) {
    lot = Lot { size: terms.lot_size, defective }
    label = if defective == terms.good {
      "good"
    } else if defective == terms.bad {
      "bad"
    } else {
      ""
    }

    var row: List<Text> = [defective.with_commas(), label]
    for plan in plans {
      row.extend([odds.write_acceptance(plan, lot, chance_places(terms)), workload(plan, lot)])
    }

    rows.push(row)
  }

  unicode.format_table(rows, alignments).trim_end()
}

// Zero, and steps of a quarter of the gap between good and bad (or of one part, if that's more),
// with two beyond each end.
fn defect_counts(terms: Terms, extra_rows: [Size]) -> List<Size> {
  gap = max(terms.bad - terms.good, 4)
  var counts: List<Size> = [0, terms.bad]
  for quarters in -2..=6 {
    count = terms.good + gap * quarters / 4
    if 0 <= count <= terms.lot_size { counts.push(count) }
  }

  counts.extend(extra_rows)
  counts.sort()
  counts.dedup()
  counts
}

fn workload(plan: Plan, lot: Lot) -> Text { odds.write_workload(plan, lot).with_commas() }

// With more decimals than either limit has, rounding can't make a risk look over its limit.
fn chance_places(terms: Terms) -> Size {
  claim result >= 2 and result > terms.supplier_limit.places and result > terms.buyer_limit.places

  max(max(terms.supplier_limit.places, terms.buyer_limit.places) + 1, 2)
}

pub spec fn announces(text: [u8], verdict: Verdict) -> Bool {
  match verdict {
    :accept => text.starts_with("Accept the lot: ")
    :reject => text.starts_with("Reject the lot: ")
    :sample_again => text.starts_with("Sample again: ")
  }
}

// Explains a verdict that `plan` gave for these findings.
pub fn explain(plan: Plan, in_first: Size, in_second: Size?, verdict: Verdict) -> Text {
  claim announces(result, verdict)

  found = in_first + (in_second else 0)
  tested = if in_second is none { plan.first.size } else { plan.total_size() }
  stage = if in_second is not none and plan.second is some(last) { last } else { plan.first }
  findings = "{found.with_commas()} defective in {parts(tested)}"
  match verdict {
    :accept => "Accept the lot: {findings}, and the plan accepts {at_most(stage.accept)}."
    :reject => "Reject the lot: {findings}, and the plan rejects {at_least(stage.reject)}."
    :sample_again =>
      "Sample again: {findings} doesn't settle it. Keep the first sample out of the lot, and "
        + "test another {parts(plan.second_size())}."
  }
}

fn parts(count: Int) -> Text { count.with_noun("part", "parts") }

fn at_most(count: Int) -> Text {
  if count == 0 { "0" } else { "{count.with_commas()} or fewer" }
}

fn at_least(count: Int) -> Text { "{count.with_commas()} or more" }
