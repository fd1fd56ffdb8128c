// What the commands print. Each command has a part in report/, and so does the table. This file has
// the words that they share, which are mostly the paragraph that describes a plan.
part report/design, report/check, report/verdict, report/curve, proofs/report

import unicode
import ./draws { orders }
import ./exact_chances { accepting_orders }
import ./figures
import ./lot { Lot }
import ./notation { written }
import ./percent
import ./plan { Plan, Stage, Verdict }
import ./risk { RiskLimit }
import ./search { Plans }
import ./terms { Terms }

fn state_terms(terms: Terms) -> Text {
  "A lot of {parts(terms.lot_size)} is good with {at_most(terms.good)} defective, "
    + "and bad with {at_least(terms.bad)}."
}

fn describe(terms: Terms, plan: Plan) -> Text {
  claim describes(result, terms, plan)

  places = chance_places(terms)
  spec all = orders(terms.lot_size, plan.total_size())
  spec good_rejected = all - accepting_orders(plan, terms.good_lot())
  spec bad_accepted = accepting_orders(plan, terms.bad_lot())
  supplier =
    with_limit(figures.write_rejection(plan, terms.good_lot(), places), terms.supplier_limit)
  buyer = with_limit(figures.write_acceptance(plan, terms.bad_lot(), places), terms.buyer_limit)
  prove states_risk(supplier, good_rejected, all, terms.supplier_limit, places)
  prove states_risk(buyer, bad_accepted, all, terms.buyer_limit, places)
  risks = "\n  Supplier's risk of a good lot being rejected: {supplier}"
    + "\n  Buyer's risk of a bad lot being accepted: {buyer}"
  "{title(plan)}\n  {instructions(terms, plan)}{risks}"
}

fn title(plan: Plan) -> Text { "{kind(plan)} plan {notation.write(plan)}" }

fn kind(plan: Plan) -> Text {
  if plan.second is none { "One-stage" } else { "Two-stage" }
}

fn instructions(terms: Terms, plan: Plan) -> Text {
  at_first = stage_instructions(plan.first, plan.first.size, "defective")
  first = "Test {parts(plan.first.size)}. {at_first}"
  last = plan.second else return first
  in_all = stage_instructions(last, plan.total_size(), "defective in all")
  good = workload(plan, terms.good_lot())
  bad = workload(plan, terms.bad_lot())
  "{first}\n  Otherwise test {last.size.with_commas()} more. {in_all}"
    + "\n  Average workload: {good} parts for a good lot, {bad} for a bad one"
}

fn stage_instructions(stage: Stage, tested: Int, defective: Str) -> Text {
  if stage.accept < 0 {
    if stage.reject > tested { return "Don't accept yet. Don't reject yet." }
    return "Don't accept yet. Reject with {at_least(stage.reject)} {defective}."
  }

  accept = "Accept with {at_most(stage.accept)} {defective}."
  if stage.reject > tested { return "{accept} Don't reject yet." }
  "{accept} Reject with {at_least(stage.reject)}."
}

fn with_limit(risk: Str, limit: RiskLimit) -> Text {
  claim every misjudged: Int, all: Int, places: Int {
    if percent.shows(risk, misjudged, all, places) {
      states_risk(result, misjudged, all, limit, places)
    }
  }

  "{risk} (limit {limit})"
}

fn recommend(offered: Str, best: Plan) -> Text {
  claim result.starts_with(offered) and recommends(result, best)

  code = notation.write(best)
  counts = if best.second is none { "FOUND" } else { "FOUND [FOUND-IN-SECOND]" }
  "{offered}\n\nRecommended: {code}\nAfter testing, run: lotplan verdict {code} {counts}"
}

fn workload(plan: Plan, lot: Lot) -> Text { figures.write_workload(plan, lot).with_commas() }

// With more decimals than either limit has, rounding can't make a risk look over its limit.
fn chance_places(terms: Terms) -> Size {
  claim result >= 2 and result > terms.supplier_limit.places and result > terms.buyer_limit.places

  max(max(terms.supplier_limit.places, terms.buyer_limit.places) + 1, 2)
}

fn parts(count: Int) -> Text { count.with_noun("part", "parts") }

fn at_most(count: Int) -> Text {
  if count == 0 { "0" } else { "{count.with_commas()} or fewer" }
}

fn at_least(count: Int) -> Text { "{count.with_commas()} or more" }
