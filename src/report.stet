// The words and tables that the commands print.
import ./fraction { Fraction }
import ./notation
import ./plan { Plan, Stage, Verdict }
import ./terms { Terms }

// What `design` prints for the plan that it found, if any.
pub fn design(terms: Terms, one_stage: Plan?) -> Text {
  limit = parts(terms.sample_limit())
  heading = "A lot of {parts(terms.lot_size)} is good with {at_most(terms.good)} defective, "
    + "and bad with {at_least(terms.bad)}."
  plan = one_stage else return "{heading}\n\nNo plan meets both risk limits within {limit}."
  [heading, describe(terms, plan)].join("\n\n")
}

fn describe(terms: Terms, plan: Plan) -> Text {
  places = chance_places(terms)
  supplier_risk = percent(terms.supplier_risk(plan), places)
  buyer_risk = percent(terms.buyer_risk(plan), places)
  [
    "One-stage plan {notation.write(plan)}",
    "Test {parts(plan.first.size)}. {rule(plan.first)}",
    "Supplier's risk of a good lot being rejected: {supplier_risk} (limit {terms.supplier_limit})",
    "Buyer's risk of a bad lot being accepted: {buyer_risk} (limit {terms.buyer_limit})",
  ].join("\n  ")
}

fn rule(stage: Stage) -> Text {
  "Accept with {at_most(stage.accept)} defective. Reject with {at_least(stage.reject)}."
}

// With more decimals than either limit has, rounding can't make a risk look over its limit.
fn chance_places(terms: Terms) -> Size {
  max(max(terms.supplier_limit.places, terms.buyer_limit.places) + 1, 2)
}

// Only what's impossible shows as 0%, and only what's certain as 100%.
fn percent(chance: Fraction, places: Size) -> Text {
  if chance.top.is_zero() { return "0%" }
  if chance.complement().top.is_zero() { return "100%" }
  digits = chance.times(100).to_fixed(places)
  if digits == "0.{"0".repeat(places)}" { return "<0.{"0".repeat(places - 1)}1%" }
  if digits.starts_with("100") { return ">99.{"9".repeat(places)}%" }
  "{digits}%"
}

// Explains a verdict that `plan` gave for these findings.
pub fn explain(plan: Plan, in_first: Size, in_second: Size?, verdict: Verdict) -> Text {
  found = in_first + (in_second else 0)
  tested = if in_second is none { plan.first.size } else { plan.total_size() }
  stage = if in_second is not none and plan.second is some(last) { last } else { plan.first }
  findings = "{found.with_commas()} defective in {parts(tested)}"
  match verdict {
    :accept => "Accept the lot: {findings}, and the plan accepts {at_most(stage.accept)}."
    :reject => "Reject the lot: {findings}, and the plan rejects {at_least(stage.reject)}."
    :sample_again =>
      "Sample again: {findings} doesn't settle it. Keep the first sample out of the lot, and "
        + "test another {parts(plan.second_size())}."
  }
}

fn parts(count: Int) -> Text { count.with_noun("part", "parts") }

fn at_most(count: Int) -> Text {
  if count == 0 { "0" } else { "{count.with_commas()} or fewer" }
}

fn at_least(count: Int) -> Text { "{count.with_commas()} or more" }
