// The words and tables that the commands print.
import unicode
import ./chances { Lot }
import ./notation
import ./percent
import ./plan { Plan, Stage, Verdict }
import ./search { Plans }
import ./terms { Terms }

// What `design` prints for the plans that it found. `extra_rows` are defect counts for its table.
pub fn design(terms: Terms, plans: Plans, extra_rows: [Size]) -> Text {
  heading = "A lot of {parts(terms.lot_size)} is good with {at_most(terms.good)} defective, "
    + "and bad with {at_least(terms.bad)}."
  within = "meets both risk limits within {parts(terms.sample_limit())}"
  best = plans.recommended() else return "{heading}\n\nNo one-stage or two-stage plan {within}."
  single = plans.one_stage.map(plan => describe(terms, plan)) else "No one-stage plan {within}."
  double = plans.two_stage.map(plan => describe(terms, plan))
    else "No two-stage plan {within} with less work."
  code = notation.write(best)
  advice = "Recommended: {code}\nAfter testing, run: lotplan verdict {code} FOUND"
    + if best.second is none { "" } else { " [FOUND-IN-SECOND]" }
  [heading, single, double, curve(terms, plans, extra_rows), advice].join("\n\n")
}

fn describe(terms: Terms, plan: Plan) -> Text {
  var lines: List<Text> = [
    "{kind(plan)} plan {notation.write(plan)}",
    "Test {parts(plan.first.size)}. {rule(plan.first, plan.first.size, "defective")}",
  ]

  if plan.second is some(last) {
    in_all = rule(last, plan.total_size(), "defective in all")
    lines.push("Otherwise test {last.size.with_commas()} more. {in_all}")
    good = workload(plan, terms.good_lot())
    bad = workload(plan, terms.bad_lot())
    lines.push("Average workload: {good} parts for a good lot, {bad} for a bad one")
  }

  supplier = percent.write(terms.supplier_risk(plan), chance_places(terms))
  buyer = percent.write(terms.buyer_risk(plan), chance_places(terms))
  lines.push(
    "Supplier's risk of a good lot being rejected: {supplier} (limit {terms.supplier_limit})"
  )
  lines.push("Buyer's risk of a bad lot being accepted: {buyer} (limit {terms.buyer_limit})")
  lines.join("\n  ")
}

fn kind(plan: Plan) -> Text {
  if plan.second is none { "One-stage" } else { "Two-stage" }
}

fn rule(stage: Stage, tested: Int, defective: Str) -> Text {
  if stage.accept < 0 {
    return "Don't accept yet. Reject with {at_least(stage.reject)} {defective}."
  }

  accept = "Accept with {at_most(stage.accept)} {defective}."
  if stage.reject > tested { return "{accept} Don't reject yet." }
  "{accept} Reject with {at_least(stage.reject)}."
}

// A table of how each plan treats lots from flawless to worse than bad.
fn curve(terms: Terms, plans: Plans, extra_rows: [Size]) -> Text {
  offered = [plans.one_stage, plans.two_stage].filter_map(plan => plan)
  var titles: List<Text> = ["Defective", ""], subtitles: List<Text> = ["in the lot", ""]
  for plan in offered {
    titles.extend([kind(plan), "Average"])
    subtitles.extend(["accepts", "workload"])
  }

  var rows: List<List<Text>> = [titles, subtitles]
  for defective in defect_counts(terms, extra_rows) {
    lot = Lot { size: terms.lot_size, defective }
    label = if defective == terms.good {
      "good"
    } else if defective == terms.bad {
      "bad"
    } else {
      ""
    }

    var row: List<Text> = [defective.with_commas(), label]
    for plan in offered {
      row.extend([
        percent.write(chances.acceptance(plan, lot), chance_places(terms)),
        workload(plan, lot),
      ])
    }

    rows.push(row)
  }

  unicode.format_table(rows, [:right, :left, :right, :right, :right, :right]).trim_end()
}

// Zero, and steps of a quarter of the gap between good and bad (or of one part, if that's more),
// with two beyond each end.
fn defect_counts(terms: Terms, extra_rows: [Size]) -> List<Size> {
  gap = max(terms.bad - terms.good, 4)
  var counts: List<Size> = [0, terms.bad]
  for quarters in -2..=6 {
    count = terms.good + gap * quarters / 4
    if 0 <= count <= terms.lot_size { counts.push(count) }
  }

  counts.extend(extra_rows)
  counts.sort()
  counts.dedup()
  counts
}

fn workload(plan: Plan, lot: Lot) -> Text { chances.workload(plan, lot).to_fixed(1).with_commas() }

// With more decimals than either limit has, rounding can't make a risk look over its limit.
fn chance_places(terms: Terms) -> Size {
  max(max(terms.supplier_limit.places, terms.buyer_limit.places) + 1, 2)
}

// Explains a verdict that `plan` gave for these findings.
pub fn explain(plan: Plan, in_first: Size, in_second: Size?, verdict: Verdict) -> Text {
  found = in_first + (in_second else 0)
  tested = if in_second is none { plan.first.size } else { plan.total_size() }
  stage = if in_second is not none and plan.second is some(last) { last } else { plan.first }
  findings = "{found.with_commas()} defective in {parts(tested)}"
  match verdict {
    :accept => "Accept the lot: {findings}, and the plan accepts {at_most(stage.accept)}."
    :reject => "Reject the lot: {findings}, and the plan rejects {at_least(stage.reject)}."
    :sample_again =>
      "Sample again: {findings} doesn't settle it. Keep the first sample out of the lot, and "
        + "test another {parts(plan.second_size())}."
  }
}

fn parts(count: Int) -> Text { count.with_noun("part", "parts") }

fn at_most(count: Int) -> Text {
  if count == 0 { "0" } else { "{count.with_commas()} or fewer" }
}

fn at_least(count: Int) -> Text { "{count.with_commas()} or more" }
