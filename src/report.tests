import random
import tasks
import ./helpers { terms_of }
import ./model
import ./planner
import ./ranking

// # The instructions

test "a first stage says so if it can't accept, or can't reject" {
  expect stage_instructions(Stage { size: 9, accept: -1, reject: 1 }, 9, "defective")
    == "Don't accept yet. Reject with 1 or more defective."
  expect stage_instructions(Stage { size: 2, accept: 0, reject: 3 }, 2, "defective")
    == "Accept with 0 defective. Don't reject yet."
}

fn number_after(line: Str, words: Str) -> Int? {
  (_, rest) = line.cut_text(words)
  (try rest).cut(' ').0.to_int()
}

// What an inspector does who goes by one line of the instructions.
fn follow_line(line: Str, found: Int) -> Verdict {
  if number_after(line, "Accept with ") is some(most) and found <= most { return :accept }
  if number_after(line, "Reject with ") is some(least) and found >= least { return :reject }
  :sample_again
}

test "following the instructions gives the plan's verdict" {
  terms = terms_of(6, 1, 3, "5%", "5%", 6)
  for plan in model.all_plans(6) {
    text = instructions(terms, plan)
    lines = text.lines()
    expect number_after(lines[0], "Test ") == plan.first.size
    for found in 0..=plan.first.size {
      expect follow_line(lines[0], found) == plan.verdict(found, none)
      if plan.verdict(found, none) is not :sample_again { continue }
      expect number_after(lines[1], "Otherwise test ") == plan.second_size()
      for more in 0..=plan.second_size() {
        expect follow_line(lines[1], found + more) == plan.verdict(found, more)
      }
    }
  }
}

// # The table

test "the table always has the good and the bad lot, and stays within the lot" {
  lot_size = each(1..=12)
  bad = each(1..=lot_size)
  good = each(0..bad)
  counts = defect_counts(terms_of(lot_size, good, bad, "5%", "5%", 1), [])
  expect counts.has(good) and counts.has(bad) and counts.all(count => count <= lot_size)
}

test "the table steps by a quarter of the gap, even if that isn't a whole number" {
  terms = terms_of(100, 20, 30, "5%", "5%", 1)
  expect defect_counts(terms, []) == [0, 15, 18, 20, 22, 25, 27, 30, 32, 35]
}

// These two round a half up. A lot of 9 has too few arrangements for a chance to round to 0 or
// 100%.
fn model_percent(tally: model.Tally) -> Text {
  if tally.accepted == 0 { return "0%" }
  if tally.accepted == tally.rows { return "100%" }
  hundredths = (20_000 * tally.accepted + tally.rows) / (2 * tally.rows)
  "{hundredths / 100}.{(hundredths % 100).zero_pad(2)}%"
}

fn model_workload(tally: model.Tally) -> Text {
  tenths = (20 * tally.tested + tally.rows) / (2 * tally.rows)
  "{tenths / 10}.{tenths % 10}"
}

test "the table and the workloads agree with inspecting every arrangement" {
  bad = each(1..=9)
  good = each(0..bad)
  limit = each("0", "10%", "30%")
  terms = terms_of(9, good, bad, limit, limit, each(5, 9))
  plans = planner.best_plans(terms)
  if plans.recommended() is none { return }
  text = design(terms, plans, List.filled_by(10, defective => defective))
  rows = text.lines().map(line => line.words().list().join(" "))
  for defective in 0..=9 {
    var row = "{defective}"
    if defective == good { row.add(" good") }
    if defective == bad { row.add(" bad") }
    for plan in [plans.one_stage, plans.two_stage].filter_map(plan => plan) {
      tally = model.inspect_every_row(plan, 9, defective)
      row.add(" {model_percent(tally)} {model_workload(tally)}")
    }

    expect rows.has(row)
  }

  plan = plans.two_stage else return
  for_good = model_workload(model.inspect_every_row(plan, 9, good))
  for_bad = model_workload(model.inspect_every_row(plan, 9, bad))
  expect rows.has("Average workload: {for_good} parts for a good lot, {for_bad} for a bad one")
}

// The verdict in the end, where `found` gives the defective parts among the first so many.
fn last_verdict(plan: Plan, found: fn(Int) -> Int) -> Verdict {
  early = plan.first.verdict(found(plan.first.size))
  if early is not :sample_again { return early }
  plan.last_stage().verdict(found(plan.total_size()))
}

// The cells for a lot whose samples are all but sure to be judged as average ones would be.
fn plain_cells(plan: Plan, lot: Lot) -> (Text, Text) {
  best = last_verdict(plan, tested => max(tested - lot.sound(), 0))
  worst = last_verdict(plan, tested => min(tested, lot.defective))
  usual = last_verdict(plan, tested => Int(i128(tested) * lot.defective / lot.size))
  chance = if usual is :accept {
    if worst is :accept { "100%" } else { ">99.99%" }
  } else {
    if best is :accept { "<0.01%" } else { "0%" }
  }

  early = plan.first.verdict(Int(i128(plan.first.size) * lot.defective / lot.size))
  tested = if early is :sample_again { plan.total_size() } else { plan.first.size }
  (chance, "{tested.with_commas()}.0")
}

// The samples have from 100,000 parts to 2^54. The lots are 10%, 20% and so on defective, and the
// plan's numbers are 5%, 15% and so on of its samples, so each chance is all but 0 or 100%.
test "a plain chance is quick to tell, for any large plan on any lot" (seed: u64) {
  var rng = random.new(seed)
  size = 100 * (1000 + rng.below(1 << rng.below(48)))
  more = 100 * (1000 + rng.below(1 << rng.below(48)))
  lot_size = size + more + 100 * rng.below(1 << rng.below(48))
  shares = List.filled_by(2, _ => 5 + 10 * rng.below(10)).sorted()
  first = Stage { size, accept: size / 100 * shares[0], reject: size / 100 * shares[1] + 1 }
  in_all = (size + more) / 100 * (5 + 10 * rng.below(10))
  second =
    Stage.final(more, if in_all >= first.reject { in_all } else { (size + more) / 100 * shares[1] })
  plan = if first.is_final() { Plan { first } } else { Plan { first, second } }

  terms = terms_of(lot_size, lot_size / 10 * 3, lot_size / 10 * 7, "5%", "5%", lot_size)
  text = tasks.isolated(limits: tasks.Limits { cpu: :total(1s), memory: 1 << 20 }, () => {
    "{describe(terms, plan)}{conclusion(terms, plan)}\n{curve(terms, [plan], [lot_size], kind)}"
  })

  rows = text.lines().map(line => line.words().filter(word => word != "good" and word != "bad"))
  for tenths in 0..=10 {
    defective = lot_size / 10 * tenths
    (chance, tested) = plain_cells(plan, Lot { size: lot_size, defective })
    expect rows.any(row => row.join(" ") == "{defective.with_commas()} {chance} {tested}")
  }

  for_good = plain_cells(plan, terms.good_lot()).0
  for_bad = plain_cells(plan, terms.bad_lot()).0
  expect text.contains("being accepted: {for_bad} (limit 5%)")
  expect text.contains("Meets your limits.")
    == (for_good is "100%" | ">99.99%" and for_bad is "0%" | "<0.01%")
}

// # Check's paragraphs

// The lines that should end a plan's paragraph in `check`. The two limits are percentages.
fn model_review(terms: Terms, plan: Plan, supplier: Int, buyer: Int) -> Text {
  tallies = List.filled_by(
    terms.lot_size + 1,
    defective => model.inspect_every_row(plan, terms.lot_size, defective),
  )
  for_supplier = tallies.map(tally => 100 * (tally.rows - tally.accepted) <= supplier * tally.rows)
  for_buyer = tallies.map(tally => 100 * tally.accepted <= buyer * tally.rows)
  most = for_supplier.find_last_where(holds => holds) else panic("no lot suits the supplier")
  fewest = for_buyer.find_where(holds => holds) else panic("no lot suits the buyer")
  or_fewer = if most == 0 { "" } else { " or fewer" }
  var lines: List<Text> = [
    "The supplier's limit holds for lots with {most}{or_fewer} defective.",
    "The buyer's limit holds for lots with {fewest} or more defective.",
  ]

  size = plan.total_size()
  if size > terms.max_sample {
    lines.push("Fails: it may test {size} parts, and your sample limit is {terms.max_sample}.")
  }

  if not for_supplier[terms.good] { lines.push("Fails: the supplier's risk is over its limit.") }
  if not for_buyer[terms.bad] { lines.push("Fails: the buyer's risk is over its limit.") }
  if lines.size == 2 { lines.push("Meets your limits.") }
  lines.join("\n  ")
}

test "what check says of each plan agrees with inspecting every arrangement" {
  bad = each(1..=5)
  good = each(0..bad)
  (supplier, buyer) = each((0, 60), (20, 10), (40, 0))
  terms = terms_of(5, good, bad, "{supplier}%", "{buyer}%", 4)
  for plan in model.all_plans(5) {
    expect review(terms, plan)
      == "{describe(terms, plan)}\n  {model_review(terms, plan, supplier, buyer)}"
  }
}

fn paragraph_on(plan: Plan, text: Str) -> Text {
  text.split_text("\n\n").first_where(paragraph => paragraph.starts_with("{title(plan)}\n"))
    else panic("no such paragraph")
}

test "the plans that design offers pass check, with the same paragraphs and recommendation" {
  (good, bad) = each((0, 1), (0, 12), (2, 9), (10, 25), (30, 40))
  terms = terms_of(40, good, bad, each("0", "5%", "50%"), each("0", "2.5%", "50%"), each(20, 99))
  plans = planner.best_plans(terms)
  offered = [plans.one_stage, plans.two_stage].filter_map(plan => plan)
  best = ranking.best_of(terms, offered)
  expect best == plans.recommended()

  designed = design(terms, plans, [])
  checked = check(terms, offered, best, [])
  for plan in offered {
    offer = paragraph_on(plan, designed)
    expect paragraph_on(plan, checked).starts_with("{offer}\n")
    expect paragraph_on(plan, checked).ends_with("\n  Meets your limits.")
  }
}
