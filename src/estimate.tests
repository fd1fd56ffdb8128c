import ./fraction { Fraction }
import ./model
import ./notation
import ./plan { Plan }

fn outlook(plan: Plan, lot: Lot, limit: Str) -> Outlook {
  first = plan.first
  opening = if plan.second is none {
    Opening { size: 0, accept: -1, reject: 1 }
  } else {
    Opening { size: first.size, accept: first.accept, reject: first.reject }
  }

  Outlook(lot, opening, RiskLimit.parse(limit) else panic("not a limit"))
}

fn ending(plan: Plan) -> Ending {
  Ending { total: plan.total_size(), accept: (plan.second else plan.first).accept }
}

// The error has to be far inside the margin, even for a very small chance.
fn is_close(estimate: F64, exact: Fraction) -> Bool {
  chance = exact.top.divide_to_float(exact.bottom) else panic("not a chance")
  (estimate - chance).abs() <= chance * 1e-11 + 1e-60
}

fn expect_close(plan: Plan, lot: Lot) {
  exact = chances.acceptance(plan, lot)
  split = outlook(plan, lot, "0.{"0".repeat(59)}1").split(ending(plan))
  expect is_close(split.accepted, exact)
  expect is_close(split.rejected, exact.complement())
}

test "the estimates are close for every plan on a small lot" {
  defective = each(0..=8)
  for plan in model.all_plans(8) { expect_close(plan, Lot { size: 8, defective }) }
}

test "the estimates are close for large plans and lots" {
  plan = notation.read(each("900:20", "400:6/14+700:23", "300:-/9+1:8"))
  size = each(1100, 5000, 1_000_000_000_000)
  expect_close(plan, Lot { size, defective: size * each(1, 20, 45, 150, 999) / 1000 })
}

test "a limit of zero rules out just the plans that can misjudge the lot" {
  lot = Lot { size: 7, defective: each(0..=7) }
  for plan in model.all_plans(7) {
    tally = model.inspect_every_row(plan, lot.size, lot.defective)
    expect outlook(plan, lot, "0").surely_too_lenient(ending(plan)) == (tally.accepted > 0)
    expect outlook(plan, lot, "0").surely_too_strict(ending(plan)) == (tally.accepted < tally.rows)
  }
}

test "a risk that's exactly at its limit isn't ruled out" {
  plan = notation.read("1:0")
  defective = each(1..100)
  lot = Lot { size: 100, defective }
  expect not outlook(plan, lot, "{defective}%").surely_too_strict(ending(plan))
  expect not outlook(plan, lot, "{100 - defective}%").surely_too_lenient(ending(plan))
  expect outlook(plan, lot, "{defective - 1}.99%").surely_too_strict(ending(plan))
  expect outlook(plan, lot, "{99 - defective}.99%").surely_too_lenient(ending(plan))
}
