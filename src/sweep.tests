// A second search, for tests at ordinary sizes. It tries each plan in turn, with none of the
// program's families, bisection or dropped tails, and it shares no arithmetic with the program.
import ./model
import ./plan { Plan, Stage }

pub data Goal {
  lot_size: Size,
  good: Size,
  bad: Size,
  supplier_limit: F64,
  buyer_limit: F64,
  max_sample: Size,  // at most the lot's size
}

// Far more than the rounding errors here, so that no plan is lost to them.
const slack = 1.0 + 1e-9

// The chances of each number of defective parts, as a sample is drawn one part at a time. It only
// follows the numbers up to `most`, and keeps the rest together in one last item.
data Sample { parts_left: Int, defective: Int, chances: List<F64> }

fn Sample.new(parts: Int, defective: Int, most: Size) -> Sample {
  var chances = List.filled(most + 2, 0.0)
  chances[0] = 1.0
  Sample { parts_left: parts, defective, chances }
}

fn Sample.draw(edit self) {
  for found in reverse 0..@chances.size - 1 {
    defective_left = (@defective - found).clamp(0, @parts_left)
    share = @chances[found] / F64(@parts_left)
    @chances[found + 1] += share * F64(defective_left)
    @chances[found] = share * F64(@parts_left - defective_left)
  }

  @parts_left -= 1
}

fn Sample.at_most(self, count: Int) -> F64 { @chances[..count + 1].sum() }

fn Sample.at_least(self, count: Int) -> F64 { @chances[count..].sum() }

// An empty second sample for each count up to `most` in this one, to be drawn from what that
// leaves.
fn Sample.rests(self, most: Size) -> List<Sample> {
  List.filled_by(most + 1, found => Sample(@parts_left, @defective - found, most - found))
}

// Every one-stage plan that meets the risk limits, or is too close to call. The smallest is first.
pub fn one_stage_plans(goal: Goal) -> List<Plan> {
  most = min(goal.bad, goal.max_sample)
  var good = Sample(goal.lot_size, goal.good, most), bad = Sample(goal.lot_size, goal.bad, most)
  var plans = List<Plan>()
  for size in 1..=goal.max_sample {
    good.draw()
    bad.draw()
    for accept in 0..min(size, goal.bad) {
      if bad.at_most(accept) > goal.buyer_limit * slack { break }
      if good.at_least(accept + 1) > goal.supplier_limit * slack { continue }
      plans.push(Plan { first: Stage.final(size, accept) })
    }
  }

  plans
}

// The same for two stages, among the plans whose average workloads for a good and a bad lot add up
// to at most `max_work`. It leaves out those whose last stage could never reject a bad lot, since
// their first stage does as well by itself.
pub fn two_stage_plans(goal: Goal, max_work: F64) -> List<Plan> {
  most = min(goal.bad, goal.max_sample)
  var good = Sample(goal.lot_size, goal.good, most), bad = Sample(goal.lot_size, goal.bad, most)
  var plans = List<Plan>()
  for size in 1..goal.max_sample {
    if 2.0 * F64(size) > max_work * slack { break }
    good.draw()
    bad.draw()
    for last_accept in 0..most {
      openings = openings_of(goal, size, good, bad, last_accept, max_work)
      if openings.is_empty() { continue }
      if not try_endings(goal, openings, good, bad, last_accept, edit plans) { break }
    }
  }

  plans
}

// A first stage, what it decides wrongly by itself, and the largest second sample that it can
// afford.
data Opening { stage: Stage, good_rejected: F64, bad_accepted: F64, max_more: Int }

// The first stages of this size that aren't over a limit by themselves.
fn openings_of(
  goal: Goal,
  size: Size,
  good: Sample,
  bad: Sample,
  last_accept: Size,
  max_work: F64,
) -> List<Opening> {
  var openings = List<Opening>()
  for accept in -1..last_accept {
    bad_accepted = bad.at_most(accept)
    if bad_accepted > goal.buyer_limit * slack { break }
    for reject in accept + 2..=min(last_accept, size) + 1 {
      good_rejected = good.at_least(reject)
      if good_rejected > goal.supplier_limit * slack { continue }
      unsure = good.chances[accept + 1..reject].sum() + bad.chances[accept + 1..reject].sum()
      affordable = (max_work * slack - 2.0 * F64(size)) / unsure
      max_more = affordable.to_int_clamped(0, goal.max_sample - size)
      openings.push(Opening {
        stage: Stage { size, accept, reject },
        good_rejected,
        bad_accepted,
        max_more,
      })
    }
  }

  openings
}

// Adds the plans that end with this accept number. Returns false if a higher one can't help, since
// every plan with this one is already too lenient.
fn try_endings(
  goal: Goal,
  openings: [Opening],
  good: Sample,
  bad: Sample,
  last_accept: Size,
  edit plans: List<Plan>,
) -> Bool {
  var good_rests = good.rests(last_accept), bad_rests = bad.rests(last_accept)
  var can_help = bad.at_most(last_accept) <= goal.buyer_limit * slack
  for more in 1..=(openings.map(opening => opening.max_more).max() else 0) {
    for edit rest in good_rests { rest.draw() }
    for edit rest in bad_rests { rest.draw() }

    // For each count in the first sample, the chance of finding it and then misjudging the lot.
    rejected = List.filled_by(
      last_accept + 1,
      found => good.chances[found] * good_rests[found].at_least(last_accept - found + 1),
    )
    accepted = List.filled_by(
      last_accept + 1,
      found => bad.chances[found] * bad_rests[found].at_most(last_accept - found),
    )
    for opening in openings {
      Stage { size, accept, reject } = opening.stage
      if more > opening.max_more { continue }
      if opening.bad_accepted + accepted[accept + 1..reject].sum() > goal.buyer_limit * slack {
        continue
      }

      can_help = true
      if opening.good_rejected + rejected[accept + 1..reject].sum() > goal.supplier_limit * slack {
        continue
      }

      if last_accept < size + more {
        plans.push(Plan { first: opening.stage, second: Stage.final(more, last_accept) })
      }
    }
  }

  can_help
}

test "the sweep finds just the plans that inspecting every arrangement does" {
  size = 7
  bad = each(1..=size)
  good = each(0..bad)
  goal = Goal {
    lot_size: size,
    good,
    bad,
    supplier_limit: 0.25,
    buyer_limit: 0.125,
    max_sample: size,
  }

  expected = model.all_plans(size).filter(plan => {
    good_rows = model.inspect_every_row(plan, size, good)
    bad_rows = model.inspect_every_row(plan, size, bad)
    plan.last_stage().accept < bad
      and (good_rows.rows - good_rows.accepted) * 4 <= good_rows.rows
      and bad_rows.accepted * 8 <= bad_rows.rows
  })

  found = one_stage_plans(goal) + two_stage_plans(goal, F64.infinity())
  expect found.size == expected.size and expected.all(plan => found.has(plan))
}
