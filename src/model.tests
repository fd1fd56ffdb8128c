// A slow model for tests, which tries every plan and every lot. It shares no arithmetic with the
// program.
import ./plan { Plan, Stage, is_plan }

// Totals over every way to place a lot's defective parts in a row.
pub data Tally { rows: Int, accepted: Int, tested: Int }

// Every plan that tests at most `limit` parts.
pub fn all_plans(limit: Size) -> List<Plan> {
  var plans = List<Plan>()
  for size in 1..=limit {
    for accept in 0..size { plans.push(Plan { first: Stage.final(size, accept) }) }
    for accept in -1..size {
      for reject in accept + 2..=size + 1 {
        first = Stage { size, accept, reject }
        for more in 1..=limit - size {
          for in_all in 0..size + more {
            second = Stage.final(more, in_all)
            if is_plan(first, second) { plans.push(Plan { first, second }) }
          }
        }
      }
    }
  }

  plans
}

// Lays the lot out in a row, with a bit for each part, and inspects it from one end.
pub fn inspect_every_row(plan: Plan, lot_size: Size, defective: Size) -> Tally {
  var tally = Tally { rows: 0, accepted: 0, tested: 0 }
  for row in 0..1 << lot_size {
    if ones(row, lot_size) != defective { continue }
    var stage = plan.first, tested = plan.first.size
    if stage.accept < ones(row, tested) < stage.reject {
      stage = plan.second else panic("the plan doesn't decide")
      tested += stage.size
    }

    tally.rows += 1
    tally.tested += tested
    if ones(row, tested) <= stage.accept { tally.accepted += 1 }
  }

  tally
}

fn ones(row: Int, length: Size) -> Int { Int(u64(row % (1 << length)).count_ones()) }

// A plan, and how it does on every arrangement of a good lot and of a bad one.
pub data Trial { plan: Plan, good: Tally, bad: Tally }

pub fn Trial.new(plan: Plan, lot_size: Size, good: Size, bad: Size) -> Trial {
  Trial {
    plan,
    good: inspect_every_row(plan, lot_size, good),
    bad: inspect_every_row(plan, lot_size, bad),
  }
}

pub fn Trial.meets(self, supplier_percent: Int, buyer_percent: Int, max_sample: Int) -> Bool {
  @plan.total_size() <= max_sample
    and (@good.rows - @good.accepted) * 100 <= supplier_percent * @good.rows
    and @bad.accepted * 100 <= buyer_percent * @bad.rows
}

// The least work comes first, and then the simplest and smallest plan.
pub fn Trial.rank(self) -> (Int, Bool, Int, Int, (Int, Int, Int)) {
  work = @good.tested * @bad.rows + @bad.tested * @good.rows
  first = @plan.first
  numbers = (first.accept, first.reject, @plan.second?.accept else 0)
  (work, @plan.second is not none, @plan.total_size(), first.size, numbers)
}

// Several of these are exactly the risk of some plan on a small lot.
pub const percents = [0, 5, 10, 25, 50, 90]
