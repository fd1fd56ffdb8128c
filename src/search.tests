import ./model
import ./notation
import ./risk { RiskLimit }

fn terms_of(
  lot_size: Size,
  good: Size,
  bad: Size,
  supplier: Str,
  buyer: Str,
  max_sample: Size,
) -> Terms {
  supplier_limit = RiskLimit.parse(supplier) else panic("not a limit")
  buyer_limit = RiskLimit.parse(buyer) else panic("not a limit")
  Terms { lot_size, good, bad, supplier_limit, buyer_limit, max_sample }
}

fn written(found: Plan?) -> Text { found.map(plan => notation.write(plan)) else "none" }

// A plan, and how it does on every arrangement of a good lot and of a bad one.
data Trial { plan: Plan, good: model.Tally, bad: model.Tally }

fn Trial.meets(self, supplier_percent: Int, buyer_percent: Int, max_sample: Int) -> Bool {
  @plan.total_size() <= max_sample
    and (@good.rows - @good.accepted) * 100 <= supplier_percent * @good.rows
    and @bad.accepted * 100 <= buyer_percent * @bad.rows
}

// Several of these are exactly the risk of some plan on a small lot.
const percents = [0, 5, 10, 25, 50, 90]

test "on small lots, the search agrees with trying every plan on every arrangement" {
  size = each(1..=8)
  bad = each(1..=size)
  good = each(0..bad)
  trials = model.all_plans(size).map(plan => Trial {
    plan,
    good: model.inspect_every_row(plan, size, good),
    bad: model.inspect_every_row(plan, size, bad),
  })

  for supplier in percents {
    for buyer in percents {
      for max_sample in 0..=size + 1 {
        terms = terms_of(size, good, bad, "{supplier}%", "{buyer}%", max_sample)
        allowed = trials.filter(trial => trial.meets(supplier, buyer, max_sample))
        single = allowed.first_where(trial => trial.plan.second is none)
        expect written(one_stage(terms)) == written(single?.plan)
      }
    }
  }
}

test "a difference that no float can show changes the plan" {
  expect written(one_stage(terms_of(20, 1, 18, "5%", "10%", 20))) == "1:0"
  expect written(one_stage(terms_of(20, 1, 18, "4.99999999999999999999%", "10%", 20))) == "3:1"
  expect written(one_stage(terms_of(20, 1, 18, "5%", "9.99999999999999999999%", 20))) == "3:1"
}

test "a huge lot gets the textbook's binomial plan" {
  million = 1_000_000
  terms = terms_of(100 * million, million, 5 * million, "5%", "10%", 1000)
  expect written(one_stage(terms)) == "132:3"
}
