import ./helpers { terms_of }
import ./model
import ./plan { Stage }

// One part from a lot of 20, which has a 5% chance of being defective in a good lot, and a 10%
// chance of being sound in a bad one.
const one_part = Plan { first: Stage.final(1, 0) }

fn lot_of_20(supplier: Str, buyer: Str, max_sample: Size = 20) -> Terms {
  terms_of(20, 1, 18, supplier, buyer, max_sample)
}

test "a risk may be exactly at its limit" {
  expect lot_of_20("5%", "10%").objection(one_part) is none
}

test "a risk may not be over its limit, even by less than a float can show" {
  expect lot_of_20("4.999999999999999999999999%", "10%").objection(one_part) == :too_strict
  expect lot_of_20("5%", "9.999999999999999999999999%").objection(one_part) == :too_lenient
}

test "both samples together have to fit the sample limit and the lot" {
  first = Stage { size: 5, accept: 1, reject: 3 }
  expect lot_of_20("5%", "10%", 10).objection(Plan { first, second: Stage.final(5, 2) }) is none
  expect lot_of_20("5%", "10%", 10).objection(Plan { first, second: Stage.final(6, 2) })
    == :too_large
  expect lot_of_20("5%", "10%", 99).objection(Plan { first, second: Stage.final(16, 2) })
    == :too_large
}

test "each limit holds for just the lots in its range, by inspecting every arrangement" {
  lot_size = each(1..=6)
  (supplier, buyer) = each((0, 99), (10, 50), (50, 20), (99, 0))
  asked = terms_of(lot_size, 0, 1, "{supplier}%", "{buyer}%", 20)
  for plan in model.all_plans(lot_size) {
    most = asked.most_for_supplier(plan)
    fewest = asked.fewest_for_buyer(plan)
    for defective in 0..=lot_size {
      tally = model.inspect_every_row(plan, lot_size, defective)
      expect (100 * (tally.rows - tally.accepted) <= supplier * tally.rows) == (defective <= most)
      expect (100 * tally.accepted <= buyer * tally.rows) == (defective >= fewest)
    }
  }
}

test "a range takes in a lot that's exactly at the limit, and none that's just over" {
  exact = lot_of_20("5%", "10%")
  expect exact.most_for_supplier(one_part) == 1 and exact.fewest_for_buyer(one_part) == 18
  under = lot_of_20("4.999999999999999999999999%", "9.999999999999999999999999%")
  expect under.most_for_supplier(one_part) == 0 and under.fewest_for_buyer(one_part) == 19
}
