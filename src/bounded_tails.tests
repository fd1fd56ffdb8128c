import random
import tasks
import ./fraction { Fraction }

const one = Integer.from_int(1_000_000_000_000)

fn expect_tight(lot: Lot, size: Size, limit: Int) {
  below = draws.count_below(lot.defective, lot.sound(), size, limit)
  exact = Fraction(below, draws.count(lot.size, size))
  Bounds { low, high } = chance_below(lot, size, limit, one)
  expect Fraction(low, one).compare(exact) <= 0 and exact.compare(Fraction(high, one)) <= 0
  expect high.compare(low.add_int(5)) <= 0
}

test "on a small lot, the bounds are close on each side of the exact chance" {
  lot = Lot { size: 9, defective: each(0..=9) }
  size = each(0..=9)
  for limit in -1..=11 { expect_tight(lot, size, limit) }
}

test "on a large lot, the bounds are close on each side of the exact chance" (seed: u64) {
  var rng = random.new(seed)
  size = rng.below(1500)
  lot_size = size + 1 + rng.below(1 << rng.below(56))
  lot = Lot { size: lot_size, defective: rng.below(lot_size + 1) }
  reach = 1 << rng.below(10)
  likeliest = Int(i128(size) * lot.defective / lot.size)
  expect_tight(lot, size, likeliest - reach + rng.below(2 * reach))
}

// By symmetry, a sample of an odd size is just as likely to be mostly defective as mostly sound.
test "an even chance in a sample of millions is quick to bound" {
  lot = Lot { size: 1_000_000_000, defective: 500_000_000 }
  Bounds { low, high } = tasks.isolated(limits: tasks.Limits { cpu: :total(1s) }, () => {
    chance_below(lot, 5_000_001, 2_500_001, one)
  })

  expect low.to_int() is some(499_999_999_995..=500_000_000_000)
  expect high.to_int() is some(500_000_000_000..=500_000_000_005)
}
