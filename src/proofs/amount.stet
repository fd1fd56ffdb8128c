part of amount

// The commands use nothing else of an amount, so a percentage gets the same answer as the count
// that it equals.
pub proof fn acts_as_count(amount: Amount, count: Size, other: Amount, lot_size: Size) {
  spec counted = Amount.count(count)

  require amount.top(lot_size) == count * amount.bottom()

  claim amount.rounded_down(lot_size) == count and amount.rounded_up(lot_size) == count
  claim amount.nearest(lot_size) == count
  claim amount.is_less(other, lot_size) == counted.is_less(other, lot_size)
  claim other.is_less(amount, lot_size) == other.is_less(counted, lot_size)
}
