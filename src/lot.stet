// A shipment of parts, some of which are defective.

pub data Lot { size: Size, defective: Size } where defective <= size

pub fn Lot.sound(self) -> Size {
  claim result + @defective == @size

  @size - @defective
}

// The fewest defective parts that a sample of this size can hold, since the sound ones may run out.
pub fn Lot.fewest_defects_in(self, sample: Int) -> Int { max(sample - @sound(), 0) }

pub fn Lot.most_defects_in(self, sample: Int) -> Int { min(sample, @defective) }

test "a sample can hold each count from the fewest to the most, and no other" {
  lot = Lot { size: 6, defective: each(0..=6) }
  sample = each(0..=6)
  found = each(-1..=7)
  is_possible = 0 <= found <= lot.defective and 0 <= sample - found <= lot.size - lot.defective
  expect (lot.fewest_defects_in(sample) <= found <= lot.most_defects_in(sample)) == is_possible
}
