// Exact fractions. They aren't reduced, so compare them with `compare` and not with `==`.
import big { Integer }

pub type Fraction { pub readonly top: Integer, pub readonly bottom: Integer }
  claim @bottom.value() > 0

pub fn Fraction.new(take top: Integer, take bottom: Integer) -> Fraction {
  require bottom.sign() > 0
  claim result.top.value() == top.value() and result.bottom.value() == bottom.value()

  Fraction { top, bottom }
}

pub fn Fraction.of(top: Int, bottom: Int) -> Fraction {
  Fraction(Integer.from_int(top), Integer.from_int(bottom))
}

// Returns -1, 0 or 1, as this fraction is less than, equal to or greater than the other.
pub fn Fraction.compare(self, other: Fraction) -> Int {
  spec left = @top.value() * other.bottom.value()
  spec right = other.top.value() * @bottom.value()
  claim result == if left < right { -1 } else if left == right { 0 } else { 1 }

  @top.mul(other.bottom).compare(other.top.mul(@bottom))
}

// One minus this fraction.
pub fn Fraction.complement(self) -> Fraction {
  claim result.top.value() == @bottom.value() - @top.value()
  claim result.bottom.value() == @bottom.value()

  Fraction(@bottom.sub(@top), @bottom)
}
