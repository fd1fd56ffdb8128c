// Two whole numbers that a quotient is sure to lie between. They stay short, however long the
// quotient's own top and bottom are, since each operation rounds them outward.
import big { Integer }

pub data Bounds { low: Integer, high: Integer }

// Whether `top / bottom` is within the bounds.
pub spec fn Bounds.hold(self, top: Int, bottom: Int) -> Bool {
  @low.value() * bottom <= top <= @high.value() * bottom
}

pub fn Bounds.exactly(number: Integer) -> Bounds { Bounds { low: number, high: number } }

pub fn Bounds.zero() -> Bounds { Bounds.exactly(Integer.from_int(0)) }

pub fn Bounds.add(self, other: Bounds) -> Bounds {
  Bounds { low: @low.add(other.low), high: @high.add(other.high) }
}

// The product of two quotients that aren't negative, divided by `divisor`.
pub fn Bounds.product(self, other: Bounds, divisor: Integer) -> Bounds {
  require divisor.sign() > 0
  claim result.is_product(self, other, divisor.value())
  claim if @low.value() >= 0 and other.low.value() >= 0 { result.low.value() >= 0 }

  Bounds {
    low: divide(@low.mul(other.low), divisor, :floor),
    high: divide(@high.mul(other.high), divisor, :ceiling),
  }
}

pub spec fn Bounds.is_product(self, a: Bounds, b: Bounds, divisor: Int) -> Bool {
  @low.value() * divisor <= a.low.value() * b.low.value()
    and a.high.value() * b.high.value() <= @high.value() * divisor
}

pub fn divide(top: Integer, bottom: Integer, rounding: Round) -> Integer {
  top.div_rounded(bottom, rounding) else panic("divided by zero")
}
