// The tolerable chance of misjudging a lot, kept exactly as it was typed.
import big { Integer }
import ./fraction { Fraction }

// `places` is the number of decimals that it takes to write `chance` as a percentage.
pub type RiskLimit { pub readonly chance: Fraction, pub readonly places: Size }

pub RiskLimit is Shown {
  fn text(self) -> Text { "{@chance.times(100).to_fixed(@places)}%" }
}

pub RiskLimit is FromText {
  misfit = "must be a chance below 100%, such as 5% or 0.05"

  fn read(text: Str) -> RiskLimit? { RiskLimit.parse(text) }
}

// Reads a percentage such as 2.5%, or a decimal such as 0.025.
pub fn RiskLimit.parse(text: Str) -> RiskLimit? {
  (whole, after_point) = text.trim_suffix("%").cut('.')
  decimals = after_point else ""
  digits = try big.Nat.parse_decimal("{whole}{decimals}")
  scale = decimals.size + if text.ends_with("%") { 2 } else { 0 }
  chance = Fraction(digits.to_integer(), Integer.from_int(10).pow(scale))
  if chance.compare(Fraction.of(1, 1)) >= 0 { return none }
  RiskLimit { chance, places: max(scale - 2, 0) }
}
