// The tolerable chance of misjudging a lot, kept exactly as it was typed.
part proofs/risk

import ./fraction { Fraction }
import ./numeral { Numeral, chance_in }

// `places` is the number of decimals that it takes to write `chance` as a percentage.
pub type RiskLimit { pub readonly chance: Fraction, pub readonly places: Size }
  claim 0 <= @chance.top.value() < @chance.bottom.value()
  claim Int(10).power(@places + 2) % @chance.bottom.value() == 0

pub RiskLimit is Shown {
  fn text(self) -> Text {
    // No digit is lost.
    claim @is_written_as(result)

    units = @chance.rounded(@places + 2)
    proof nearest_is_exact(
      Numeral { units: units.value(), places: @places + 2 },
      @chance.top.value(),
      @chance.bottom.value(),
    )
    numeral.write_percent(units, @places)
  }
}

pub RiskLimit is FromText {
  misfit = "must be a chance below 100%, such as 5% or 0.05"

  fn read(text: Str) -> RiskLimit? {
    claim if result is some(limit) { limit.is_written_as(text) }

    RiskLimit.parse(text)
  }
}

pub fn RiskLimit.is_zero(self) -> Bool { @chance.top.is_zero() }

pub spec fn is_within(misjudged: Int, all: Int, limit: RiskLimit) -> Bool {
  misjudged * limit.chance.bottom.value() <= limit.chance.top.value() * all
}

pub spec fn RiskLimit.is_written_as(self, text: [u8]) -> Bool {
  chance_in(text) is some(typed) and @chance.equals(typed.units, typed.scale())
}

// Reads a percentage such as 2.5%, or a decimal such as 0.025.
pub fn RiskLimit.parse(text: Str) -> RiskLimit? {
  // The limit is exactly the number that was typed.
  claim if result is some(limit) { limit.is_written_as(text) }

  // Every chance below 100% is taken, unless it's very long.
  claim if chance_in(text) is some(typed) and typed.units < typed.scale() and text.size <= 5000 {
    result is not none
  }

  (units, scale) = try numeral.parse(text)
  chance = Fraction(units.to_integer(), fraction.power_of_ten(scale))
  if chance.compare(Fraction.of(1, 1)) >= 0 { return none }
  RiskLimit { chance, places: max(scale - 2, 0) }
}
