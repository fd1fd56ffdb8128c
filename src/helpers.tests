// Builds the values that many tests need.
import ./fraction { Fraction }
import ./notation
import ./numeral
import ./plan { Plan }
import ./risk { RiskLimit }
import ./terms { Terms }

pub fn limit_of(text: Str) -> RiskLimit { RiskLimit.parse(text) else panic("not a limit") }

// The lowest limit with this many decimals that allows the risk, unless that would be 100%.
pub fn limit_at(risk: Fraction, places: Size) -> RiskLimit? {
  units = fraction.divide(risk.top.mul(fraction.power_of_ten(places)), risk.bottom, :ceiling)
  RiskLimit.parse(numeral.write(units, places))
}

// As on the command line, a sample limit above the lot means the whole lot.
pub fn terms_of(
  lot_size: Size,
  good: Size,
  bad: Size,
  supplier: Str,
  buyer: Str,
  max_sample: Size,
) -> Terms {
  Terms {
    lot_size,
    good,
    bad,
    supplier_limit: limit_of(supplier),
    buyer_limit: limit_of(buyer),
    max_sample: min(max_sample, lot_size),
  }
}

pub fn written(found: Plan?) -> Text { found.map(plan => notation.write(plan)) else "none" }
