// How a chance is printed.
part proofs/percent

import big { Integer }
import ./fraction { Fraction }
import ./numeral { Numeral, chance_in }

// Whether `text` truly shows the chance `top / bottom`, as a percentage with `places` decimals.
// Only what's impossible shows as 0%, and only what's certain as 100%.
pub spec fn shows(text: [u8], top: Int, bottom: Int, places: Int) -> Bool {
  if top == 0 { return text == "0%" }
  if top == bottom { return text == "100%" }
  nothing = Numeral { units: 0, places: places + 2 }
  all = Numeral { ..nothing, units: nothing.scale() }
  if nothing.is_nearest_to(top, bottom) {
    text.starts_with("<") and chance_in(text[1..]) == some(Numeral { ..nothing, units: 1 })
  } else if all.is_nearest_to(top, bottom) {
    text.starts_with(">") and chance_in(text[1..]) == some(Numeral { ..all, units: all.units - 1 })
  } else {
    chance_in(text) is some(shown)
      and shown.places == places + 2
      and shown.is_nearest_to(top, bottom)
  }
}

pub fn write(chance: Fraction, places: Size) -> Text {
  claim shows(result, chance.top.value(), chance.bottom.value(), places)

  if chance.top.is_zero() { return "0%" }
  if chance.complement().top.is_zero() { return "100%" }
  units = chance.rounded(places + 2)
  text = write_rounded(units, places)
  proof shows_nearest(text, units.value(), places, chance.top.value(), chance.bottom.value())
  text
}

// Writes a chance that's neither impossible nor certain, given the `units` that it rounds to.
pub fn write_rounded(units: Integer, places: Size) -> Text {
  claim shows_rounded(result, Numeral { units: units.value(), places: places + 2 })

  all = fraction.power_of_ten(places + 2)
  if units.is_zero() {
    return "<{numeral.write_percent(Integer.from_int(1), places)}"
  }

  if units.compare(all) == 0 { return ">{numeral.write_percent(all.sub_int(1), places)}" }
  numeral.write_percent(units, places)
}

pub spec fn shows_rounded(text: [u8], nearest: Numeral) -> Bool {
  if nearest.units == 0 {
    text.starts_with("<") and chance_in(text[1..]) == some(Numeral { ..nearest, units: 1 })
  } else if nearest.units == nearest.scale() {
    text.starts_with(">")
      and chance_in(text[1..]) == some(Numeral { ..nearest, units: nearest.units - 1 })
  } else {
    chance_in(text) == some(nearest)
  }
}
