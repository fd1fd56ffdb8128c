part of percent

pub proof fn shows_nearest(text: [u8], units: Int, places: Int, top: Int, bottom: Int) {
  spec nearest = Numeral { units, places: places + 2 }

  require shows_rounded(text, nearest), nearest.is_nearest_to(top, bottom), top != 0, top != bottom

  claim shows(text, top, bottom, places)
}

// It doesn't matter how the chance is put as a fraction.
pub proof fn shows_equal(text: [u8], chance: Fraction, top: Int, bottom: Int, places: Int) {
  require chance.equals(top, bottom), shows(text, chance.top.value(), chance.bottom.value(), places)
  claim shows(text, top, bottom, places)

  // `shows` compares the chance with three numbers. The first is 0%.
  nothing = Numeral { units: 0, places: places + 2 }
  same_nearest(nothing, chance, top, bottom)

  // The second is 100%.
  same_nearest(Numeral { ..nothing, units: nothing.scale() }, chance, top, bottom)

  // The third is the number that's shown.
  if chance_in(text) is some(shown) { same_nearest(shown, chance, top, bottom) }
}

proof fn same_nearest(shown: Numeral, chance: Fraction, top: Int, bottom: Int) {
  require chance.equals(top, bottom)
  claim shown.is_nearest_to(top, bottom)
    == shown.is_nearest_to(chance.top.value(), chance.bottom.value())
}
