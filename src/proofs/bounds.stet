part of bounds

// Whatever is between the bounds rounds as they do.
pub proof fn rounds_alike(near: Bounds, one: Int, shown: Numeral, top: Int, bottom: Int) {
  require one > 0, shown.places >= 0, near.round_to(shown, one)
  require top >= 0, bottom > 0, near.hold(top * one, bottom)
  claim shown.is_nearest_to(top, bottom)
}

pub proof fn hold_scaled(near: Bounds, top: Int, bottom: Int, factor: Int) {
  require near.hold(top, bottom), factor >= 0
  claim near.hold(top * factor, bottom * factor)
}

// Where `one` stands for 1, the product of the bounds holds the product of the quotients.
pub proof fn product_holds(
  both: Bounds,
  one: Int,
  a: Bounds,
  top: Int,
  bottom: Int,
  b: Bounds,
  part: Int,
  whole: Int,
) {
  require one > 0, bottom > 0, whole > 0, both.is_product(a, b, one)
  require a.low.value() >= 0,
    a.hold(top * one, bottom),
    b.low.value() >= 0,
    b.hold(part * one, whole)
  claim both.hold(top * part * one, bottom * whole)

  prove (a.low.value() * bottom) * (b.low.value() * whole) <= (top * one) * (part * one)
  prove (top * one) * (part * one) <= (a.high.value() * bottom) * (b.high.value() * whole)
  prove both.low.value() * one * (bottom * whole)
    <= a.low.value() * b.low.value() * (bottom * whole)

  // The upper bound was rounded the other way.
  prove a.high.value() * b.high.value() * (bottom * whole)
    <= both.high.value() * one * (bottom * whole)
}
