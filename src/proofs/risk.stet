part of risk

proof fn nearest_is_exact(shown: Numeral, top: Int, bottom: Int) {
  require bottom > 0, shown.scale() % bottom == 0, shown.is_nearest_to(top, bottom)
  claim shown.units * bottom == top * shown.scale()
}
