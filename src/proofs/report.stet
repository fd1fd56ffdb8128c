part of report

proof fn states_equal(
  text: [u8],
  risk: Fraction,
  misjudged: Int,
  all: Int,
  limit: RiskLimit,
  places: Int,
) {
  require risk.equals(misjudged, all)
  require states_risk(text, risk.top.value(), risk.bottom.value(), limit, places)
  claim states_risk(text, misjudged, all, limit, places)

  prove every shown: Text {
    if percent.shows(shown, risk.top.value(), risk.bottom.value(), places) {
      percent.shows(shown, misjudged, all, places)
    }
  } by {
    percent.shows_equal(shown, risk, misjudged, all, places)
  }
}

proof fn judgments_stay(text: [u8], terms: Terms, plans: [Plan]) {
  require judges_each(text, terms, plans)
  claim every longer: Text {
    if longer.bytes.starts_with(text) { judges_each(longer, terms, plans) }
  }
}
