part of report

proof fn judgments_stay(text: [u8], terms: Terms, plans: [Plan]) {
  require judges_each(text, terms, plans)
  claim every longer: Text {
    if longer.bytes.starts_with(text) { judges_each(longer, terms, plans) }
  }
}
