part of main

proof fn outcome_is_check(text: [u8], code: u8, asked: Terms, plans: [Plan], best: Plan?) {
  require report.judges_each(text, asked, plans), ranking.is_best_of(best, asked, plans)
  require if best is some(plan) {
    code == 0 and report.recommends(text, plan)
  } else {
    code == 1 and report.passes_none(text)
  }

  claim is_check_of(text, code, asked, plans)
}
