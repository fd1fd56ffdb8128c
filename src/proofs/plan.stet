part of plan

pub proof fn more_defects_never_help(plan: Plan, first: Int, second: Int, more: Size, later: Size) {
  claim if plan.accepts(first + more, second + later) { plan.accepts(first, second) }
  claim if plan.first.verdict(first) is :reject { not plan.accepts(first + more, second) }
}

// The same for the verdicts themselves, where sampling again is between the other two.
pub proof fn verdicts_never_improve(plan: Plan, few: Size, many: Size, second: Size?, more: Size?) {
  require few <= many, (second is none) == (more is none), (second else 0) <= (more else 0)
  claim if plan.verdict(few, second) returns better {
    if plan.verdict(many, more) returns worse {
      worse == better or better is :accept or worse is :reject
    }
  }
}

pub proof fn extreme_findings_are_judged_rightly(plan: Plan) {
  // Flawless samples are accepted, and samples with no sound part are rejected.
  claim plan.accepts(0, 0)
  claim not plan.accepts(plan.first.size, plan.second_size())
}
