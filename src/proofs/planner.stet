part of planner

spec fn as_searched(terms: Terms) -> Terms {
  if is_mostly_defective(terms) { terms.mirrored() } else { terms }
}

// Whatever a plan can do for some terms, its mirror image can do for theirs.
proof fn images_match(asked: Terms) {
  claim every plan: Plan {
    if asked.allow(plan) {
      asked.mirrored().allow(mirror.of_plan(plan))
        and work(asked.mirrored(), mirror.of_plan(plan)) <= work(asked, plan)
    }
  } by {
    if asked.allow(plan) {
      image_is_allowed(asked, plan)
      work.image_is_no_more_work(asked, plan)
    }
  }
}
