part of float_risks

pub spec fn Outlook.is_too_lenient(self, ending: Ending) -> Bool {
  @opening.with_ending(ending).accepts_too_often(@lot, @exact_limit)
}

pub spec fn Outlook.is_too_strict(self, ending: Ending) -> Bool {
  @opening.with_ending(ending).rejects_too_often(@lot, @exact_limit)
}

// Whatever it's sure of is true. This is only tested, so the claims that need it start with an
// `if`.
pub spec fn Outlook.is_safe(self) -> Bool {
  every ending: Ending {
    if ending.total <= @lot.size {
      (if @surely_too_lenient(ending) returns true { @is_too_lenient(ending) })
        and (if @surely_too_lenient_at_once() returns true { @is_too_lenient(ending) })
        and (if @opening.size <= ending.total and @surely_too_strict(ending) returns true {
          @is_too_strict(ending)
        })
    }
  }
}

pub spec fn is_safe_for(lot: Lot, limit: RiskLimit) -> Bool {
  every opening: Opening {
    if Outlook(lot, opening, limit) returns outlook { outlook.is_safe() }
  }
}

// What's true of one ending is true of all those beyond it.
pub proof fn endings_spread(outlook: Outlook) {
  claim every strict: Ending, lenient: Ending {
    if (strict.total >= lenient.total and strict.accept <= lenient.accept)
        or lenient.accept >= max(lenient.total, outlook.opening.size) {
      (if outlook.is_too_lenient(strict) { outlook.is_too_lenient(lenient) })
        and (if outlook.is_too_strict(lenient) { outlook.is_too_strict(strict) })
    }
  } by {
    rule.risks_spread(
      outlook.opening.with_ending(strict),
      outlook.opening.with_ending(lenient),
      outlook.lot,
      outlook.exact_limit,
    )
  }
}
