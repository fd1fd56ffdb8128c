part of float_risks

// What's true of one ending is true of all those beyond it.
pub proof fn endings_spread(outlook: Outlook) {
  claim every strict: Ending, lenient: Ending {
    if (strict.total >= lenient.total and strict.accept <= lenient.accept)
        or lenient.accept >= max(lenient.total, outlook.opening.size) {
      (if outlook.is_too_lenient(strict) { outlook.is_too_lenient(lenient) })
        and (if outlook.is_too_strict(lenient) { outlook.is_too_strict(strict) })
    }
  } by {
    rule.risks_spread(
      outlook.opening.with_ending(strict),
      outlook.opening.with_ending(lenient),
      outlook.lot,
      outlook.exact_limit,
    )
  }
}
