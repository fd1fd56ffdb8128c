import ./risk { RiskLimit }

test "a first stage says so if it can't accept, or can't reject" {
  expect rule(Stage { size: 9, accept: -1, reject: 1 }, 9, "defective")
    == "Don't accept yet. Reject with 1 or more defective."
  expect rule(Stage { size: 2, accept: 0, reject: 3 }, 2, "defective")
    == "Accept with 0 defective. Don't reject yet."
}

test "the table always has the good and the bad lot, and stays within the lot" {
  lot_size = each(1..=12)
  bad = each(1..=lot_size)
  good = each(0..bad)
  limit = RiskLimit.parse("5%") else panic("not a limit")
  terms = Terms { lot_size, good, bad, supplier_limit: limit, buyer_limit: limit, max_sample: 1 }
  counts = defect_counts(terms, [])
  expect counts.has(good) and counts.has(bad) and counts.all(count => count <= lot_size)
}
