import ./model

test "a plan's mirror image rejects the mirrored lot as often as the plan accepts the lot" {
  lot = Lot { size: 6, defective: each(0..=6) }
  for plan in model.all_plans(6) {
    tally = model.inspect_every_row(plan, lot.size, lot.defective)
    image = model.inspect_every_row(of_plan(plan), lot.size, of_lot(lot).defective)
    expect image.rows - image.accepted == tally.accepted and image.tested <= tally.tested
  }
}
