// The table of how each plan treats lots from flawless to worse than bad.
part of report

// `name` gives the title of a plan's columns.
fn curve(terms: Terms, plans: [Plan], extra_rows: [Size], name: fn(Plan) -> Text) -> Text {
  var titles: List<Text> = ["Defective", ""], subtitles: List<Text> = ["in the lot", ""]
  var alignments: List<unicode.Align> = [:right, :left]
  for plan in plans {
    titles.extend([name(plan), "Average"])
    subtitles.extend(["accepts", "workload"])
    alignments.extend([:right, :right])
  }

  var rows: List<List<Text>> = [titles, subtitles]
  for defective in defect_counts(terms, extra_rows) {
    lot = Lot { size: terms.lot_size, defective }
    label = if defective == terms.good {
      "good"
    } else if defective == terms.bad {
      "bad"
    } else {
      ""
    }

    var row: List<Text> = [defective.with_commas(), label]
    for plan in plans {
      row.extend([figures.write_acceptance(plan, lot, chance_places(terms)), workload(plan, lot)])
    }

    rows.push(row)
  }

  unicode.format_table(rows, alignments).trim_end()
}

// Zero, and steps of a quarter of the gap between good and bad (or of one part, if that's more),
// with two beyond each end.
fn defect_counts(terms: Terms, extra_rows: [Size]) -> List<Size> {
  gap = max(terms.bad - terms.good, 4)
  var counts: List<Size> = [0, terms.bad]
  for quarters in -2..=6 {
    count = terms.good + gap * quarters / 4
    if 0 <= count <= terms.lot_size { counts.push(count) }
  }

  counts.extend(extra_rows)
  counts.sort()
  counts.dedup()
  counts
}
