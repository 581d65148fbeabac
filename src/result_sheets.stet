// The sheets that show what the replies said, and what that implies.
import ./control_lists
import ./figures { Figures }
import ./findings { Finding }
import ./mailing { Mailing }
import ./money { Chf }
import ./outcome { Outcome }
import ./references
import ./sheet

// Has the rows of selection.csv, and then the extras. Every finding has to be a selected client's,
// and they have to be in the order of the draw.
pub fn results(post: Mailing, found: [Finding]) -> Text {
  claim before sheet.Writer.add_row(_, row) {
    row.size >= 2 and references.is_own_reference(row[0], row[1], post)
  }

  var out = sheet.Writer.new(words: control_lists.selection_words, figures: [
    "value_chf", "confirmed_chf", "status", "difference_chf", "projected_chf",
  ])
  reference_of = references.by_client(post)
  by_client = found.group_by(finding => finding.holding.client_id)
  for client_id, reference in reference_of {
    for finding in by_client[client_id] {
      if finding.status is not :extra { out.add_row(result_row(reference, finding)) }
    }
  }

  extras = found
    .filter(finding => finding.status is :extra)
    .sorted_by(finding => (finding.holding.client_id[..], finding.holding.id[..]))
  for extra in extras {
    out.add_row(result_row(reference_of[extra.holding.client_id], extra))
  }

  out.finish()
}

fn result_row(reference: Str, finding: Finding) -> List<Text> {
  is_open = finding.status is :open
  control_lists.selection_row(reference, finding.holding) + [
    amount_cell(finding.confirmed),
    finding.status.name,
    if is_open { "" } else { finding.difference.text() },
    if is_open { "" } else { finding.projected.text() },
  ]
}

fn amount_cell(amount: Chf?) -> Text { amount.map(known => known.text()) else "" }

// Has a row for each category, and a last one for the whole.
pub fn evaluation(by_category: Map<Text, Outcome>, whole: Outcome) -> Text {
  var out = sheet.Writer.new(words: ["category", "scope"], figures: [
    "agreed", "different", "open", "agreed_chf", "different_chf", "open_chf",
    "too_high_found_chf", "too_high_projected_chf", "too_high_upper_limit_chf",
    "too_low_found_chf", "too_low_projected_chf", "too_low_upper_limit_chf",
  ])
  for category, sums in by_category { out.add_row(outcome_row(category, "category", sums)) }
  out.add_row(outcome_row("", "total", whole))
  out.finish()
}

fn outcome_row(category: Str, scope: Str, sums: Outcome) -> List<Text> {
  cells: List<Text> = [
    category,
    scope,
    "{sums.agreed.count}",
    "{sums.different.count}",
    "{sums.open.count}",
    sums.agreed.value.text(),
    sums.different.value.text(),
    sums.open.value.text(),
  ]
  cells + figure_cells(sums.too_high) + figure_cells(sums.too_low)
}

fn figure_cells(sums: Figures) -> List<Text> {
  [sums.found.text(), sums.projected.text(), amount_cell(sums.upper_limit)]
}
