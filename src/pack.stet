// Everything that one draw produces, and the files that it's saved as.
import ./control_lists
import ./letter { Audit }
import ./mailing { Client, Mailing, count_for }
import ./money
import ./record { Sources }
import ./sample { Holding, Walk }
import ./totals { Totals }
import ./worksheets

pub type Pack {
  sources: Sources,
  walks: List<Walk>,
  pub readonly totals: Totals,
  pub readonly mailing: Mailing,
}

pub fn Pack.new(holdings: [Holding], clients: Map<Text, Client>, sources: Sources) -> Pack {
  // The sampled and unsampled parts add up to the holdings that were given.
  claim result.totals.sampled.count + result.totals.unsampled.count == holdings.size
  claim result.totals.sampled.value.units + result.totals.unsampled.value.units
    == holdings.sum(holding => holding.value.units)

  // Whoever has a large holding is either written to or followed up, and only once.
  claim every holding in holdings {
    if sample.is_large(holding, sources.plans) {
      count_for(holding.client_id, result.mailing.letters)
          + count_for(holding.client_id, result.mailing.follow_ups)
        == 1
    }
  }

  walks = sample.draw(holdings, sources.plans, sources.seed)
  overall = totals.of_walks(walks)
  post = Mailing.new(walks.flat_map(walk => walk.lines), clients)
  Pack { sources, walks, totals: overall, mailing: post }
}

// Passes on each file's name and contents, one at a time.
pub fn Pack.each_file<E>(self, audit: Audit, save: fn(Str, Str) fails E) fails E {
  for position, statement in @mailing.letters {
    reference = control_lists.letter_reference(position)
    save("letters/{reference}.html", letter.page(statement, reference, audit).text())
  }

  save("checklist.csv", control_lists.checklist(@mailing))
  save("follow-up.csv", control_lists.follow_up_list(@mailing))
  save("selection.csv", control_lists.selection(@mailing))
  save("worksheet.csv", worksheets.worksheet(@walks))
  save("reconciliation.csv", worksheets.reconciliation(@walks, @totals))
  save("record.txt", record.text(audit, @sources, @walks, @totals, @mailing))
}

// What's printed after a run. It names no client.
pub fn Pack.summary(self) -> Text {
  sampled = money.for_people(@totals.sampled.value)
  whole = money.for_people(@totals.whole.value)
  """
    Sampled {@totals.sampled.count} of {@totals.whole.count} holdings, CHF {sampled} of {whole}.
    Letters: {@mailing.letters.size}. No-mail clients to follow up: {@mailing.follow_ups.size}.
    """
}
