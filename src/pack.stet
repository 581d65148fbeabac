// Everything that one draw produces, and the files that it's saved as.
import ./control_lists
import ./letter { Audit }
import ./mailing { Client, Mailing, Statement, count_for }
import ./money
import ./record { Sources }
import ./references
import ./sample { Holding, Line, Walk, lines_of }
import ./totals { Totals }
import ./worksheets

pub type Pack {
  sources: Sources,
  pub readonly walks: List<Walk>,
  pub readonly totals: Totals,
  pub readonly mailing: Mailing,
}

// Whether a statement has each of its client's holdings once, unchanged, and nothing else.
spec fn is_complete(statement: Statement, holdings: [Holding]) -> Bool {
  is_permutation(
    statement.lines.map(line => line.holding),
    holdings.filter(holding => holding.client_id == statement.client_id),
  )
}

pub fn Pack.new(holdings: [Holding], clients: Map<Text, Client>, sources: Sources) -> Pack {
  // The sample is drawn with the seed and the plan that the record will show.
  claim identical(result.sources, sources)
  claim sample.is_draw_of(result.walks, holdings, sources.plans, sources.seed)
  claim every holding in holdings {
    if sample.is_large(holding, sources.plans) {
      any walk in result.walks { sample.selects(walk, holding) }
    }
  }

  // What's counted as sampled is what the draw selected.
  claim result.totals.sampled.count
    == result.walks.sum(walk => walk.lines.count(line => line.hits > 0))
  claim result.totals.sampled.value.units
    == result.walks.sum(walk => totals.sampled_centimes(walk.lines))

  // The sampled and unsampled parts add up to the holdings that were given.
  claim result.totals.sampled.count + result.totals.unsampled.count == holdings.size
  claim result.totals.sampled.value.units + result.totals.unsampled.value.units
    == holdings.sum(holding => holding.value.units)

  // Just the selected clients are asked, with their own instructions and about all that they hold.
  claim mailing.is_mailing_for(result.mailing, lines_of(result.walks), clients)
  claim every statement in result.mailing.letters { is_complete(statement, holdings) }
  claim every statement in result.mailing.follow_ups { is_complete(statement, holdings) }

  // Nobody is written to against their instructions.
  claim every client_id, client in clients {
    if client.mail is :no_mail { count_for(client_id, result.mailing.letters) == 0 }
  }

  // Whoever has a large holding is either written to or followed up, and only once.
  claim every holding in holdings {
    if sample.is_large(holding, sources.plans) {
      count_for(holding.client_id, result.mailing.letters)
          + count_for(holding.client_id, result.mailing.follow_ups)
        == 1
    }
  }

  walks = sample.draw(holdings, sources.plans, sources.seed)
  overall = totals.of_walks(walks)
  post = Mailing.new(walks.flat_map(walk => walk.lines), clients)
  prove every statement in post.letters { is_complete(statement, holdings) } by {
    own_lines_are_complete(statement, lines_of(walks), holdings)
  }

  prove every statement in post.follow_ups { is_complete(statement, holdings) } by {
    own_lines_are_complete(statement, lines_of(walks), holdings)
  }

  Pack { sources, walks, totals: overall, mailing: post }
}

proof fn own_lines_are_complete(statement: Statement, lines: [Line], holdings: [Holding]) {
  require is_permutation(lines.map(line => line.holding), holdings)
  require statement.lines == lines.filter(line => line.holding.client_id == statement.client_id)
  claim is_complete(statement, holdings)

  walked = lines.map(line => line.holding)
  prove statement.lines.map(line => line.holding)
    == walked.filter(holding => holding.client_id == statement.client_id)
}

// Passes on each file's name and contents, one at a time.
pub fn Pack.each_file<E>(self, audit: Audit, save: fn(Str, Str) fails E) fails E {
  // Each of the mailing's letters is laid out once, under the reference for its position.
  claim before letter.page(statement, reference, _) {
    done = letter.page.calls.size
    done < @mailing.letters.size
      and identical(statement, @mailing.letters[done])
      and reference == references.letter_reference(done)
  }

  claim if succeeds { letter.page.calls.size == @mailing.letters.size }

  for position, statement in @mailing.letters {
    invariant letter.page.calls.size == position

    reference = references.letter_reference(position)
    save("letters/{reference}.html", letter.page(statement, reference, audit).text())
  }

  save("checklist.csv", control_lists.checklist(@mailing))
  save("follow-up.csv", control_lists.follow_up_list(@mailing))
  save("selection.csv", control_lists.selection(@mailing))
  save("worksheet.csv", worksheets.worksheet(@walks))
  save("reconciliation.csv", worksheets.reconciliation(@walks, @totals))
  save("record.txt", @record_text(audit))
}

pub fn Pack.record_text(self, audit: Audit) -> Text {
  record.text(audit, @sources, @walks, @totals, @mailing)
}

pub fn Pack.sampled_line(self) -> Text {
  sampled = money.for_people(@totals.sampled.value)
  whole = money.for_people(@totals.whole.value)
  "Sampled {@totals.sampled.count} of {@totals.whole.count} holdings, CHF {sampled} of {whole}."
}

// What's printed after a run. It names no client.
pub fn Pack.summary(self) -> Text {
  """
    {@sampled_line()}
    Letters: {@mailing.letters.size}. No-mail clients to follow up: {@mailing.follow_ups.size}.
    """
}
