// Everything that the replies to one draw produce, and the files that it's saved as.
import ./figures { Figures }
import ./findings { Finding }
import ./letter { Audit }
import ./money
import ./outcome { Outcome }
import ./pack { Pack }
import ./reminders { Reminders }
import ./replies { Replies }
import ./result_sheets

const method: Str = embed "evaluation_method.txt"

pub type Evaluation {
  drawn: read Pack,
  replies_hash: Text,
  found: List<Finding>,
  by_category: Map<Text, Outcome>,
  whole: Outcome,
  reminders: Reminders?,  // This is none unless they were asked for.
}

// Every answer has to be a selected client's.
pub fn Evaluation.new(
  drawn: Pack,
  answers: Replies,
  replies_hash: Str,
  remind: Bool,
) -> Evaluation {
  from drawn
  claim if succeeds {
    result.found.map(findings.ideal) == findings.due(drawn.walks, answers)
  }

  claim if succeeds { outcome.is_outcome_of(result.whole, drawn.walks, answers) }

  // Of the clients who were sent a letter, just those who owe an answer are reminded.
  claim if succeeds { (result.reminders is not none) == remind }
  claim if succeeds and result.reminders is some(due) {
    identical(due.post, drawn.mailing) and every position, statement in drawn.mailing.letters {
      due.positions.has(position)
        == findings.owes_an_answer(statement.client_id, drawn.walks, answers)
    }
  }

  var by_category = Map<Text, Outcome>()
  for walks in drawn.walks.chunks_by(walk => walk.category[..]) {
    by_category[walks[0].category] = Outcome.new(walks, answers)
  }

  whole = Outcome.new(drawn.walks, answers)
  found = findings.of_walks(drawn.walks, answers)
  prove every statement in drawn.mailing.letters {
    findings.owes_an_answer(statement.client_id, drawn.walks, answers) == any finding in found {
      finding.status is :open and finding.holding.client_id == statement.client_id
    }
  } by {
    findings.open_means_owed(statement.client_id, found, drawn.walks, answers)
  }

  reminders = if remind { some(Reminders.new(drawn.mailing, found)) } else { none }
  Evaluation { drawn, replies_hash, found, by_category, whole, reminders }
}

// Passes on each file's name and contents, one at a time.
pub fn Evaluation.each_file<E>(self, audit: Audit, save: fn(Str, Str) fails E) fails E {
  claim before Reminders.each_file(due, _, _) {
    @reminders is some(own) and identical(own, due) and Reminders.each_file never called
  }

  claim if succeeds and @reminders is not none { Reminders.each_file returned _ }

  save("results.csv", result_sheets.results(@drawn.mailing, @found))
  save("evaluation.csv", result_sheets.evaluation(@by_category, @whole))
  save("record.txt", @record_text(audit))
  if @reminders is some(due) { due.each_file(audit, save) }
}

fn Evaluation.record_text(self, audit: Audit) -> Text {
  """
    {@drawn.record_text(audit)}
    Evaluation of the replies

    SHA-256 of the replies: {@replies_hash}

    {@results_text()}

    {method}
    """
}

// What's printed after a run. It names no client.
pub fn Evaluation.summary(self) -> Text {
  due = @reminders else return @results_text()
  "{@results_text()}\n{due.summary()}"
}

// The record has these lines too, so they don't depend on the reminders.
fn Evaluation.results_text(self) -> Text {
  (agreed, different, open) = (@whole.agreed.count, @whole.different.count, @whole.open.count)
  """
    {@drawn.sampled_line()}
    Agreed: {agreed}. Different: {different}. Open: {open}. Extra: {@whole.extra_count}.
    Books too high: {in_words(@whole.too_high)}.
    Books too low: {in_words(@whole.too_low)}.
    """
}

fn in_words(sums: Figures) -> Text {
  (found, projected) = (money.for_people(sums.found), money.for_people(sums.projected))
  limit = sums.upper_limit.map(money.for_people) else "not yet known"
  "found CHF {found}, projected {projected}, upper limit {limit}"
}
