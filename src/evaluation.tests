import random
import ./fixtures { cash_plan, clients_of, holding, june_audit, sources_of }
import ./money { Chf }
import ./sample

// Ways in which a book can be wrong, each with the record's words for it if it defeats the limit.
table Flaw          | warning: Str? {
  all_a_little_high | none
  scattered_fiction | none
  run_of_fiction    | none
  scattered_halves  | none
  missing           | "holdings that are missing from the list"
  far_too_small     | "a holding booked far below its true size"
  booked_as_zero    | "unsampled zero values"
  fiction_in_step   | "errors that recur in step with the interval"
}

// A holding that's missing from the list has no booked value.
data Entry { booked: Chf? = 50_000, truth: Chf = 50_000 }

fn book_with(flaw: Flaw) -> List<Entry> {
  var rng = random.new(1)
  List.filled_by(200, at => match flaw {
    :all_a_little_high => Entry { truth: 45_000 }
    :scattered_fiction if rng.chance(0.2) => Entry { truth: 0 }
    :run_of_fiction if at < 40 => Entry { truth: 0 }
    :scattered_halves if rng.chance(0.2) => Entry { truth: 100_000 }
    :missing if at < 40 => Entry { booked: none }
    :far_too_small if at == 0 => Entry { booked: 1, truth: 5_000_000 }
    :booked_as_zero if at < 40 => Entry { booked: 0 }
    :fiction_in_step if at % 2 == 1 => Entry { truth: 0 }
    else => Entry {}
  })
}

// Samples every fourth holding and answers truthfully. Returns the record, and whether either limit
// is below the true error.
fn audit_of(book: [Entry], seed: Str) -> (Text, Bool) {
  var holdings = List<sample.Holding>(), answers = Replies {}, too_high: Chf = 0, too_low: Chf = 0
  for at, entry in book {
    if entry.booked is some(value) { holdings.push(holding("ann", at.zero_pad(3), value)) }
    error = (entry.booked else 0) - entry.truth
    if error > 0 { too_high += error } else { too_low -= error }
  }

  drawn = Pack.new(holdings, clients_of([]), sources_of(seed, cash_plan(200_000)))
  for line in drawn.walks.flat_map(walk => walk.lines).filter(one => one.is_selected()) {
    at = line.holding.id.to_int() else panic("a holding's id is its position")
    answers.add("ann", line.holding.id, book[at].truth)
  }

  evaluated = Evaluation.new(drawn, answers, "", remind: false)
  (some(high), some(low)) = (
    evaluated.whole.too_high.upper_limit,
    evaluated.whole.too_low.upper_limit,
  ) else panic("every sampled holding has an answer")
  (evaluated.record_text(june_audit()), high < too_high or low < too_low)
}

test "the limit covers the true error for 95 of 100 seeds, or else the record warns of it" {
  flaw = each(Flaw.all)
  book = book_with(flaw)
  misled = List.filled_by(100, seed => audit_of(book, "{seed}")).filter(audit => audit.1)
  if flaw.warning is some(warning) {
    expect misled.size > 5
    for (text, _) in misled { expect text.contains(warning) }
  } else {
    expect misled.size <= 5
  }
}
