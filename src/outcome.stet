// What the replies show for one category, or for the whole.
import ./figures { Figures }
import ./findings {
  Finding, Ideal, Status, answer_to, count_of, due, has_unsampled, ideal, value_of,
}
import ./replies { Replies }
import ./sample { Walk }
import ./totals { Tally }

pub type Outcome {
  pub readonly agreed: Tally,
  pub readonly different: Tally,
  pub readonly open: Tally,
  pub readonly extra_count: Int,
  pub readonly too_high: Figures,
  pub readonly too_low: Figures,
}

spec fn is_tally_of(total: Tally, covered: [Ideal], status: Status) -> Bool {
  total.count == count_of(covered, status) and total.value.units == value_of(covered, status)
}

// The interval in the upper limit's first part.
spec fn first_interval(walks: [Walk]) -> Int {
  claim result >= 0

  last = walks.last() else return 0
  earlier = first_interval(walks[..walks.size - 1])
  if last.stratum is :positive | :negative and has_unsampled(last) and last.stride is some(points) {
    max(earlier, points.interval)
  } else {
    earlier
  }
}

// Whether an outcome is what the steps in evaluation_method.txt give for these walks.
pub spec fn is_outcome_of(sums: Outcome, walks: [Walk], answers: Replies) -> Bool {
  covered = due(walks, answers)
  is_tally_of(sums.agreed, covered, :agreed)
    and is_tally_of(sums.different, covered, :different)
    and is_tally_of(sums.open, covered, :open)
    and sums.extra_count == count_of(covered, :extra)
    and figures.adds_up(sums.too_high, covered, :too_high, first_interval(walks))
    and figures.adds_up(sums.too_low, covered, :too_low, first_interval(walks))
}

fn tally(covered: [Finding], status: Status) -> Tally {
  claim is_tally_of(result, covered.map(ideal), status)

  var total = Tally {}
  for finding in covered {
    if finding.status == status { total.add(Tally { count: 1, value: finding.holding.value }) }
  }

  total
}

// A zero stratum's interval counts holdings and not centimes, so it's left out.
fn largest_interval(walks: [Walk]) -> Int {
  claim result == first_interval(walks)

  var largest = 0
  for walk in walks {
    if walk.stratum is not :zero and findings.sampling_interval(walk) is some(interval) {
      largest = max(largest, interval)
    }
  }

  largest
}

pub fn Outcome.new(walks: [Walk], answers: Replies) -> Outcome {
  claim if succeeds { is_outcome_of(result, walks, answers) }

  // No sampled holding is left out or counted twice.
  claim if succeeds {
    result.agreed.count + result.different.count + result.open.count
      == walks.sum(walk => walk.lines.count(line => line.hits > 0))
  }

  claim if succeeds {
    result.agreed.value.units + result.different.value.units + result.open.value.units
      == walks.sum(walk => totals.sampled_centimes(walk.lines))
  }

  // Silence is never taken for agreement, and no limit covers it.
  claim if succeeds {
    result.agreed.count == walks.sum(
      walk => walk.lines.count(
        line => line.hits > 0 and answer_to(line, answers) == line.holding.value
      )
    )
  }

  claim if succeeds and any walk in walks {
    any line in walk.lines { line.hits > 0 and answer_to(line, answers) is none }
  } {
    result.too_high.upper_limit is none and result.too_low.upper_limit is none
  }

  proof findings.covers_the_sample(walks, answers)
  covered = findings.of_walks(walks, answers)
  interval = largest_interval(walks)
  Outcome {
    agreed: tally(covered, :agreed),
    different: tally(covered, :different),
    open: tally(covered, :open),
    extra_count: covered.count(finding => finding.status is :extra),
    too_high: Figures.new(covered, :too_high, interval),
    too_low: Figures.new(covered, :too_low, interval),
  }
}
