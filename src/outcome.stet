// What the replies show for one category, or for the whole.
import ./figures { Figures }
import ./findings { Finding, Status }
import ./replies { Replies }
import ./sample { Walk }
import ./totals { Tally }

pub type Outcome {
  pub readonly agreed: Tally,
  pub readonly different: Tally,
  pub readonly open: Tally,
  pub readonly extra_count: Int,
  pub readonly too_high: Figures,
  pub readonly too_low: Figures,
}

fn tally(covered: [Finding], status: Status) -> Tally {
  var total = Tally {}
  for finding in covered {
    if finding.status == status { total.add(Tally { count: 1, value: finding.holding.value }) }
  }

  total
}

// A zero stratum's interval counts holdings and not centimes, so it's left out.
fn largest_interval(walks: [Walk]) -> Int {
  var largest = 0
  for walk in walks {
    if walk.stratum is not :zero and findings.sampling_interval(walk) is some(interval) {
      largest = max(largest, interval)
    }
  }

  largest
}

pub fn Outcome.new(walks: [Walk], answers: Replies) -> Outcome {
  covered = findings.of_walks(walks, answers)
  interval = largest_interval(walks)
  Outcome {
    agreed: tally(covered, :agreed),
    different: tally(covered, :different),
    open: tally(covered, :open),
    extra_count: covered.count(finding => finding.status is :extra),
    too_high: Figures.new(covered, :too_high, interval),
    too_low: Figures.new(covered, :too_low, interval),
  }
}
