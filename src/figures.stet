// Adds up the differences in one direction, and works out how high they may be in all.
import ./findings { Finding, figure }
import ./money { Chf }

pub type Direction = too_high | too_low

// The size of an amount in centimes, or 0 if it's in the other direction.
fn Direction.size_of(self, amount: Chf) -> i128 {
  match self {
    :too_high => max(i128(amount.units), 0)
    :too_low => max(-i128(amount.units), 0)
  }
}

// There's no upper limit while a holding is open.
pub type Figures {
  pub readonly found: Chf,
  pub readonly projected: Chf,
  pub readonly upper_limit: Chf?,
}

// At 95% confidence, this many intervals may be wrong even if no difference was found.
const basic_factor = 3

// The factor for a scaled difference, in percent. The largest difference has rank 0.
table percent_for(rank: Int) -> Int {
  0    => 175
  1    => 155
  2    => 146
  3    => 140
  4    => 136
  5    => 133
  else => 130
}

fn weighted_total(take sizes: List<i128>) -> i128 {
  sizes.sort_by(size => -size)
  var total: i128 = 0
  for rank, size in sizes { total += (size * percent_for(rank) + 99) / 100 }
  total
}

// `interval` is the largest among the positive and negative strata with an unsampled holding, in
// centimes, or 0 if there are none.
pub fn Figures.new(covered: [Finding], direction: Direction, interval: Int) -> Figures {
  var found: i128 = 0, unscaled: i128 = 0, scaled = List<i128>()
  for finding in covered {
    found += direction.size_of(finding.difference)
    size = direction.size_of(finding.projected)
    if finding.is_scaled { scaled.push(size) } else { unscaled += size }
  }

  projected = unscaled + scaled.sum()
  upper_limit: Chf? = if covered.any(finding => finding.status is :open) {
    none
  } else {
    figure(i128(interval) * basic_factor + unscaled + weighted_total(scaled))
  }

  Figures { found: figure(found), projected: figure(projected), upper_limit }
}
