// Adds up the differences in one direction, and works out how high they may be in all.
import ./findings { Finding, Ideal, figure, ideal }
import ./money { Chf }

pub type Direction = too_high | too_low

// The size of an amount in centimes, or 0 if it's in the other direction.
fn Direction.size_of(self, amount: Chf) -> Int {
  match self {
    :too_high => max(amount.units, 0)
    :too_low => max(-amount.units, 0)
  }
}

// There's no upper limit while a holding is open.
pub type Figures {
  pub readonly found: Chf,
  pub readonly projected: Chf,
  pub readonly upper_limit: Chf?,
}
  claim 0 <= @found <= @projected
  claim if @upper_limit is some(limit) { @projected <= limit }

// The spec functions here restate steps 3, 5 and 6 of evaluation_method.txt, apart from the code.
spec fn part_of(centimes: Int, direction: Direction) -> Int {
  max(if direction is :too_high { centimes } else { -centimes }, 0)
}

spec fn with_factors(sizes: [Int]) -> Int {
  last = sizes.last() else return 0
  percent = [175, 155, 146, 140, 136, 133].get(sizes.size - 1) else 130
  with_factors(sizes[..sizes.size - 1]) + (last * percent).ceil_div(100)
}

spec fn scaled_sizes(covered: [Ideal], direction: Direction) -> [Int] {
  covered.filter(one => one.is_scaled).map(one => part_of(one.projected, direction))
}

spec fn is_ranking_of(order: [Int], sizes: [Int]) -> Bool {
  is_permutation(order, sizes) and every at in 1..order.size { order[at - 1] >= order[at] }
}

spec fn unscaled_total(covered: [Ideal], direction: Direction) -> Int {
  covered.sum(one => if one.is_scaled { 0 } else { part_of(one.projected, direction) })
}

pub spec fn adds_up(sums: Figures, covered: [Ideal], direction: Direction, interval: Int) -> Bool {
  sums.found.units == covered.sum(one => part_of(one.difference, direction))
    and sums.projected.units == covered.sum(one => part_of(one.projected, direction))
    and (sums.upper_limit is none) == covered.any(one => one.status is :open)
    and if sums.upper_limit is some(limit) {
      any order: [Int] {
        is_ranking_of(order, scaled_sizes(covered, direction))
          and limit.units == 3 * interval + unscaled_total(covered, direction) + with_factors(order)
      }
    }
}

// At 95% confidence, this many intervals may be wrong even if no difference was found.
const basic_factor = 3

// The factor for a scaled difference, in percent. The largest difference has rank 0.
table percent_for(rank: Int) -> Int {
  0    => 175
  1    => 155
  2    => 146
  3    => 140
  4    => 136
  5    => 133
  else => 130
}

// The sizes come largest first, and each product is rounded up.
fn weighted_total(sizes: [Int]) -> i128 {
  proved require every size in sizes { size >= 0 }
  claim result == with_factors(sizes)
  claim result >= sizes.sum()

  var total: i128 = 0
  for rank, size in sizes { total += (i128(size) * percent_for(rank) + 99) / 100 }

  total
}

// `interval` is the largest among the positive and negative strata with an unsampled holding, in
// centimes, or 0 if there are none.
pub fn Figures.new(covered: [Finding], direction: Direction, interval: Int) -> Figures {
  require interval >= 0
  claim if succeeds { adds_up(result, covered.map(ideal), direction, interval) }

  var found: i128 = 0, projected: i128 = 0, unscaled: i128 = 0, scaled = List<Int>()
  for at, finding in covered {
    invariant found == covered[..at].map(ideal).sum(one => part_of(one.difference, direction))
    invariant projected == covered[..at].map(ideal).sum(one => part_of(one.projected, direction))
    invariant unscaled == unscaled_total(covered[..at].map(ideal), direction)
    invariant scaled == scaled_sizes(covered[..at].map(ideal), direction)
    invariant 0 <= found <= projected and projected == unscaled + scaled.sum()
    invariant every size in scaled { size >= 0 }

    found += direction.size_of(finding.difference)
    size = direction.size_of(finding.projected)
    projected += size
    if finding.is_scaled { scaled.push(size) } else { unscaled += size }
  }

  ranked = scaled.sorted_by(size => -size)
  prove is_ranking_of(ranked, scaled_sizes(covered.map(ideal), direction))
  prove projected == unscaled + ranked.sum()
  upper_limit: Chf? = if covered.any(finding => finding.status is :open) {
    none
  } else {
    figure(i128(interval) * basic_factor + unscaled + weighted_total(ranked))
  }

  Figures { found: figure(found), projected: figure(projected), upper_limit }
}
