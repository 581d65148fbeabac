// Reconciles the sampled and unsampled holdings with the whole.
import ./money { Chf }
import ./sample { Line, Walk }

pub data Tally { count: Int = 0, value: Chf = 0 }

pub fn Tally.add(edit self, more: Tally) {
  @count += more.count
  @value += more.value
}

pub type Totals {
  pub readonly whole: Tally = Tally {},
  pub readonly sampled: Tally = Tally {},
  pub readonly unsampled: Tally = Tally {},
}
  claim @sampled.value + @unsampled.value == @whole.value
  claim @sampled.count + @unsampled.count == @whole.count

pub spec fn sampled_centimes(lines: [Line]) -> Int {
  lines.sum(line => if line.hits > 0 { line.holding.value.units } else { 0 })
}

pub fn of_walk(walk: Walk) -> Totals {
  claim result.whole.count == walk.lines.size
  claim result.whole.value.units == walk.lines.sum(line => line.holding.value.units)
  claim result.sampled.count == walk.lines.count(line => line.hits > 0)
  claim result.sampled.value.units == sampled_centimes(walk.lines)

  var whole = Tally {}, sampled = Tally {}, unsampled = Tally {}
  for line in walk.lines {
    one = Tally { count: 1, value: line.holding.value }
    whole.add(one)
    if line.is_selected() { sampled.add(one) } else { unsampled.add(one) }
  }

  Totals { whole, sampled, unsampled }
}

pub fn of_walks(walks: [Walk]) -> Totals {
  claim result.whole.count == walks.sum(walk => walk.lines.size)
  claim result.whole.value.units
    == walks.sum(walk => walk.lines.sum(line => line.holding.value.units))
  claim result.sampled.count == walks.sum(walk => walk.lines.count(line => line.hits > 0))
  claim result.sampled.value.units == walks.sum(walk => sampled_centimes(walk.lines))

  var whole = Tally {}, sampled = Tally {}, unsampled = Tally {}
  for walk in walks {
    part = of_walk(walk)
    whole.add(part.whole)
    sampled.add(part.sampled)
    unsampled.add(part.unsampled)
  }

  Totals { whole, sampled, unsampled }
}
