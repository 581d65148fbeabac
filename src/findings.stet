// Compares each holding with its reply, and projects the difference onto the holding's stratum.
import ./money { Chf }
import ./replies { Replies }
import ./sample { Holding, Line, Walk }

pub type Status = agreed | different | open | extra

// What's known of a sampled holding, or of an extra one. Both amounts are above zero if the books
// are too high, and zero if the holding is open.
pub type Finding {
  pub readonly holding: Holding,
  pub readonly status: Status,
  pub readonly confirmed: Chf?,
  pub readonly difference: Chf = 0,
  pub readonly projected: Chf = 0,
  pub readonly is_scaled: Bool = false,
}

// A figure would be above the largest total that holdings may have.
pub data TooLarge {}

pub fn figure(centimes: i128) -> Chf {
  if not (-Int.max_value() <= centimes <= Int.max_value()) { fail TooLarge {} }
  Chf.units(Int(centimes))
}

// The interval of a walk that left a holding unsampled. Any other walk has nothing to project onto.
pub fn sampling_interval(walk: Walk) -> Int? {
  points = try walk.stride
  if walk.lines.all(line => line.is_selected()) { none } else { points.interval }
}

// The size is rounded up. A zero value has a weight of 1, and `zero_every` as its interval.
fn scaled(difference: Chf, interval: Int, weight: Int) -> Chf {
  size = (i128(difference.units).abs() * interval + weight - 1) / weight
  figure(if difference < 0 { -size } else { size })
}

fn of_line(line: Line, interval: Int?, reply: Chf?) -> Finding {
  holding = line.holding
  confirmed = reply else return Finding { holding, status: :open, confirmed: none }
  difference = figure(i128(holding.value.units) - confirmed.units)
  status: Status = if not line.is_selected() {
    :extra
  } else if difference == 0 {
    :agreed
  } else {
    :different
  }

  if status is :different and interval is some(step) and holding.weight() < step {
    projected = scaled(difference, step, holding.weight())
    return Finding { holding, status, confirmed, difference, projected, is_scaled: true }
  }

  Finding { holding, status, confirmed, difference, projected: difference }
}

fn of_walk(walk: Walk, answers: Replies) -> List<Finding> {
  interval = sampling_interval(walk)
  var findings = List<Finding>()
  for line in walk.lines {
    reply = answers.confirmed(line.holding)
    if line.is_selected() or reply is not none { findings.push(of_line(line, interval, reply)) }
  }

  findings
}

// Has a finding for each holding that's sampled or confirmed, in the order of the draw.
pub fn of_walks(walks: [Walk], answers: Replies) -> List<Finding> {
  var findings = List<Finding>()
  for walk in walks { findings.append(of_walk(walk, answers)) }
  findings
}
