// Compares each holding with its reply, and projects the difference onto the holding's stratum.
import ./money { Chf }
import ./replies { Replies }
import ./sample { Holding, Line, Walk }
import ./totals

part proofs/findings

pub type Status = agreed | different | open | extra

// What's known of a sampled holding, or of an extra one. Both amounts are above zero if the books
// are too high, and zero if the holding is open.
pub type Finding {
  pub readonly holding: Holding,
  pub readonly status: Status,
  pub readonly confirmed: Chf?,
  pub readonly difference: Chf = 0,
  pub readonly projected: Chf = 0,
  pub readonly is_scaled: Bool = false,
}
  // Scaling never shrinks a difference or turns it round.
  claim if @difference >= 0 { @projected >= @difference }
  claim if @difference <= 0 { @projected <= @difference }

// The spec functions here restate steps 1, 2 and 4 of evaluation_method.txt in exact centimes. They
// call none of the code's helpers, so that a slip in one of those can't change both.
pub spec data Ideal {
  holding: Holding,
  status: Status,
  confirmed: Chf?,
  difference: Int,
  projected: Int,
  is_scaled: Bool,
}

pub spec fn ideal(finding: Finding) -> Ideal {
  Ideal {
    holding: finding.holding,
    status: finding.status,
    confirmed: finding.confirmed,
    difference: finding.difference.units,
    projected: finding.projected.units,
    is_scaled: finding.is_scaled,
  }
}

pub spec fn answer_to(line: Line, answers: Replies) -> Chf? {
  amounts = answers.by_client.get(line.holding.client_id) else return none
  amounts.get(line.holding.id)
}

// Whether a client has a sampled holding that they haven't answered for.
pub spec fn owes_an_answer(client_id: Str, walks: [Walk], answers: Replies) -> Bool {
  any walk in walks {
    any line in walk.lines {
      line.holding.client_id == client_id and line.hits > 0 and answer_to(line, answers) is none
    }
  }
}

pub spec fn has_unsampled(walk: Walk) -> Bool {
  any line in walk.lines { line.hits <= 0 }
}

spec fn due_for(line: Line, walk: Walk, answers: Replies) -> Ideal {
  holding = line.holding
  confirmed = answer_to(line, answers) else return Ideal {
    holding,
    status: :open,
    confirmed: none,
    difference: 0,
    projected: 0,
    is_scaled: false,
  }

  difference = holding.value.units - confirmed.units
  unscaled = Ideal {
    holding,
    status: :different,
    confirmed,
    difference,
    projected: difference,
    is_scaled: false,
  }

  if line.hits <= 0 { return Ideal { ..unscaled, status: :extra } }
  if difference == 0 { return Ideal { ..unscaled, status: :agreed } }
  points = walk.stride else return unscaled
  size = max(max(holding.value.units, -holding.value.units), 1)
  if size >= points.interval or not has_unsampled(walk) { return unscaled }
  projected = (max(difference, -difference) * points.interval).ceil_div(size)
  Ideal {
    ..unscaled,
    projected: if difference > 0 { projected } else { -projected },
    is_scaled: true,
  }
}

spec fn due_among(lines: [Line], walk: Walk, answers: Replies) -> [Ideal] {
  lines
    .filter(line => line.hits > 0 or answer_to(line, answers) is not none)
    .map(line => due_for(line, walk, answers))
}

// The findings that these walks and replies should give.
pub spec fn due(walks: [Walk], answers: Replies) -> [Ideal] {
  walks.flat_map(walk => due_among(walk.lines, walk, answers))
}

pub spec fn count_of(found: [Ideal], status: Status) -> Int {
  found.count(one => one.status == status)
}

pub spec fn value_of(found: [Ideal], status: Status) -> Int {
  found.sum(one => if one.status == status { one.holding.value.units } else { 0 })
}

// A figure would be above the largest total that holdings may have.
pub data TooLarge {}

pub fn figure(centimes: i128) -> Chf {
  if not (-Int.max_value() <= centimes <= Int.max_value()) { fail TooLarge {} }
  Chf.units(Int(centimes))
}

// The interval of a walk that left a holding unsampled. Any other walk has nothing to project onto.
pub fn sampling_interval(walk: Walk) -> Int? {
  claim result
    == if has_unsampled(walk) and walk.stride is some(grid) { some(grid.interval) } else { none }

  points = try walk.stride
  if walk.lines.all(line => line.is_selected()) { none } else { points.interval }
}

// The size is rounded up. A zero value has a weight of 1, and `zero_every` as its interval.
fn scaled(difference: Chf, interval: Int, weight: Int) -> Chf {
  require 1 <= weight <= interval
  claim if succeeds {
    max(result.units, -result.units)
      == (max(difference.units, -difference.units) * interval).ceil_div(weight)
  }

  claim if succeeds and difference >= 0 { result >= difference }
  claim if succeeds and difference <= 0 { result <= difference }

  size = (i128(difference.units).abs() * interval + weight - 1) / weight
  figure(if difference < 0 { -size } else { size })
}

fn of_line(line: Line, interval: Int?, reply: Chf?) -> Finding {
  holding = line.holding
  confirmed = reply else return Finding { holding, status: :open, confirmed: none }
  difference = figure(i128(holding.value.units) - confirmed.units)
  status: Status = if not line.is_selected() {
    :extra
  } else if difference == 0 {
    :agreed
  } else {
    :different
  }

  if status is :different and interval is some(step) and holding.weight() < step {
    projected = scaled(difference, step, holding.weight())
    return Finding { holding, status, confirmed, difference, projected, is_scaled: true }
  }

  Finding { holding, status, confirmed, difference, projected: difference }
}

fn of_walk(walk: Walk, answers: Replies) -> List<Finding> {
  claim if succeeds { result.map(ideal) == due_among(walk.lines, walk, answers) }

  interval = sampling_interval(walk)
  var findings = List<Finding>()
  for at, line in walk.lines {
    invariant findings.map(ideal) == due_among(walk.lines[..at], walk, answers)

    reply = answers.confirmed(line.holding)
    if line.is_selected() or reply is not none { findings.push(of_line(line, interval, reply)) }
  }

  findings
}

// Has a finding for each holding that's sampled or confirmed, in the order of the draw.
pub fn of_walks(walks: [Walk], answers: Replies) -> List<Finding> {
  claim if succeeds { result.map(ideal) == due(walks, answers) }

  var findings = List<Finding>()
  for walk in walks { findings.append(of_walk(walk, answers)) }

  findings
}
