// Draws the sample. Mailing instructions aren't known here, so they can't sway who is selected.
import ./money { Chf }
import ./stride { Stride, point }

part proofs/sample

pub data Holding {
  client_id: Text,
  id: Text,
  category: Text,
  description: Text,
  quantity: Text,  // As the bank words it, such as "120 shares". It may be empty.
  value: Chf,
}

pub type PositiveChf = Chf where it > 0

// How one category is sampled.
pub data Plan {
  interval: PositiveChf,
  negative_interval: PositiveChf,
  zero_every: stride.Interval?,  // With none, no holding of zero value is selected.
} where negative_interval <= interval

// The parts of a category that are sampled separately.
pub type Stratum = positive | negative | zero

fn stratum_of(holding: Holding) -> Stratum {
  if holding.value > 0 { :positive } else if holding.value < 0 { :negative } else { :zero }
}

// What a holding adds to its running total: its size in centimes, or 1 if it has no value.
pub fn Holding.weight(self) -> Int {
  if @value == 0 { 1 } else { @value.units.abs() }
}

// A stratum's interval, in the same units as its weights, or none if it isn't sampled.
fn Plan.interval_for(self, stratum: Stratum) -> stride.Interval? {
  match stratum {
    :positive => @interval.units
    :negative => @negative_interval.units
    :zero => @zero_every
  }
}

// One holding's step along the running total, which goes from `before` to `after`. `hits` is the
// number of selection points that it passes.
pub data Line { holding: Holding, before: Int, after: Int, hits: Int }

pub fn Line.is_selected(self) -> Bool { @hits > 0 }

// The pass through one stratum of one category. It has no stride if the plan leaves it unsampled.
pub data Walk { category: Text, stratum: Stratum, stride: Stride?, lines: List<Line> }

// The text whose hash gives a walk its start. Each walk has its own, so a change to one category
// doesn't move the sample in another.
pub fn start_key(seed: Str, category: Str, stratum: Stratum) -> Text {
  "{seed}|{category}|{stratum.name}"
}

// The spec functions in this file restate the steps in method.txt. They call none of the draw's
// helpers, so that a slip in one of those can't change both the draw and what it's held to.
spec fn weight_of(holding: Holding) -> Int {
  max(max(holding.value.units, -holding.value.units), 1)
}

// Whether the lines keep a running total of the weights, and a holding is selected exactly when its
// step passes a point.
spec fn is_stepped(lines: [Line], points: Stride?) -> Bool {
  every at, line in lines {
    line.before == (if at == 0 { 0 } else { lines[at - 1].after })
      and line.after == line.before + weight_of(line.holding)
      and (line.hits > 0)
        == (points is some(grid) and any number: Int {
          number >= 0 and line.before < point(grid, number) <= line.after
        })
  }
}

fn step_through(holdings: [Holding], points: Stride?) -> List<Line> {
  claim result.map(line => line.holding) == holdings
  claim is_stepped(result, points)
  claim every line in result {
    if points is some(grid) and line.holding.weight() >= grid.interval { line.is_selected() }
  }

  var lines = List<Line>(), total = 0
  for holding in holdings {
    after = total + holding.weight()
    hits = if points is some(grid) { grid.hits(total, after) } else { 0 }
    lines.push(Line { holding, before: total, after, hits })
    total = after
  }

  lines
}

// Whether a holding, or an overdraft, is at least as large as the interval that its plan gives it.
pub spec fn is_large(holding: Holding, plans: Map<Text, Plan>) -> Bool {
  plans.get(holding.category) is some(plan)
    and (holding.value >= plan.interval or holding.value <= -plan.negative_interval)
}

pub spec fn selects(walk: Walk, holding: Holding) -> Bool {
  any line in walk.lines { line.holding == holding and line.hits > 0 }
}

spec fn belongs_in(holding: Holding, category: Str, stratum: Stratum) -> Bool {
  holding.category == category and match stratum {
    :positive => holding.value > 0
    :negative => holding.value < 0
    :zero => holding.value == 0
  }
}

// Whether a walk has the interval that its plan gives it, and the start that the seed does.
spec fn follows_plan(walk: Walk, plans: Map<Text, Plan>, seed: Str) -> Bool {
  plan = plans.get(walk.category) else return false
  points = walk.stride else return walk.stratum is :zero and plan.zero_every is none
  key = seed.bytes + "|" + walk.category.bytes + "|" + walk.stratum.name.bytes
  points.start == stride.start_for(key, points.interval) and match walk.stratum {
    :positive => points.interval == plan.interval.units
    :negative => points.interval == plan.negative_interval.units
    :zero => plan.zero_every == points.interval
  }
}

// Whether a walk steps through holdings of its own category and stratum, as their plan says.
spec fn is_planned(walk: Walk, plans: Map<Text, Plan>, seed: Str) -> Bool {
  follows_plan(walk, plans, seed)
    and is_stepped(walk.lines, walk.stride)
    and every line in walk.lines { belongs_in(line.holding, walk.category, walk.stratum) }
}

// The category and stratum whose walk a holding belongs in.
fn group_of(holding: Holding) -> (Text, Stratum) { (holding.category, stratum_of(holding)) }

fn walk_group(
  group: (Text, Stratum),
  members: [Holding],
  plans: Map<Text, Plan>,
  seed: Str,
) -> Walk {
  claim every holding in members {
    if group_of(holding) == group and is_large(holding, plans) { selects(result, holding) }
  }

  claim if every holding in members { group_of(holding) == group } {
    is_planned(result, plans, seed)
  }

  claim result.lines.map(line => line.holding) == members
  claim (result.category, result.stratum) == group
  claim result.lines.size == members.size
  claim result.lines.sum(line => line.holding.value.units)
    == members.sum(holding => holding.value.units)

  (category, stratum) = group
  plan = plans.get(category) else panic("every category has a plan")
  key = start_key(seed, category, stratum)
  points = plan.interval_for(stratum).map(interval => Stride.from_key(key, interval))
  Walk { category, stratum, stride: points, lines: step_through(members, points) }
}

// Whether the walks go by category and then stratum, with no two for the same ones. A stratum that
// was split would start its running total again.
spec fn has_one_walk_each(walks: [Walk]) -> Bool {
  every at, walk in walks {
    every earlier in walks[..at] {
      (earlier.category, Int(earlier.stratum)) < (walk.category, Int(walk.stratum))
    }
  }
}

spec fn is_in_id_order(walk: Walk) -> Bool {
  walk.lines.sorted(
    (a, b) => (a.holding.client_id, a.holding.id) < (b.holding.client_id, b.holding.id)
  )
}

pub spec fn lines_of(walks: [Walk]) -> [Line] { walks.flat_map(walk => walk.lines) }

// Whether the walks are what the steps in method.txt give. Each holding is walked once, just as it
// was given.
pub spec fn is_draw_of(
  walks: [Walk],
  holdings: [Holding],
  plans: Map<Text, Plan>,
  seed: Str,
) -> Bool {
  is_permutation(lines_of(walks).map(line => line.holding), holdings)
    and has_one_walk_each(walks)
    and every walk in walks { is_planned(walk, plans, seed) and is_in_id_order(walk) }
}

// Returns a walk for each stratum that has holdings, in order of category and then of stratum.
// Within a walk, holdings go by client id and then holding id, so the input's order doesn't matter.
// Every category needs a plan, and the sum of the weights has to fit in an Int.
pub fn draw(holdings: [Holding], plans: Map<Text, Plan>, seed: Str) -> List<Walk> {
  claim is_draw_of(result, holdings, plans, seed)
  claim every holding in holdings {
    if is_large(holding, plans) {
      any walk in result { selects(walk, holding) }
    }
  }

  // The walks hold as many holdings as were given, and as much value.
  claim result.sum(walk => walk.lines.size) == holdings.size
  claim result.sum(walk => walk.lines.sum(line => line.holding.value.units))
    == holdings.sum(holding => holding.value.units)

  ordered = holdings.sorted_by(
    holding => (
      holding.category[..],
      Int(stratum_of(holding)),
      holding.client_id[..],
      holding.id[..],
    )
  )
  groups = ordered.chunks_by(group_of)

  // Sorting and splitting keep every holding, and put it in a group of its own kind.
  proof sum_by_pieces(ordered, groups, holding => holding.value.units)
  prove every holding in ordered {
    any members in groups { members.has(holding) }
  }

  prove every members in groups {
    members.size > 0 and every holding in members { group_of(holding) == group_of(members[0]) }
  }

  var walks = List<Walk>()
  for at, members in groups {
    invariant walks.size == at
    invariant every done in 0..at {
      (walks[done].category, walks[done].stratum) == group_of(groups[done][0])
    }

    invariant every walk in walks { is_planned(walk, plans, seed) }
    invariant every done in 0..at { walks[done].lines.map(line => line.holding) == groups[done] }

    // No large holding has been missed so far.
    invariant every done in 0..at {
      every holding in groups[done] {
        if is_large(holding, plans) { selects(walks[done], holding) }
      }
    }

    walks.push(walk_group(group_of(members[0]), members, plans, seed))
  }

  // The walks are those groups, so they have their order and their holdings.
  prove every walk in walks { is_in_id_order(walk) } by { runs_are_sorted(ordered, groups) }
  prove has_one_walk_each(walks) by { runs_ascend(ordered, groups) }
  proof joins_alike(walks, groups)
  walks
}
