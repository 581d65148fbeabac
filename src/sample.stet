// Draws the sample. Mailing instructions aren't known here, so they can't sway who is selected.
import ./money { Chf }
import ./stride { Stride, point }

pub data Holding {
  client_id: Text,
  id: Text,
  category: Text,
  description: Text,
  quantity: Text,  // As the bank words it, such as "120 shares". It may be empty.
  value: Chf,
}

pub type PositiveChf = Chf where it > 0

// How one category is sampled.
pub data Plan {
  interval: PositiveChf,
  negative_interval: PositiveChf,
  zero_every: stride.Interval?,  // With none, no holding of zero value is selected.
} where negative_interval <= interval

// The parts of a category that are sampled separately.
pub type Stratum = positive | negative | zero

fn stratum_of(holding: Holding) -> Stratum {
  if holding.value > 0 { :positive } else if holding.value < 0 { :negative } else { :zero }
}

// What a holding adds to its running total: its size in centimes, or 1 if it has no value.
pub fn Holding.weight(self) -> Int {
  if @value == 0 { 1 } else { @value.units.abs() }
}

// A stratum's interval, in the same units as its weights, or none if it isn't sampled.
fn Plan.interval_for(self, stratum: Stratum) -> stride.Interval? {
  match stratum {
    :positive => @interval.units
    :negative => @negative_interval.units
    :zero => @zero_every
  }
}

// One holding's step along the running total, which goes from `before` to `after`. `hits` is the
// number of selection points that it passes.
pub data Line { holding: Holding, before: Int, after: Int, hits: Int }

pub fn Line.is_selected(self) -> Bool { @hits > 0 }

// The pass through one stratum of one category. It has no stride if the plan leaves it unsampled.
pub data Walk { category: Text, stratum: Stratum, stride: Stride?, lines: List<Line> }

// The text whose hash gives a walk its start. Each walk has its own, so a change to one category
// doesn't move the sample in another.
pub fn start_key(seed: Str, category: Str, stratum: Stratum) -> Text {
  "{seed}|{category}|{stratum.name}"
}

fn step_through(holdings: [Holding], points: Stride?) -> List<Line> {
  var lines = List<Line>(), total = 0
  for holding in holdings {
    after = total + holding.weight()
    hits = if points is some(every_point) { every_point.hits(total, after) } else { 0 }
    lines.push(Line { holding, before: total, after, hits })
    total = after
  }

  lines
}

// Returns a walk for each stratum that has holdings, in order of category and then of stratum.
// Within a walk, holdings go by client id and then holding id, so the input's order doesn't matter.
// Every category needs a plan, and the sum of the weights has to fit in an Int.
pub fn draw(holdings: [Holding], plans: Map<Text, Plan>, seed: Str) -> List<Walk> {
  ordered = holdings.sorted_by(
    holding => (
      holding.category[..],
      Int(stratum_of(holding)),
      holding.client_id[..],
      holding.id[..],
    )
  )
  groups = ordered.group_by(holding => (holding.category, stratum_of(holding)))
  var walks = List<Walk>()
  for (category, stratum), members in groups {
    plan = plans.get(category) else panic("every category has a plan")
    points = plan.interval_for(stratum)
      .map(interval => Stride.from_key(start_key(seed, category, stratum), interval))
    walks.push(Walk { category, stratum, stride: points, lines: step_through(members, points) })
  }

  walks
}
