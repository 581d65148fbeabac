// The sheets that show how the sample was drawn, and that it adds up.
import ./money { Chf }
import ./sample { Line, Stratum, Walk }
import ./sheet
import ./totals { Totals }

// Writes a place on a running total, which counts holdings in the zero stratum, and else francs.
pub fn measure(stratum: Stratum, units: Int) -> Text {
  match stratum {
    :positive | :negative => Chf.units(units).text()
    :zero => "{units}"
  }
}

// Has a row for every holding, selected or not, in the order of the draw.
pub fn worksheet(walks: [Walk]) -> Text {
  var out = sheet.Writer.new(words: ["category", "stratum", "client_id", "holding_id"], figures: [
    "value_chf", "start", "interval", "total_before", "total_after", "points_hit", "first_point",
    "selected",
  ])
  for walk in walks {
    for line in walk.lines { out.add_row(worksheet_row(walk, line)) }
  }

  out.finish()
}

fn worksheet_row(walk: Walk, line: Line) -> List<Text> {
  var start = "", interval = "", first_point = ""
  if walk.stride is some(points) {
    start = measure(walk.stratum, points.start)
    interval = measure(walk.stratum, points.interval)
    if line.is_selected() {
      first_point = measure(walk.stratum, points.point_after(line.before))
    }
  }

  [
    walk.category,
    walk.stratum.name,
    line.holding.client_id,
    line.holding.id,
    line.holding.value.text(),
    start,
    interval,
    measure(walk.stratum, line.before),
    measure(walk.stratum, line.after),
    "{line.hits}",
    first_point,
    if line.is_selected() { "yes" } else { "no" },
  ]
}

// Has a row for each walk, and a last one for them all.
pub fn reconciliation(walks: [Walk], overall: Totals) -> Text {
  var out = sheet.Writer.new(words: ["category", "stratum"], figures: [
    "holdings", "sampled", "unsampled", "whole_chf", "sampled_chf", "unsampled_chf",
  ])
  for walk in walks {
    out.add_row(totals_row(walk.category, walk.stratum.name, totals.of_walk(walk)))
  }

  out.add_row(totals_row("", "total", overall))
  out.finish()
}

fn totals_row(category: Str, stratum: Str, sums: Totals) -> List<Text> {
  [
    category,
    stratum,
    "{sums.whole.count}",
    "{sums.sampled.count}",
    "{sums.unsampled.count}",
    sums.whole.value.text(),
    sums.sampled.value.text(),
    sums.unsampled.value.text(),
  ]
}
