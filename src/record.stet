// The record of the selection, for the audit file. It names no client. It has no time of day or
// file name either, so that a repeated draw gives the same bytes.
import codec
import json
import sha256
import unicode
import ./letter { Audit }
import ./mailing { Mailing }
import ./money
import ./sample { Plan, Walk }
import ./totals { Tally, Totals }
import ./worksheets

const method: Str = embed "method.txt"

// What a draw was made from. The three hashes tie it to the exact files.
pub data Sources {
  seed: Text,
  plans: Map<Text, Plan>,
  holdings_hash: Text,
  mailing_hash: Text,
  plan_hash: Text,
}

pub fn hash(file: [u8]) -> Text { codec.hex(sha256.sha256(file)) }

pub fn text(audit: Audit, sources: Sources, walks: [Walk], overall: Totals, post: Mailing) -> Text {
  """
    Record of the selection

    Bank: {audit.bank}
    Holdings as at: {audit.as_of}
    Seed, as a JSON string: {json.quote(sources.seed)}
    Reply address, as JSON strings: {audit.reply_to.map(line => json.quote(line)).join(", ")}

    SHA-256 of the holdings: {sources.holdings_hash}
    SHA-256 of the mailing instructions: {sources.mailing_hash}
    SHA-256 of the plan: {sources.plan_hash}

    Plan

    {plan_table(sources.plans)}
    Draw

    {draw_table(walks)}
    Result

    {result_table(overall)}
    Letters: {post.letters.size}
    No-mail clients to follow up: {post.follow_ups.size}

    {method}
    """
}

fn plan_table(plans: Map<Text, Plan>) -> Text {
  var rows: List<List<Text>> = [["category", "interval", "negative_interval", "zero_every"]]
  for category, plan in plans {
    zero_every = if plan.zero_every is some(number) { "{number}" } else { "none" }
    rows.push([category, plan.interval.text(), plan.negative_interval.text(), zero_every])
  }

  unicode.format_table(rows, [:left, :right, :right, :right])
}

fn draw_table(walks: [Walk]) -> Text {
  var rows: List<List<Text>> = [["category", "stratum", "start", "holdings", "sampled"]]
  for walk in walks {
    start = if walk.stride is some(points) {
      worksheets.measure(walk.stratum, points.start)
    } else {
      "none"
    }

    sums = totals.of_walk(walk)
    rows.push([
      walk.category,
      walk.stratum.name,
      start,
      "{sums.whole.count}",
      "{sums.sampled.count}",
    ])
  }

  unicode.format_table(rows, [:left, :left, :right, :right, :right])
}

fn result_table(overall: Totals) -> Text {
  rows: List<List<Text>> = [
    ["", "holdings", "CHF"],
    result_row("sampled", overall.sampled),
    result_row("unsampled", overall.unsampled),
    result_row("whole", overall.whole),
  ]
  unicode.format_table(rows, [:left, :right, :right])
}

fn result_row(label: Str, tally: Tally) -> List<Text> {
  [label, "{tally.count}", money.for_people(tally.value)]
}
