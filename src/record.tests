import ./fixtures { clients_of, holding, june_audit }

// The figures that stand side by side all differ, so that no two can be swapped unnoticed. The
// starts were worked out with Python's hashlib.
const expected = """
  Record of the selection

  Bank: Bank & Cie
  Holdings as at: 2026-06-30
  Seed, as a JSON string: "1"
  Reply address, as JSON strings: "Audit AG", "3001 Bern"

  SHA-256 of the holdings: aaaa
  SHA-256 of the mailing instructions: bbbb
  SHA-256 of the plan: cccc

  Plan

  category  interval  negative_interval  zero_every
  cash        100.00              50.00        none
  bonds         7.00               6.00           5

  Draw

  category  stratum   start  holdings  sampled
  cash      positive  29.98         3        2
  cash      negative  32.50         2        1
  cash      zero       none         2        0

  Result

             holdings       CHF
  sampled           3  2'050.00
  unsampled         4      0.04
  whole             7  2'050.04

  Letters: 2
  No-mail clients to follow up: 1
  """

test "the record says what was drawn, from what and with what result" {
  holdings = [
    holding("ann", "A1", 0.05),
    holding("ann", "A2", 100),
    holding("ann", "A3", -0.01),
    holding("bo", "B1", 2000),
    holding("bo", "B2", 0),
    holding("cy", "C1", -50),
    holding("cy", "C2", 0),
  ]
  sources = Sources {
    seed: "1",
    plans: Map.of_pairs([
      ("cash", Plan { interval: 100, negative_interval: 50, zero_every: none }),
      ("bonds", Plan { interval: 7, negative_interval: 6, zero_every: 5 }),
    ]),
    holdings_hash: "aaaa",
    mailing_hash: "bbbb",
    plan_hash: "cccc",
  }

  walks = sample.draw(holdings, sources.plans, sources.seed)
  post = Mailing.new(walks.flat_map(walk => walk.lines), clients_of([:cy]))
  expect text(june_audit(), sources, walks, totals.of_walks(walks), post)
    == "{expected}\n\n{method}"
}
