// Lemmas for `draw`, about sorting the holdings and splitting them into runs.
part of sample

proof fn joins_alike(walks: [Walk], groups: [[Holding]]) {
  require walks.size == groups.size
  require every at in 0..walks.size { walks[at].lines.map(line => line.holding) == groups[at] }
  claim lines_of(walks).map(line => line.holding) == groups.flat_map(members => members)
}

spec fn goes_before(a: Holding, b: Holding) -> Bool {
  (a.category, Int(stratum_of(a)), a.client_id, a.id)
    < (b.category, Int(stratum_of(b)), b.client_id, b.id)
}

spec fn is_in_earlier_group(a: Holding, b: Holding) -> Bool {
  (a.category, Int(stratum_of(a))) < (b.category, Int(stratum_of(b)))
}

proof fn runs_are_sorted(ordered: [Holding], groups: [[Holding]]) {
  require ordered.sorted(goes_before), groups == ordered.chunks_by(group_of)
  decreases ordered.size
  claim every members in groups { members.sorted(goes_before) }

  if ordered.size > 0 { runs_are_sorted(ordered[groups[0].size..], groups[1..]) }
}

proof fn runs_ascend(ordered: [Holding], groups: [[Holding]]) {
  require ordered.sorted(goes_before), groups == ordered.chunks_by(group_of)
  decreases ordered.size
  claim every at in 0..groups.size {
    every earlier in 0..at { is_in_earlier_group(groups[earlier][0], groups[at][0]) }
  }

  if groups.size > 1 {
    end = groups[0].size
    runs_ascend(ordered[end..], groups[1..])

    // The second run starts later in the sorted list, and with another key, so with a higher one.
    prove groups[0][0] == ordered[0] and groups[1][0] == ordered[end]
    prove group_of(ordered[0]) != group_of(ordered[end])
  }
}
