// Lemmas that tie the findings that are due to the sample.
part of findings

proof fn covers_the_lines(lines: [Line], walk: Walk, answers: Replies) {
  decreases lines.size

  spec found = due_among(lines, walk, answers)
  claim count_of(found, :agreed) + count_of(found, :different) + count_of(found, :open)
    == lines.count(line => line.hits > 0)
  claim value_of(found, :agreed) + value_of(found, :different) + value_of(found, :open)
    == totals.sampled_centimes(lines)
  claim count_of(found, :agreed)
    == lines.count(line => line.hits > 0 and answer_to(line, answers) == line.holding.value)
  claim if any line in lines { line.hits > 0 and answer_to(line, answers) is none } {
    found.any(one => one.status is :open)
  }

  if lines.size > 0 { covers_the_lines(lines[..lines.size - 1], walk, answers) }
}

pub proof fn covers_the_sample(walks: [Walk], answers: Replies) {
  decreases walks.size

  spec found = due(walks, answers)
  claim count_of(found, :agreed) + count_of(found, :different) + count_of(found, :open)
    == walks.sum(walk => walk.lines.count(line => line.hits > 0))
  claim value_of(found, :agreed) + value_of(found, :different) + value_of(found, :open)
    == walks.sum(walk => totals.sampled_centimes(walk.lines))
  claim count_of(found, :agreed) == walks.sum(
    walk => walk.lines.count(
      line => line.hits > 0 and answer_to(line, answers) == line.holding.value
    )
  )
  claim if any walk in walks {
    any line in walk.lines { line.hits > 0 and answer_to(line, answers) is none }
  } {
    found.any(one => one.status is :open)
  }

  if walks.last() is some(last) {
    covers_the_sample(walks[..walks.size - 1], answers)
    covers_the_lines(last.lines, last, answers)
    prove found == due(walks[..walks.size - 1], answers) + due_among(last.lines, last, answers)
  }
}

spec fn has_open(client_id: Str, found: [Ideal]) -> Bool {
  any one in found { one.status is :open and one.holding.client_id == client_id }
}

proof fn open_among_the_lines(client_id: Str, lines: [Line], walk: Walk, answers: Replies) {
  decreases lines.size
  claim has_open(client_id, due_among(lines, walk, answers)) == any line in lines {
    line.holding.client_id == client_id and line.hits > 0 and answer_to(line, answers) is none
  }

  if lines.size > 0 {
    open_among_the_lines(client_id, lines[..lines.size - 1], walk, answers)
  }
}

proof fn open_in_the_sample(client_id: Str, walks: [Walk], answers: Replies) {
  decreases walks.size
  claim has_open(client_id, due(walks, answers)) == owes_an_answer(client_id, walks, answers)

  if walks.last() is some(last) {
    open_in_the_sample(client_id, walks[..walks.size - 1], answers)
    open_among_the_lines(client_id, last.lines, last, answers)
  }
}

pub proof fn open_means_owed(client_id: Str, found: [Finding], walks: [Walk], answers: Replies) {
  require found.map(ideal) == due(walks, answers)
  claim owes_an_answer(client_id, walks, answers) == any finding in found {
    finding.status is :open and finding.holding.client_id == client_id
  }

  open_in_the_sample(client_id, walks, answers)
}
