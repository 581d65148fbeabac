// Decides who gets a letter and who is followed up, once the sample has been drawn.
import ./sample { Line }

pub type Language = de | fr | it | en
pub type Mail = send | no_mail

// A client's mailing instructions. The note is for the auditors, and never goes in a letter.
pub data Client {
  name: Text,           // A joint account's may have several lines, which aren't trimmed.
  address: List<Text>,  // Its lines, each of which is trimmed and isn't empty.
  language: Language,
  mail: Mail,
  note: Text,
}

// All that one selected client holds, whether it was sampled or not.
pub type Statement {
  pub readonly client_id: Text,
  pub readonly client: Client,
  pub readonly lines: List<Line>,
}
  claim every line in @lines { line.holding.client_id == @client_id }

// Both lists are in order of client id.
pub type Mailing { pub readonly letters: List<Statement>, pub readonly follow_ups: List<Statement> }
  claim every letter in @letters { letter.client.mail is :send }
  claim every follow_up in @follow_ups { follow_up.client.mail is :no_mail }
  claim is_in_client_order(@letters), is_in_client_order(@follow_ups)

spec fn is_in_client_order(statements: [Statement]) -> Bool {
  every later in 0..statements.size {
    every earlier in 0..later { statements[earlier].client_id <= statements[later].client_id }
  }
}

spec fn is_selected(client_id: Str, lines: [Line]) -> Bool {
  any line in lines { line.holding.client_id == client_id and line.hits > 0 }
}

// Whether a statement is for a selected client, with that client's instructions and every holding.
spec fn is_due(statement: Statement, lines: [Line], clients: Map<Text, Client>) -> Bool {
  is_selected(statement.client_id, lines)
    and clients.get(statement.client_id) == statement.client
    and statement.lines == lines.filter(line => line.holding.client_id == statement.client_id)
}

pub spec fn count_for(client_id: Str, statements: [Statement]) -> Int {
  statements.count(statement => statement.client_id == client_id)
}

fn statements_of(lines: [Line], clients: Map<Text, Client>) -> List<Statement> {
  claim is_in_client_order(result)
  claim every statement in result { is_due(statement, lines, clients) }
  claim every line in lines {
    if line.hits > 0 { count_for(line.holding.client_id, result) == 1 }
  }

  var statements = List<Statement>()
  by_client = lines.group_by(line => line.holding.client_id)
  for client_id, own in by_client {
    invariant every id: Text {
      count_for(id, statements)
        == if not _rest.has(id)
            and by_client.get(id) is some(done)
            and done.any(line => line.hits > 0) {
              1
            } else {
              0
            }
    }

    if own.any(line => line.is_selected()) {
      client = clients.get(client_id) else panic("every client has mailing instructions")
      statements.push(Statement { client_id, client, lines: own })
    }
  }

  prove every line in lines {
    by_client.get(line.holding.client_id) is some(own) and own.has(line)
  }

  prove every line in lines {
    if line.hits > 0 { count_for(line.holding.client_id, statements) == 1 }
  }

  statements.sort_by(statement => statement.client_id[..])
  statements
}

// Whether the mailing is for just the selected clients. Nobody is asked in the place of one, and
// none is dropped or asked twice.
pub spec fn is_mailing_for(post: Mailing, lines: [Line], clients: Map<Text, Client>) -> Bool {
  (every letter in post.letters { is_due(letter, lines, clients) })
    and (every follow_up in post.follow_ups { is_due(follow_up, lines, clients) })
    and every line in lines {
      if line.hits > 0 {
        count_for(line.holding.client_id, post.letters)
            + count_for(line.holding.client_id, post.follow_ups)
          == 1
      }
    }
}

// Every client in `lines` needs an entry in `clients`.
pub fn Mailing.new(lines: [Line], clients: Map<Text, Client>) -> Mailing {
  claim is_mailing_for(result, lines, clients)

  var letters = List<Statement>(), follow_ups = List<Statement>()
  statements = statements_of(lines, clients)
  for at, statement in statements {
    invariant every id: Text {
      count_for(id, letters) + count_for(id, follow_ups) == count_for(id, statements[..at])
    }

    // Whoever is still to come sorts after both lists, so a push keeps them in order.
    invariant every next in at..statements.size {
      (every done in letters { done.client_id <= statements[next].client_id })
        and every done in follow_ups { done.client_id <= statements[next].client_id }
    }

    match statement.client.mail {
      :send => letters.push(statement)
      :no_mail => follow_ups.push(statement)
    }
  }

  Mailing { letters, follow_ups }
}
