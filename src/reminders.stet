// Decides who is reminded, once the replies have been compared with the sample.
import ./findings { Finding }
import ./letter { Audit }
import ./mailing { Client, Mailing }
import ./references
import ./sample { Line }

// The letters that are sent again. Each is kept as its position, which gives it its reference.
pub type Reminders { pub readonly post: read Mailing, pub readonly positions: List<Size> }
  claim every position in @positions { position < @post.letters.size }
  claim every later in 0..@positions.size {
    every earlier in 0..later { @positions[earlier] < @positions[later] }
  }

// A client who is marked for no mail has no letter, so isn't reminded even if a holding is open.
pub fn Reminders.new(post: Mailing, found: [Finding]) -> Reminders {
  from post
  claim identical(result.post, post)
  claim every position, statement in post.letters {
    result.positions.has(position) == any finding in found {
      finding.status is :open and finding.holding.client_id == statement.client_id
    }
  }

  var awaited = Set<Text>()
  for at, finding in found {
    invariant every id: Text {
      awaited.has(id)
        == any done in found[..at] { done.status is :open and done.holding.client_id == id }
    }

    if finding.status is :open { awaited.add(finding.holding.client_id) }
  }

  var positions = List<Size>()
  for position, statement in post.letters {
    invariant every done in positions { done < position }
    invariant every done in 0..position {
      positions.has(done) == awaited.has(post.letters[done].client_id)
    }

    if awaited.has(statement.client_id) { positions.push(position) }
  }

  Reminders { post, positions }
}

// No two of a draw's reminders are to the same client.
pub proof fn nobody_is_reminded_twice(due: Reminders, lines: [Line], clients: Map<Text, Client>) {
  require mailing.is_mailing_for(due.post, lines, clients)
  claim every later in 0..due.positions.size {
    every earlier in 0..later {
      due.post.letters[due.positions[earlier]].client_id
        != due.post.letters[due.positions[later]].client_id
    }
  }
}

// Passes on each file's name and contents, one at a time.
pub fn Reminders.each_file<E>(self, audit: Audit, save: fn(Str, Str) fails E) fails E {
  // Each reminder is laid out once, from its letter's statement and under that letter's reference.
  claim before letter.reminder(statement, reference, _) {
    done = letter.reminder.calls.size
    done < @positions.size
      and identical(statement, @post.letters[@positions[done]])
      and reference == references.letter_reference(@positions[done])
  }

  claim if succeeds { letter.reminder.calls.size == @positions.size }

  for at, position in @positions {
    invariant letter.reminder.calls.size == at

    reference = references.letter_reference(position)
    page = letter.reminder(@post.letters[position], reference, audit)
    save("reminders/{reference}.html", page.text())
  }
}

pub fn Reminders.summary(self) -> Text { "Reminders: {@positions.size}." }
