// Catches a no_mail instruction that would be left unused by a slip in its client's id.
import ./mailing { Client }
import ./sample { Holding }

// The id of a no_mail row that seems to be meant for another client.
pub data NearMiss { client_id: Text }

// An id without the slips that are easiest to overlook. Everything else compares ids exactly.
fn loose_id(id: Str) -> Text {
  id.lower_ascii().replace("\u{200b}", "").replace("\u{feff}", "")
}

// Whether every no_mail row whose id looks like a mailed holder's has holdings of its own.
pub spec fn misses_no_instruction(holdings: [Holding], clients: Map<Text, Client>) -> Bool {
  every holding in holdings {
    every id, other in clients {
      if clients.get(holding.client_id) is some(holder)
          and holder.mail is :send
          and other.mail is :no_mail
          and loose_id(id) == loose_id(holding.client_id) {
        any own in holdings { own.client_id == id }
      }
    }
  }
}

// A row with no holdings is usually a former client's. But a no_mail row may have been meant for a
// client whose id it nearly has, and their letter couldn't be taken back.
pub fn refuse_near_misses(holdings: [Holding], clients: Map<Text, Client>) {
  claim succeeds == misses_no_instruction(holdings, clients)

  var holders = Set<Text>(), mailed = Set<Text>()
  for at, holding in holdings {
    invariant every id: Text {
      holders.has(id) == any done in holdings[..at] { done.client_id == id }
    }

    holders.add(holding.client_id)
  }

  for id, client in clients {
    invariant every loose: Text {
      mailed.has(loose) == any done, other in clients {
        not _rest.has(done)
          and other.mail is :send
          and holders.has(done)
          and loose_id(done) == loose
      }
    }

    if client.mail is :send and holders.has(id) { mailed.add(loose_id(id)) }
  }

  for id, client in clients {
    invariant every done, other in clients {
      if not _rest.has(done) and other.mail is :no_mail and not holders.has(done) {
        not mailed.has(loose_id(done))
      }
    }

    if client.mail is :no_mail and not holders.has(id) and mailed.has(loose_id(id)) {
      fail NearMiss { client_id: id }
    }
  }
}
