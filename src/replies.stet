// What the clients have confirmed.
import ./money { Chf }
import ./sample { Holding }

// The confirmed amounts, by client id and then holding id.
pub data Replies { by_client: Map<Text, Map<Text, Chf>> = Map() }

pub fn Replies.add(edit self, client_id: Str, holding_id: Str, confirmed: Chf) {
  @by_client.get_or_insert(client_id, Map())[holding_id] = confirmed
}

pub fn Replies.confirmed(self, holding: Holding) -> Chf? {
  amounts = try @by_client.get(holding.client_id)
  try amounts.get(holding.id)
}
