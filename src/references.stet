// Gives each selected client a reference: L0001 and up for letters, F0001 and up for follow-ups.
import ./mailing { Mailing }

// A reference, and not a client's id, names a letter's file. Ids are confidential, and two of them
// may be the same to a disk that ignores case.
pub fn letter_reference(position: Int) -> Text { "L{(position + 1).zero_pad(4)}" }

pub fn follow_up_reference(position: Int) -> Text { "F{(position + 1).zero_pad(4)}" }

// No two letters or follow-ups have the same reference, however many there are.
pub proof fn references_are_distinct(one: Size, other: Size) {
  claim if one != other { letter_reference(one) != letter_reference(other) }
  claim if one != other { follow_up_reference(one) != follow_up_reference(other) }
  claim letter_reference(one) != follow_up_reference(other)
}

pub spec fn is_own_reference(reference: Str, client_id: Str, post: Mailing) -> Bool {
  (any position, letter in post.letters {
    reference == letter_reference(position) and client_id == letter.client_id
  })
    or any position, follow_up in post.follow_ups {
      reference == follow_up_reference(position) and client_id == follow_up.client_id
    }
}

// Each selected client's reference by their id, in the order of selection.csv.
pub fn by_client(post: Mailing) -> Map<Text, Text> {
  claim every client_id, reference in result { is_own_reference(reference, client_id, post) }

  var references = Map<Text, Text>()
  for position, letter in post.letters { references[letter.client_id] = letter_reference(position) }
  for position, follow_up in post.follow_ups {
    references[follow_up.client_id] = follow_up_reference(position)
  }

  references
}
