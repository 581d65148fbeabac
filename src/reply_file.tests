import ./fixtures { cash_plan, clients_of, holding, replies_header, stray_quote }
import ./sample { Holding }
import ./sheet { Mistake }

// What a file of replies confirms for each holding. Those of CHF 100 or more are selected, and
// those of zero value aren't.
fn amounts_read(held: [Holding], file: Str) -> List<Chf?> {
  walks = sample.draw(held, cash_plan(100), "seed")
  instructions = Map.of(held, one => (one.client_id, clients_of([])["ann"]))
  answers = read(file, walks, Mailing.new(walks.flat_map(walk => walk.lines), instructions))
  held.map(one => answers.confirmed(one))
}

fn read_for_ann_and_bo(rows: Str) -> List<Chf?> {
  held = [
    holding("ann", "A", 1000),
    holding("ann", "B", 0),
    holding("bo", "A", -200),
    holding("cy", "C", 0),
  ]
  amounts_read(held, replies_header + rows)
}

type IdPiece =
  | digit
  | zero
  | letter
  | mark
  | equals
  | minus
  | comma
  | semicolon
  | quote
  | line_break

type IdPieces = List<IdPiece> where 1 <= it.size <= 4

table text_of_id(piece: IdPiece) -> Str {
  :digit      => "7"
  :zero       => "0"
  :letter     => "e"
  :mark       => "'"
  :equals     => "="
  :minus      => "-"
  :comma      => ","
  :semicolon  => ";"
  :quote      => "\""
  :line_break => "a\n=a"
}

test "replies are read in any order, for any holding of a selected client" {
  expect read_for_ann_and_bo("bo,A,-200.0,0\nann,B,0,-5\n ann , A ,1'000,1'000.5")
    == [some(1000.50), some(-5), some(0), none]
  expect read_for_ann_and_bo("ann,A,1000, \nann,B,0,\n,,,") == [none, none, none, none]
}

test "a reply that doesn't fit the draw is refused, even if it confirms nothing" {
  confirmed = each("", "7")
  (row, message) = each(
    ("dee,A,1000", "the holdings have no such client_id"),
    (",A,1000", "the holdings have no such client_id"),
    ("ann,C,0", "this client has no such holding_id"),
    ("ann,'A,1000", "this client has no such holding_id"),
    ("cy,C,0", "this client wasn't selected"),
    ("bo,A,-200", "line 2 is for the same holding"),
    ("ann,A,1000.01", "value_chf isn't this holding's value"),
    ("ann,A,-200", "value_chf isn't this holding's value"),
    ("ann,B,", "value_chf has to be an amount such as 1234.50 or -1'234.50"),
  )
  expect read_for_ann_and_bo("bo,A,-200,\n{row},{confirmed}") fails Mistake {
    line: 3,
    message: said,
  } and said == message
}

test "a confirmed amount has to be an amount, and its column has to be there" {
  amount = each("yes", "1E3", "999.999", "92233720368547758.08")
  expect read_for_ann_and_bo("ann,A,1000,{amount}") fails Mistake {
    line: 2,
    message: "confirmed_chf has to be an amount such as 1234.50 or -1'234.50",
  }

  expect amounts_read([], "client_id,holding_id,value_chf") fails Mistake { line: 1, .. }
}

test "stray quotes can't give a holding another's reply" {
  file = "client_id,holding_id,description,value_chf,confirmed_chf\n"
    + "ann,A,\"Gold,100,90\nann,B,Bar 12\",100,100"
  expect amounts_read([holding("ann", "A", 100), holding("ann", "B", 100)], file) fails Mistake {
    line: 2,
    message: said,
  } and said == stray_quote
}

test "an id is matched as the sheets write it, or else as the holdings do" {
  ids: [Str] = ["7", "007", "'007", "=a,=b", "'=a,=b"]
  (cell, meant) =
    each(("7", 0), ("007", 1), ("'007", 1), ("''007", 2), ("'=a,'=b", 3), ("'=a,=b", 4))
  expected = List.filled_by(ids.size, at => if at == meant { some(Chf.units(1)) } else { none })
  expect amounts_read(
    ids.map(id => holding("ann", id, 100)),
    "{replies_header}ann,\"{cell}\",100,0.01",
  ) == expected
  expect amounts_read(ids.map(id => holding(id, "A", 100)), "{replies_header}\"{cell}\",A,100,0.01")
    == expected
}

test "an id's own ' is kept if it can't be a sheet's mark for another" {
  expect amounts_read([holding("ann", "'007", 100)], "{replies_header}ann,'007,100,1") == [some(1)]
}

test "a holding is repeated even if its id is written in both ways" {
  rows = "ann,007,100,1\nann,'007,100,1"
  expect amounts_read([holding("ann", "007", 100)], replies_header + rows) fails Mistake {
    line: 3,
    message: "line 2 is for the same holding",
  }
}

test "each id that a sheet writes is read back as that holding and no other" (
  spellings: List<IdPieces>,
) {
  typed = spellings.map(pieces => pieces.map(piece => Text(text_of_id(piece))).join(""))
  ids = Set.of(typed + typed.map(id => "'{id}")).keys()

  // There are as many columns as in selection.csv, so that no id this short can pass for two rows.
  var out = sheet.Writer.new(words: ["client_id", "holding_id"], figures: [
    "value_chf", "confirmed_chf", "a", "b", "c",
  ])
  for at, id in ids { out.add_row([id, id, "100", "{at}", "", "", ""]) }
  expect amounts_read(ids.map(id => holding(id, id, 100)), out.finish())
    == List.filled_by(ids.size, at => some(Chf.units(at * 100)))
}
