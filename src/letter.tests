import ./fixtures { clients_of, line }
import ./mailing { Client, Language, Mailing }

fn first_letter(lines: [sample.Line], clients: Map<Text, Client>) -> Text {
  as_of = time.Date.of(2026, 6, 30) else panic("that's a date")
  audit = Audit { bank: "Bank & Cie", as_of, reply_to: ["Audit AG", "3001 Bern"] }
  page(Mailing.new(lines, clients).letters[0], "L0001", audit).into_text()
}

test "a letter has its client's address and holdings, and where to reply" {
  text = first_letter(
    [line("ann", "A1", 900.5, 1), line("bo", "B1", 77, 1), line("ann", "A2", -20, 0)],
    clients_of([]),
  )
  expect text.contains("<div>Name of ann</div><div>Street of ann</div><div>8001 Zürich</div>")
  expect text.contains("Confirmation of your holdings as at 30.06.2026")
  expect text.contains(
    `<td>A1</td><td>Holding A1</td><td class="figure"></td><td class="figure">900.50</td>`
  )
  expect text.contains(
    `<td>A2</td><td>Holding A2</td><td class="figure"></td><td class="figure">-20.00</td>`
  )
  expect text.contains(`Total</td><td class="figure">880.50</td>`)
  expect text.contains("<div>Audit AG</div><div>3001 Bern</div>")
  expect not text.contains(each("B1", "77.00", "of bo", "Note on"))
}

test "a letter doesn't show which holdings were sampled" {
  expect first_letter([line("ann", "A1", 5, 1), line("ann", "A2", 5, 0)], clients_of([]))
    == first_letter([line("ann", "A1", 5, 0), line("ann", "A2", 5, 2)], clients_of([]))
}

test "a letter is in its client's language" {
  (language, greeting) = each(
    (Language.de, "Sehr geehrte"),
    (Language.fr, "Madame"),
    (Language.it, "Gentile"),
    (Language.en, "Dear"),
  )
  var clients = clients_of([])
  if edit clients.get("ann") is some(client) { client.language = language }
  expect first_letter([line("ann", "A1", 5, 1)], clients).contains("<p>{greeting}")
}

test "markup in the data is only text" {
  text = first_letter([line("ann", "<script>", 5, 1)], clients_of([]))
  expect text.contains("&lt;script&gt;") and not text.contains("<script>")
  expect text.contains("Bank &amp; Cie")
}
