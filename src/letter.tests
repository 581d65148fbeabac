import ./fixtures { clients_of, june_audit, line }
import ./mailing { Client, Language, Mailing }

fn first_letter(lines: [sample.Line], clients: Map<Text, Client>) -> Text {
  page(Mailing.new(lines, clients).letters[0], "L0001", june_audit()).into_text()
}

fn letter_in(language: Language) -> Text {
  var clients = clients_of([]), gold = line("ann", "A1", 900.5, 1)
  if edit clients.get("ann") is some(client) { client.language = language }
  gold.holding.quantity = "10 g"
  first_letter([gold, line("bo", "B1", 77, 1), line("ann", "A2", -20, 0)], clients)
}

// The pieces of text that are printed, in order. The title and the style aren't among them.
fn printed(letter: Str) -> List<Text> {
  (_, some(body)) = letter.cut_text("</style>") else panic("a letter has a style")
  body.split('<').map(tag => Text((tag.cut('>').1 else "").trim())).filter(text => text != "")
}

test "a letter prints all of its parts in order, and nothing else" {
  language = each(Language.all)
  words = wording.in_language(language)
  expected: List<Text> = [
    "Bank &amp; Cie",
    "Name of ann",
    "Street of ann",
    "8001 Zürich",
    "{words.subject} 30.06.2026",
    "{words.reference} L0001",
    words.greeting,
    words.request,
    "{words.reference} L0001",
    words.holding,
    words.description,
    words.quantity,
    words.value,
    "A1",
    "Holding A1",
    "10 g",
    "900.50",
    "A2",
    "Holding A2",
    "-20.00",
    words.total,
    "880.50",
    words.notice,
    words.closing,
    "Bank &amp; Cie",
    "{words.reply} (L0001): {words.subject} 30.06.2026",
    words.reply_to,
    "Audit AG",
    "3001 Bern",
    "☐ {words.agree}",
    "☐ {words.disagree}",
    words.place_and_date,
    words.signature,
  ]
  expect printed(letter_in(language)) == expected
}

test "a letter has lines on which to date and sign it" {
  text = letter_in(:en)
  expect text.contains(`<div class="signing"><span>Place and date</span> <span>Signature</span>`)
  expect text.lines().any(rule => rule.contains(".signing span") and rule.contains("border-top"))
}

test "a letter has its client's address and holdings, and where to reply" {
  text = first_letter(
    [line("ann", "A1", 900.5, 1), line("bo", "B1", 77, 1), line("ann", "A2", -20, 0)],
    clients_of([]),
  )
  expect text.contains("<div>Name of ann</div><div>Street of ann</div><div>8001 Zürich</div>")
  expect text.contains("Confirmation of your holdings as at 30.06.2026")
  expect text.contains(
    `<td>A1</td><td>Holding A1</td><td class="figure"></td><td class="figure">900.50</td>`
  )
  expect text.contains(
    `<td>A2</td><td>Holding A2</td><td class="figure"></td><td class="figure">-20.00</td>`
  )
  expect text.contains(`Total</td><td class="figure">880.50</td>`)
  expect text.contains("<div>Audit AG</div><div>3001 Bern</div>")
  expect not text.contains(each("B1", "77.00", "of bo", "Note on"))
}

test "a letter doesn't show which holdings were sampled" {
  expect first_letter([line("ann", "A1", 5, 1), line("ann", "A2", 5, 0)], clients_of([]))
    == first_letter([line("ann", "A1", 5, 0), line("ann", "A2", 5, 2)], clients_of([]))
}

test "a letter is in its client's language" {
  (language, greeting) = each(
    (Language.de, "Sehr geehrte"),
    (Language.fr, "Madame"),
    (Language.it, "Gentile"),
    (Language.en, "Dear"),
  )
  expect letter_in(language).contains("<p>{greeting}")
}

test "markup in the data is only text" {
  text = first_letter([line("ann", "<script>", 5, 1)], clients_of([]))
  expect text.contains("&lt;script&gt;") and not text.contains("<script>")
  expect text.contains("Bank &amp; Cie")
}

test "a reminder is the first request with one bold line between the address and the subject" {
  (language, sentence) = each(
    (Language.de, "Erinnerung. Ihre Antwort steht noch aus."),
    (Language.fr, "Rappel. Nous attendons encore votre réponse."),
    (Language.it, "Promemoria. Attendiamo ancora la Sua risposta."),
    (Language.en, "Reminder. We are still waiting for your reply."),
  )
  var clients = clients_of([])
  clients["ann"].language = language
  post = Mailing.new([line("ann", "A1", 900.5, 1), line("ann", "A2", -20, 0)], clients)
  first = page(post.letters[0], "L0003", june_audit()).into_text()
  (to_address, some(from_subject)) =
    first.cut_text("</address>\n<h1>") else panic("the subject follows the address")
  expect reminder(post.letters[0], "L0003", june_audit()).text()
    == "{to_address}</address>\n<p><b>{sentence}</b></p>\n<h1>{from_subject}"
}
