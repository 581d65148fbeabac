// Lays out one client's letter, as a page to print on A4.
import markup
import time
import ./line_breaks
import ./mailing { Statement }
import ./money
import ./sample { Holding }
import ./wording { Wording }

// What all the letters have in common.
pub data Audit { bank: Text, as_of: time.Date, reply_to: List<Text> }

const style: Html = embed "letter_style.html"

// The first request.
pub fn page(statement: Statement, reference: Str, audit: Audit) -> Html {
  proved require statement.client.mail is :send

  lay_out(statement, reference, audit, above_subject: "")
}

// The first request with one more line. It isn't given the replies, so it can't show them.
pub fn reminder(statement: Statement, reference: Str, audit: Audit) -> Html {
  proved require statement.client.mail is :send

  words = wording.in_language(statement.client.language)
  lay_out(statement, reference, audit, above_subject: "<p><b>{words.reminder}</b></p>\n")
}

// A reminder is the same whichever of its client's holdings were sampled.
pub proof fn reminder_hides_the_sample(
  one: Statement,
  other: Statement,
  reference: Str,
  audit: Audit,
) {
  require one.client.mail is :send, one.client == other.client
  require one.lines.map(line => line.holding) == other.lines.map(line => line.holding)
  claim reminder(one, reference, audit).text() == reminder(other, reference, audit).text()

  prove one.lines.map(line => holding_row(line.holding))
    == other.lines.map(line => holding_row(line.holding))
  prove one.lines.sum(line => line.holding.value) == other.lines.sum(line => line.holding.value)
}

// This is given one client's statement and nothing about any other, so it has nothing to leak. It
// leaves out the client's id, the auditors' note and which holdings were sampled.
fn lay_out(statement: Statement, reference: Str, audit: Audit, above_subject: Html) -> Html {
  proved require statement.client.mail is :send

  client = statement.client
  words = wording.in_language(client.language)
  subject = "{words.subject} {swiss_date(audit.as_of)}"
  reference_line = "{words.reference} {reference}"
  recipient = line_breaks.split(client.name) + client.address.map(line => line[..])
  reply_address = audit.reply_to.flat_map(line_breaks.split)
  """
    <!doctype html>
    <html lang="{client.language.name}">
    <meta charset="utf-8">
    <title>{reference}</title>
    {style}
    <header>{audit.bank}</header>
    <address class="recipient">{address_lines(recipient)}</address>
    {above_subject}<h1>{subject}</h1>
    <p>{reference_line}</p>
    <p>{words.greeting}</p>
    <p>{words.request}</p>
    {holdings_table(statement, reference_line, words)}
    <p>{words.notice}</p>
    <p>{words.closing}<br>{audit.bank}</p>
    <section class="reply">
    <h2>{words.reply} ({reference}): {subject}</h2>
    <p>{words.reply_to}</p>
    <address>{address_lines(reply_address)}</address>
    <p>☐ {words.agree}<br>☐ {words.disagree}</p>
    <div class="signing"><span>{words.place_and_date}</span> <span>{words.signature}</span></div>
    </section>
    </html>

    """
}

fn swiss_date(date: time.Date) -> Text {
  "{date.day.zero_pad(2)}.{date.month.zero_pad(2)}.{date.year}"
}

// A line that has only unseen characters would leave a gap in the address.
fn address_lines(lines: [Str]) -> List<Html> {
  var shown = List<Html>()
  for line in lines {
    if not line.is_blank() { shown.push("<div>{line}</div>") }
  }

  shown
}

// A browser repeats the <thead> on each printed page, so a loose page says which letter it's from.
fn holdings_table(statement: Statement, reference_line: Str, words: Wording) -> Html {
  rows = statement.lines.map(line => holding_row(line.holding))
  total = money.for_people(statement.lines.sum(line => line.holding.value))
  """
    <table>
    <thead><tr><th colspan="4">{reference_line}</th></tr>
    <tr><th>{words.holding}</th><th>{words.description}</th><th class="figure">{words.quantity}</th><th class="figure">{words.value}</th></tr></thead>
    <tbody>
    {rows}<tr class="total"><td colspan="3">{words.total}</td><td class="figure">{total}</td></tr>
    </tbody>
    </table>
    """
}

fn holding_row(holding: Holding) -> Html {
  value = money.for_people(holding.value)
  """
    <tr><td>{holding.id}</td><td>{holding.description}</td><td class="figure">{holding.quantity}</td><td class="figure">{value}</td></tr>

    """
}
