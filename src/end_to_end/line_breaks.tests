// A name, an address and a --reply-to keep their lines in a letter, whatever splits them.
import unicode
import server/scenarios { CommandResult, run_command, write_file }
import ../fixtures { columns_of }
import ./harness { command, inputs_and_date, mailing_file, saved, with_tool, write_inputs }

// The lines of a letter's recipient, and those of its reply address.
fn addresses_in(path: Str) -> List<List<Text>> {
  saved(path)
    .split_text("</address>")
    .filter_map(part => part.cut_text("<address").1)
    .map(block => block.split_text("<div>")[1..].map(line => Text(line.trim_suffix("</div>"))))
}

table LineBreak | text: Str {
  lf            | "\n"
  cr            | "\r"
  cr_lf         | "\r\n"
}

table LineKind | text: Str {
  written      | "Weg 1"
  empty        | ""
  spaces       | " \t"
  unseen       | "\u{a0}\u{200b}"
}

data FurtherLine { line_break: LineBreak, kind: LineKind }
type FurtherLines = List<FurtherLine> where it.size <= 4

// A text that begins with `first`, and the lines that a reader should see of it.
fn multiline(first: Str, further: [FurtherLine]) -> (Text, List<Text>) {
  var typed = Text(first), seen: List<Text> = [first]
  for line in further {
    typed.add(line.line_break.text + line.kind.text)
    if line.kind is :written { seen.push(line.kind.text) }
  }

  (typed, seen)
}

test "a joint name, an address split by CR and a --reply-to each keep their lines" with scenarios {
  with_tool(() => {
    client = "A,\"Anna Muster\r\n\r\nPeter Muster\",\"Seestrasse 12\r8002 Zürich\",de,send"
    write_inputs(["A,a1,Cash,Konto,100"], [client])
    reply_to = "--reply-to 'Example Audit AG\nPostfach' --reply-to '8010 Zürich'"
    expect run_command(
      "{inputs_and_date} --seed 2026-year-end --bank Testbank {reply_to} --out pack"
    )
      == CommandResult {
        stdout: "Sampled 1 of 1 holdings, CHF 100.00 of 100.00.\n"
          + "Letters: 1. No-mail clients to follow up: 0.\n",
      }

    expect addresses_in("pack/letters/L0001.html") == [
      ["Anna Muster", "Peter Muster", "Seestrasse 12", "8002 Zürich"],
      ["Example Audit AG", "Postfach", "8010 Zürich"],
    ]
    expect saved("pack/record.txt").contains(": \"Example Audit AG\\nPostfach\", \"8010 Zürich\"\n")
  })
}

test "any line break starts a line of either address, and blank lines are left out" (
  further: [FurtherLines; 3],
) with scenarios {
  (name, name_lines) = multiline("Ann", further[0])
  (address, address_lines) = multiline("Postfach", further[1])
  (reply_to, reply_lines) = multiline("Audit AG", further[2])
  with_tool(() => {
    write_file(
      "mailing",
      mailing_file.replace("Ann Roth,\"Seeweg 1\n8001 Zürich\"", "\"{name}\",\"{address}\""),
    )
    options = "{command} --reply-to '{reply_to}' --seed 1"
    expect run_command("{options} --out pack").exit_code == 0
    expect run_command("{options} --replies pack/selection.csv --remind --out results").exit_code
      == 0
    given_first: List<Text> = ["Auditors", "Bern"]
    for page in ["pack/letters/L0001.html", "results/reminders/L0001.html"] {
      expect addresses_in(page) == [name_lines + address_lines, given_first + reply_lines]
    }

    expect columns_of(saved("pack/checklist.csv"), ["name"]) == [unicode.trim(name)]
  })
}

test "an address's lines are trimmed, and those of a name or a --reply-to aren't" with scenarios {
  with_tool(() => {
    client = "A,\"Anna Muster\n Peter Muster\",\"Seestrasse 12 \r\r 8002 Zürich\",de,send"
    write_inputs(["A,a1,Cash,Konto,100"], [client])
    expect run_command("{command} --reply-to 'Postfach \n 7' --seed 1 --out pack").exit_code == 0
    expect addresses_in("pack/letters/L0001.html") == [
      ["Anna Muster", " Peter Muster", "Seestrasse 12", "8002 Zürich"],
      ["Auditors", "Bern", "Postfach ", " 7"],
    ]
    expect columns_of(saved("pack/checklist.csv"), ["address"]) == ["Seestrasse 12, 8002 Zürich"]
  })
}
