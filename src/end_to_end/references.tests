// Each selected client has one reference, in their letter, in the lists and in the replies.
import csv
import server/scenarios { CommandResult, run_command, write_file }
import ../fixtures { Owner, heading_rows, replies_header, rows_of }
import ./harness {
  command, draw_from, example_draw, example_sampled, files_under, reminders_in, saved, with_example,
  with_tool, write_inputs,
}

const wrong_reference = "reference isn't this client's in this run"

// Has a reference with spaces around it, and one that's left empty.
const referenced_replies = """
  reference;client_id;holding_id;value_chf;confirmed_chf
  L0001;C1001;1001-20;1246000.00;
   L0002 ;C1002;1002-02;-350000.00;-350500.00
  ;C1002;1002-20;611400.00;611400.00
  L0003;C1003;1003-30;258654.00;258654.00
  L0004;C1005;1005-01;-1338.00;-1338.00
  L0004;C1005;1005-20;87930.00;87930.00
  F0001;C1004;1004-01;924000.00;924000.00
  F0001;C1004;1004-20;412366.50;
  """

type Filing = as_mailed | empty | lower_case | cut_short | first_letter | first_follow_up
data ReplyRow { filing: Filing, is_answered: Bool }

table reference_cell(filing: Filing, mailed: Str) -> Text {
  :as_mailed       | _ => mailed
  :empty           | _ => ""
  :lower_case      | _ => mailed.lower_ascii()
  :cut_short       | _ => mailed.first_bytes(4)
  :first_letter    | _ => "L0001"
  :first_follow_up | _ => "F0001"
}

// Draws from these clients' holdings, and returns the reference that the pack gives each of them.
// Each has a large holding that's sampled, and a zero one that isn't.
fn references_drawn(owners: [Owner], no_mail: [Owner], folder: Str) -> Map<Text, Text> {
  holdings =
    owners.map(owner => "{owner.name},large,cash,Account,1000000\n{owner.name},zero,cash,Account,0")
  clients = owners.map(
    owner => "{owner.name},Name,Street,en,{if no_mail.has(owner) { "no_mail" } else { "send" }}"
  )

  write_inputs(holdings, clients, ["cash,1000000,10,none"])
  expect run_command("{command} --seed 1 --out {folder}").exit_code == 0
  Map.of(csv.rows(saved("{folder}/selection.csv"), ';')[1..], row => (row[1], row[0]))
}

test "a long letter has its reference above the column names that head each page" with scenarios {
  with_tool(() => {
    holdings = List.filled_by(60, at => "A,H{(at + 1).zero_pad(2)},Cash,Konto {at + 1},100")
    expect draw_from(holdings, ["A,Anna Muster,Seestrasse 12,de,send"]) == CommandResult {
      stdout: "Sampled 60 of 60 holdings, CHF 6'000.00 of 6'000.00.\n"
        + "Letters: 1. No-mail clients to follow up: 0.\n",
    }

    page = saved("pack/letters/L0001.html")
    expect page.count("<td>Konto ") == 60 and page.count("<table>") == 1
    expect heading_rows(page) == [
      `<tr><th colspan="4">Referenz L0001</th></tr>`,
      `<tr><th>Position</th><th>Bezeichnung</th><th class="figure">Bestand</th>`
        + `<th class="figure">Wert in CHF</th></tr>`,
    ]
  })
}

test "each letter's table is headed by its own reference, in its language" with scenarios {
  with_tool(() => {
    holdings: List<Text> = [
      "A,a1,Cash,Konto,100",
      "B,b1,Cash,Compte,200",
      "C,c1,Cash,Conto,300",
      "D,d1,Cash,Account,-400",
    ]
    clients: List<Text> = [
      "A,Anna Muster,Seestrasse 12,de,send",
      "B,Luc Exemple,Rue du Lac 4,fr,send",
      "C,Giulia Esempio,Via Nassa 9,it,send",
      "D,Jane Example,1 Example Square,,send",
    ]
    expect draw_from(holdings, clients) == CommandResult {
      stdout: "Sampled 4 of 4 holdings, CHF 200.00 of 200.00.\n"
        + "Letters: 4. No-mail clients to follow up: 0.\n",
    }

    for (reference, heading) in [
      ("L0001", "Referenz L0001"),
      ("L0002", "Référence L0002"),
      ("L0003", "Riferimento L0003"),
      ("L0004", "Reference L0004"),
    ] {
      expect heading_rows(saved("pack/letters/{reference}.html"))[0]
        == "<tr><th colspan=\"4\">{heading}</th></tr>"
    }
  })
}

test "letters and follow-ups are each numbered by client id, alike in every list" with scenarios {
  with_tool(() => {
    holdings: List<Text> = [
      "E,e1,Cash,Account,500",
      "C,c2,Cash,Account,350",
      "A,a1,Cash,Account,100",
      "D,d1,Cash,Account,400",
      "C,c1,Cash,Account,300",
      "B,b1,Cash,Account,200",
      "B,b2,Cash,Account,0",
    ]
    clients: List<Text> = [
      "E,Client E,,en,no_mail",
      "D,Client D,Weg 4,en,send",
      "C,Client C,,en,no_mail",
      "B,Client B,Weg 2,en,send",
      "A,Client A,,en,no_mail",
    ]
    expect draw_from(holdings, clients) == CommandResult {
      stdout: "Sampled 6 of 7 holdings, CHF 1'850.00 of 1'850.00.\n"
        + "Letters: 2. No-mail clients to follow up: 3.\n",
    }

    expect rows_of(saved("pack/follow-up.csv")) == [
      "F0001;A;Client A;;;1;1;100.00;100.00;;;;",
      "F0002;C;Client C;;;2;2;650.00;650.00;;;;",
      "F0003;E;Client E;;;1;1;500.00;500.00;;;;",
    ]
    expect rows_of(saved("pack/checklist.csv")) == [
      "L0001;B;Client B;Weg 2;;2;1;200.00;200.00;;;;;",
      "L0002;D;Client D;Weg 4;;1;1;400.00;400.00;;;;;",
    ]
    expect rows_of(saved("pack/selection.csv")) == [
      "L0001;B;b1;Cash;Account;200.00;",
      "L0002;D;d1;Cash;Account;400.00;",
      "F0001;A;a1;Cash;Account;100.00;",
      "F0002;C;c1;Cash;Account;300.00;",
      "F0002;C;c2;Cash;Account;350.00;",
      "F0003;E;'e1;Cash;Account;500.00;",  // The sheets mark e1 as they do 1E5.
    ]
  })
}

test "a client who is marked for no mail after the draw doesn't shift the others' references"
    with scenarios {
  with_example(() => {
    expect run_command("{example_draw} --out pack").exit_code == 0
    write_file("mailing", saved("mailing").replace("Zürich\",de,send", "Zürich\",de,no_mail"))
    expect run_command("{example_draw} --replies pack/selection.csv --remind --out results")
      == CommandResult {
        exit_code: 1,
        stderr: "letterpack: pack/selection.csv: line 2: {wrong_reference}\n",
      }

    expect files_under("results").is_empty()
  })
}

test "a reference is checked on an unanswered extra, and without --remind" with scenarios {
  with_example(() => {
    write_file(
      "replies",
      """
        reference;client_id;holding_id;value_chf;confirmed_chf
        L0001;C1001;1001-20;1246000.00;1246000.00
        F0001;C1004;1004-01;924000.00;924000.00
        L0003;C1005;1005-20;87930.00;
        """,
    )
    expect run_command("{example_draw} --replies replies --out results")
      == CommandResult { exit_code: 1, stderr: "letterpack: replies: line 4: {wrong_reference}\n" }
    expect files_under("results").is_empty()
  })
}

test "a street that's corrected after the draw moves no reference" with scenarios {
  with_example(() => {
    write_file("mailing", saved("mailing").replace("Seestrasse 12", "Seestrasse 21"))
    write_file("replies", referenced_replies)
    expect run_command("{example_draw} --replies replies --remind --out results") == CommandResult {
      stdout: example_sampled
        + "Agreed: 3. Different: 1. Open: 3. Extra: 2.\n"
        + "Books too high: found CHF 500.00, projected 500.00, upper limit not yet known.\n"
        + "Books too low: found CHF 0.00, projected 0.00, upper limit not yet known.\n"
        + "Reminders: 2.\n",
    }

    expect reminders_in("results") == ["L0001.html", "L0003.html"]
    expect saved("results/reminders/L0001.html").contains("<div>Seestrasse 21</div>")
  })
}

test "whatever changes after the draw, replies are accepted just if each reference is its client's" (
  no_mail_then: List<Owner>,
  no_mail_now: List<Owner>,
  has_left: Owner?,
  rows: [ReplyRow?; 6],
  remind: Bool,
) with scenarios {
  with_tool(() => {
    mailed = references_drawn(Owner.all, no_mail_then, "then")
    owners = Owner.all.filter(owner => owner != has_left)
    current = references_drawn(owners, no_mail_now, "now")

    var file = "reference,{replies_header}", wrong_lines = List<Int>()
    for owner in owners {
      for at, holding in ["large,1000000", "zero,0"] {
        row = rows[2 * Int(owner) + at] else continue
        cell = reference_cell(row.filing, mailed[owner.name])
        file.add("{cell},{owner.name},{holding},{if row.is_answered { "5" } else { "" }}\n")
        if cell != "" and cell != current[owner.name] { wrong_lines.push(file.count("\n")) }
      }
    }

    write_file("replies", file)
    options = if remind { "--replies replies --remind" } else { "--replies replies" }
    ran = run_command("{command} --seed 1 {options} --out results")
    if wrong_lines.first() is some(line) {
      expect ran == CommandResult {
        exit_code: 1,
        stderr: "letterpack: replies: line {line}: {wrong_reference}\n",
      }

      expect files_under("results").is_empty()
    } else {
      expect ran.exit_code == 0
    }
  })
}
