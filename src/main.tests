// These tests run the real main on a simulated machine.
import unix
import server/scenarios {
  CommandResult, check_all_or_nothing, check_concurrent, read_file, run_command, write_file,
}
import ./fixtures { heading_rows, rows_of }

const plan_file = "category,interval,negative_interval,zero_every\ncash,1000000,10,none\n"

// Ann's first holding and Bo's overdraft are sure to be selected, and the rest all but sure not to.
const holdings_file = """
  client_id,holding_id,category,description,quantity,value_chf
  ann,A1,cash,Savings account,,1'000'000.00
  ann,A2,cash,Dollar account,USD 0.02,0.01
  bo,B1,cash,Overdraft,,-10
  cy,C1,cash,Closed account,,0
  """

const mailing_file = """
  client_id,name,address,language,mail,note
  ann,Ann Roth,"Seeweg 1
  8001 Zürich",de,send,Prefers mornings
  bo,Bo Keller,,,no_mail,Ask Mr Frei
  cy,Cy Moret,Genève,fr,send,
  """

const inputs_and_date = "--holdings holdings --mailing mailing --plan plan --as-of 2026-12-31"
const command = inputs_and_date + " --bank Testbank --reply-to Auditors --reply-to Bern"

fn with_tool(scene: fn()) {
  files: [(Str, [u8])] = [
    ("holdings", holdings_file),
    ("mailing", mailing_file),
    ("plan", plan_file),
  ]
  scenarios.run(main, autostart: false, files: files, scene)
}

fn saved(path: Str) -> Text { read_file(path) else panic("{path} wasn't saved") }

test "a draw is saved and summed up" with scenarios {
  with_tool(() => {
    expect run_command("{command} --seed 1 --out pack") == CommandResult {
      stdout: "Sampled 2 of 4 holdings, CHF 999'990.00 of 999'990.01.\n"
        + "Letters: 1. No-mail clients to follow up: 1.\n",
    }

    expect rows_of(saved("pack/worksheet.csv")).size == 4
    expect rows_of(saved("pack/reconciliation.csv")).last()
      == ";total;4;2;2;999990.01;999990.00;0.01"
  })
}

test "only a selected client who takes mail gets a letter" with scenarios {
  with_tool(() => {
    expect run_command("{command} --seed 1 --out pack").exit_code == 0
    page = saved("pack/letters/L0001.html")
    for text in [
      "Ann Roth", "Testbank", "per 31.12.2026", "Savings account", "USD 0.02",
      "<div>Auditors</div><div>Bern</div>",
    ] {
      expect page.contains(text)
    }

    for text in ["Keller", "Overdraft", "Moret", "Closed account", "mornings"] {
      expect not page.contains(text)
    }

    expect read_file("pack/letters/L0002.html") is none
    expect rows_of(saved("pack/checklist.csv")) == [
      "L0001;ann;Ann Roth;Seeweg 1, 8001 Zürich;Prefers mornings;2;1;1000000.01;1000000.00;;;;;",
    ]
    expect rows_of(saved("pack/follow-up.csv"))
      == ["F0001;bo;Bo Keller;;Ask Mr Frei;1;1;-10.00;-10.00;;;;"]
    expect rows_of(saved("pack/selection.csv"))
      == ["L0001;ann;A1;cash;Savings account;1000000.00;", "F0001;bo;B1;cash;Overdraft;-10.00;"]
  })
}

// Runs the command on these rows, with a plan that selects every holding of CHF 100 or more.
fn run_on(holdings: [Text], clients: [Text]) -> CommandResult {
  write_file(
    "holdings",
    "client_id,holding_id,category,description,value_chf\n{holdings.join("\n")}",
  )
  write_file("mailing", "client_id,name,address,language,mail\n{clients.join("\n")}")
  write_file("plan", "category,interval,negative_interval,zero_every\nCash,100,,none\n")
  run_command("{command} --seed year-end --out pack")
}

test "a long letter has its reference above the column names that head each page" with scenarios {
  with_tool(() => {
    holdings = List.filled_by(60, at => "A,H{(at + 1).zero_pad(2)},Cash,Konto {at + 1},100")
    expect run_on(holdings, ["A,Anna Muster,Seestrasse 12,de,send"]) == CommandResult {
      stdout: "Sampled 60 of 60 holdings, CHF 6'000.00 of 6'000.00.\n"
        + "Letters: 1. No-mail clients to follow up: 0.\n",
    }

    page = saved("pack/letters/L0001.html")
    expect page.count("<td>Konto ") == 60 and page.count("<table>") == 1
    expect heading_rows(page) == [
      `<tr><th colspan="4">Referenz L0001</th></tr>`,
      `<tr><th>Position</th><th>Bezeichnung</th><th class="figure">Bestand</th>`
        + `<th class="figure">Wert in CHF</th></tr>`,
    ]
  })
}

test "each letter's table is headed by its own reference, in its language" with scenarios {
  with_tool(() => {
    holdings: List<Text> = [
      "A,a1,Cash,Konto,100",
      "B,b1,Cash,Compte,200",
      "C,c1,Cash,Conto,300",
      "D,d1,Cash,Account,-400",
    ]
    clients: List<Text> = [
      "A,Anna Muster,Seestrasse 12,de,send",
      "B,Luc Exemple,Rue du Lac 4,fr,send",
      "C,Giulia Esempio,Via Nassa 9,it,send",
      "D,Jane Example,1 Example Square,,send",
    ]
    expect run_on(holdings, clients) == CommandResult {
      stdout: "Sampled 4 of 4 holdings, CHF 200.00 of 200.00.\n"
        + "Letters: 4. No-mail clients to follow up: 0.\n",
    }

    for (reference, heading) in [
      ("L0001", "Referenz L0001"),
      ("L0002", "Référence L0002"),
      ("L0003", "Riferimento L0003"),
      ("L0004", "Reference L0004"),
    ] {
      expect heading_rows(saved("pack/letters/{reference}.html"))[0]
        == "<tr><th colspan=\"4\">{heading}</th></tr>"
    }
  })
}

test "letters and follow-ups are each numbered by client id, alike in every list" with scenarios {
  with_tool(() => {
    holdings: List<Text> = [
      "E,e1,Cash,Account,500",
      "C,c2,Cash,Account,350",
      "A,a1,Cash,Account,100",
      "D,d1,Cash,Account,400",
      "C,c1,Cash,Account,300",
      "B,b1,Cash,Account,200",
      "B,b2,Cash,Account,0",
    ]
    clients: List<Text> = [
      "E,Client E,,en,no_mail",
      "D,Client D,Weg 4,en,send",
      "C,Client C,,en,no_mail",
      "B,Client B,Weg 2,en,send",
      "A,Client A,,en,no_mail",
    ]
    expect run_on(holdings, clients) == CommandResult {
      stdout: "Sampled 6 of 7 holdings, CHF 1'850.00 of 1'850.00.\n"
        + "Letters: 2. No-mail clients to follow up: 3.\n",
    }

    expect rows_of(saved("pack/follow-up.csv")) == [
      "F0001;A;Client A;;;1;1;100.00;100.00;;;;",
      "F0002;C;Client C;;;2;2;650.00;650.00;;;;",
      "F0003;E;Client E;;;1;1;500.00;500.00;;;;",
    ]
    expect rows_of(saved("pack/checklist.csv")) == [
      "L0001;B;Client B;Weg 2;;2;1;200.00;200.00;;;;;",
      "L0002;D;Client D;Weg 4;;1;1;400.00;400.00;;;;;",
    ]
    expect rows_of(saved("pack/selection.csv")) == [
      "L0001;B;b1;Cash;Account;200.00;",
      "L0002;D;d1;Cash;Account;400.00;",
      "F0001;A;a1;Cash;Account;100.00;",
      "F0002;C;c1;Cash;Account;300.00;",
      "F0002;C;c2;Cash;Account;350.00;",
      "F0003;E;'e1;Cash;Account;500.00;",  // The sheets mark e1 as they do 1E5.
    ]
  })
}

// The hash and the starts were worked out with Python's hashlib.
test "the record has the seed, the plan, the starts and the totals" with scenarios {
  with_tool(() => {
    expect run_command("{command} --seed 1 --out pack").exit_code == 0
    lines = saved("pack/record.txt").lines().map(line => line.words().list().join(" "))
    for line in [
      `Seed, as a JSON string: "1"`,
      "SHA-256 of the plan: cb6d0fe9c0f551c78cc7c26d063cd6b3312058367b0cd056e790c0ee9f3270ee",
      "cash 1000000.00 10.00 none",
      "cash positive 724829.98 2 1",
      "cash negative 2.50 1 1",
      "cash zero none 1 0",
      "sampled 2 999'990.00",
      "unsampled 2 0.01",
      "whole 4 999'990.01",
    ] {
      expect lines.has(line)
    }
  })
}

const example = embed "../example/"

// This holds the wording, the style and the column headings still. After changing one on purpose,
// write example/pack again with the command in README.md, and read the diff.
test "the example gives the pack that's kept with it" with scenarios {
  with_tool(() => {
    for (name, contents) in example {
      if not name.starts_with("pack/") { write_file(name.trim_suffix(".csv"), contents) }
    }

    arguments = "--holdings holdings --mailing mailing --plan plan --seed 2026-year-end "
      + `--as-of 2026-12-31 --bank "Example Private Bank" `
      + `--reply-to "Example Audit AG" --reply-to "8010 Zürich" --out pack`
    expect run_command(arguments) == CommandResult {
      stdout: "Sampled 7 of 14 holdings, CHF 2'489'682.50 of 3'574'535.10.\n"
        + "Letters: 4. No-mail clients to follow up: 1.\n",
    }

    for (name, contents) in example {
      if name.starts_with("pack/") { expect saved(name) == contents.utf8() }
    }
  })
}

test "a file with no holdings gives an empty pack" with scenarios {
  with_tool(() => {
    write_file("holdings", holdings_file.lines()[0])
    expect run_command("{command} --seed 1 --out pack").stdout
      .starts_with("Sampled 0 of 0 holdings")
    expect rows_of(saved("pack/reconciliation.csv")) == [";total;0;0;0;0.00;0.00;0.00"]
  })
}

test "mailing instructions don't change the draw" with scenarios {
  with_tool(() => {
    expect run_command("{command} --seed 1 --out first").exit_code == 0
    write_file("mailing", mailing_file.replace(",send,", ",no_mail,"))
    expect run_command("{command} --seed 1 --out second").exit_code == 0
    expect saved("second/worksheet.csv") == saved("first/worksheet.csv")
    expect read_file("second/letters/L0001.html") is none
    expect rows_of(saved("second/follow-up.csv")).size == 2
  })
}

test "a mistake names its file and line, and nothing is saved" with scenarios {
  with_tool(() => {
    write_file("holdings", "{holdings_file}\ncy,C2,gold,Bar,,5")
    expect run_command("{command} --seed 1 --out pack") == CommandResult {
      exit_code: 1,
      stderr: "letterpack: holdings: line 6: the plan has no category gold\n",
    }

    expect read_file("pack/worksheet.csv") is none
  })
}

test "a mistake in the plan or the instructions names that file" with scenarios {
  with_tool(() => {
    write_file("mailing", mailing_file.replace("no_mail", "hold"))
    expect run_command("{command} --seed 1 --out pack") == CommandResult {
      exit_code: 1,
      stderr: "letterpack: mailing: line 4: mail has to be send or no_mail\n",
    }

    write_file("plan", plan_file.replace("1000000", "0"))
    expect run_command("{command} --seed 1 --out pack") == CommandResult {
      exit_code: 1,
      stderr: "letterpack: plan: line 2: interval has to be above zero\n",
    }
  })
}

test "an honest cell that looks like two rows is read once its lines are joined" with scenarios {
  with_tool(() => {
    clients: List<Text> = ["A,Anna Muster,Seestrasse 12,de,send"]
    expect run_on(["A,a1,Cash,\"Gold bars, fine\nnos. 1, 2, 3, 4\",500"], clients)
      == CommandResult {
        exit_code: 1,
        stderr: "letterpack: holdings: line 2: a cell seems to contain other rows, "
          + "so look for a stray quote, or join the cell's lines\n",
      }

    expect files_under("pack").is_empty()
    expect run_on([`A,a1,Cash,"Gold bars, fine, nos. 1, 2, 3, 4",500`], clients) == CommandResult {
      stdout: "Sampled 1 of 1 holdings, CHF 500.00 of 500.00.\n"
        + "Letters: 1. No-mail clients to follow up: 0.\n",
    }

    expect saved("pack/letters/L0001.html").contains("<td>Gold bars, fine, nos. 1, 2, 3, 4</td>")
  })
}

test "an address with many commas needn't have its lines joined" with scenarios {
  with_tool(() => {
    (street, town) = ("Flat 4, Tower 2, 18 Example Road", "Wan Chai, Hong Kong, China")
    client = "A,Jane Example,\"{street}\n{town}\",en,send"
    expect run_on(["A,a1,Cash,Account,500"], [client]) == CommandResult {
      stdout: "Sampled 1 of 1 holdings, CHF 500.00 of 500.00.\n"
        + "Letters: 1. No-mail clients to follow up: 0.\n",
    }

    expect saved("pack/letters/L0001.html").contains("<div>{street}</div><div>{town}</div>")
  })
}

test "a wrong option or a missing file exits with 2" with scenarios {
  with_tool(() => {
    expect run_command("{command} --out pack").exit_code == 2
    expect run_command("{command.replace("12-31", "02-30")} --seed 1 --out pack").exit_code == 2
    expect run_command(
      "{command.replace(" --reply-to Auditors --reply-to Bern", "")} --seed 1 --out pack"
    ).exit_code == 2
    expect run_command("{command} --seed= --out pack").exit_code == 2
    expect run_command("{command.replace("plan plan", "plan gone")} --seed 1 --out pack")
      == CommandResult { exit_code: 2, stderr: "letterpack: gone: no such file or folder\n" }
  })
}

test "a second file or seed doesn't silently take the place of the first" with scenarios {
  (option, value) =
    each(("--holdings", "holdings"), ("--mailing", "mailing"), ("--plan", "plan"), ("--seed", "2"))
  with_tool(() => {
    expect run_command("{command} --seed 1 {option} {value} --out pack") == CommandResult {
      exit_code: 2,
      stderr: "letterpack: {option} was given twice (see --help)\n",
    }
  })
}

test "a seed that's typed in Latin-1 is refused" with scenarios {
  with_tool(() => {
    seed = system.decode_file_name(concat(["Pr", [0xfc], "fung"]))
    expect run_command("{command} --seed {seed} --out pack")
      == CommandResult { exit_code: 2, stderr: "letterpack: --seed: isn't UTF-8 (see --help)\n" }
  })
}

type Keystroke = letter | space | umlaut | emoji | latin_1 | half_an_umlaut | private_use
type Keystrokes = List<Keystroke> where it.size <= 4

fn bytes_of(keystroke: Keystroke) -> List<u8> {
  match keystroke {
    :letter => concat(["a"])
    :space => concat([" "])
    :umlaut => concat(["ü"])
    :emoji => concat(["🎲"])
    :latin_1 => [0xfc]
    :half_an_umlaut => [0xc3]
    :private_use => concat(["\u{10fefc}"])  // This is how an argument's byte 0xfc is escaped.
  }
}

test "an option's text reaches the pack just as it was typed, or is refused" (
  keystrokes: Keystrokes,
) with scenarios {
  (option, file) = each(
    ("--seed", "record.txt"),
    ("--bank", "letters/L0001.html"),
    ("--reply-to", "letters/L0001.html"),
  )
  typed = concat(["(", keystrokes.flat_map(bytes_of), ")"])
  with_tool(() => {
    arguments = ["--seed", "--bank", "--reply-to"].map(name => if name == option {
      "{name} '{system.decode_file_name(typed)}'"
    } else {
      "{name} x"
    })

    exit_code = run_command("{inputs_and_date} {arguments.join(" ")} --out pack").exit_code
    if keystrokes.all(keystroke => keystroke is :letter | :space | :umlaut | :emoji) {
      expect exit_code == 0
    }

    if exit_code == 0 {
      expect saved("pack/{file}").bytes.contains(typed)
    } else {
      expect exit_code == 2
    }
  })
}

test "an earlier pack is never replaced" with scenarios {
  with_tool(() => {
    expect run_command("{command} --seed 1 --out pack").exit_code == 0
    first = saved("pack/worksheet.csv")
    expect run_command("{command} --seed 2 --out pack") == CommandResult {
      exit_code: 3,
      stderr: "letterpack: can't save the pack: \"pack\": it already exists\n",
    }

    expect saved("pack/worksheet.csv") == first
  })
}

test "the output can't be an input, or in a folder that's missing" with scenarios {
  with_tool(() => {
    expect run_command("{command} --seed 1 --out holdings").exit_code == 3
    expect saved("holdings") == holdings_file
    expect run_command("{command} --seed 1 --out gone/pack") == CommandResult {
      exit_code: 3,
      stderr: "letterpack: can't save the pack: \"gone/pack\": no such file or folder\n",
    }
  })
}

fn unfinished_files() -> List<Text> {
  names = scenarios.main_host().edit_disk(disk => disk.files.keys())
  names.filter(name => name.contains(".partial-tree-of-pack"))
}

test "the client data that a killed run left is removed by the next" with scenarios {
  with_tool(() => {
    scenarios.set_disk_fault(:slow(1s))
    run = scenarios.start_command("{command} --seed 1 --out pack")
    scenarios.wait_for(10m, () => unfinished_files().any(name => name.ends_with("checklist.csv")))
    run.signal(:kill)
    scenarios.set_disk_fault(:ok)
    expect unfinished_files().any(name => name.ends_with("L0001.html"))
    expect run_command("{command} --seed 1 --out pack").exit_code == 0
    expect unfinished_files().is_empty()
  })
}

test "Ctrl-C leaves no client data behind" with scenarios {
  with_tool(() => {
    scenarios.set_disk_fault(:slow(100ms))
    run = scenarios.start_command("{command} --seed 1 --out pack")
    scenarios.wait_for(10m, () => unfinished_files().any(name => name.ends_with("L0001.html")))
    run.signal(:int)
    expect run.wait_for_exit(1m) == 130
    expect unfinished_files().is_empty()
    expect read_file("pack/record.txt") is none
  })
}

type Ticks = Int where 0 <= it <= 100

fn files_under(folder: Str) -> Map<Text, List<u8>> {
  var found = Map<Text, List<u8>>()
  for path, contents in scenarios.main_host().edit_disk(disk => disk.files) {
    if path.cut_text("{folder}/").1 is some(name) { found[name] = contents }
  }

  found
}

test "whenever a run is asked to stop, it leaves the whole pack or nothing" (ticks: Ticks)
    with scenarios {
  signal: unix.SignalKind = each(:int, :term, :hup)
  with_tool(() => {
    expect run_command("{command} --seed 1 --out whole").exit_code == 0
    scenarios.set_disk_fault(:slow(100ms), optional: true)
    run = scenarios.start_command("{command} --seed 1 --out pack")
    _ = run.wait_for_exit(100ms * ticks)
    run.signal(signal)
    expect run.wait_for_exit(1m) is not none
    expect unfinished_files().is_empty()
    expect files_under("pack").is_empty() or files_under("pack") == files_under("whole")
  })
}

test "whatever fails, the pack is whole or isn't there" with scenarios {
  with_tool(() => check_all_or_nothing("{command} --seed 1 --out pack"))
}

test "two draws into one folder are never mixed" with scenarios {
  with_tool(
    () => check_concurrent("{command} --seed 1 --out pack", "{command} --seed 2 --out pack", busy: [
      "busy",
    ])
  )
}
