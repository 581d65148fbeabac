// These tests run the real main on a simulated machine.
import server/scenarios { CommandResult, run_command, write_file }
import ./end_to_end/harness {
  cells, command, evaluate_example, example_draw, example_drawn, example_sampled, files_under,
  holdings_file, inputs_and_date, reminders_in, replies_header, saved, with_example, with_tool,
  write_inputs,
}
import ./fixtures { rows_of }

test "a wrong option or a missing file exits with 2" with scenarios {
  with_tool(() => {
    expect run_command("{command} --out pack").exit_code == 2
    expect run_command("{command.replace("12-31", "02-30")} --seed 1 --out pack").exit_code == 2
    expect run_command(
      "{command.replace(" --reply-to Auditors --reply-to Bern", "")} --seed 1 --out pack"
    ).exit_code == 2
    expect run_command("{command} --seed= --out pack").exit_code == 2
    expect run_command("{command.replace("plan plan", "plan gone")} --seed 1 --out pack")
      == CommandResult { exit_code: 2, stderr: "letterpack: gone: no such file or folder\n" }
  })
}

test "a second file or seed doesn't silently take the place of the first" with scenarios {
  (option, value) =
    each(("--holdings", "holdings"), ("--mailing", "mailing"), ("--plan", "plan"), ("--seed", "2"))
  with_tool(() => {
    expect run_command("{command} --seed 1 {option} {value} --out pack") == CommandResult {
      exit_code: 2,
      stderr: "letterpack: {option} was given twice (see --help)\n",
    }
  })
}

test "a seed that's typed in Latin-1 is refused" with scenarios {
  with_tool(() => {
    seed = system.decode_file_name(concat(["Pr", [0xfc], "fung"]))
    expect run_command("{command} --seed {seed} --out pack")
      == CommandResult { exit_code: 2, stderr: "letterpack: --seed: isn't UTF-8 (see --help)\n" }
  })
}

type Keystroke = letter | space | umlaut | emoji | latin_1 | half_an_umlaut | private_use
type Keystrokes = List<Keystroke> where it.size <= 4

fn bytes_of(keystroke: Keystroke) -> List<u8> {
  match keystroke {
    :letter => concat(["a"])
    :space => concat([" "])
    :umlaut => concat(["ü"])
    :emoji => concat(["🎲"])
    :latin_1 => [0xfc]
    :half_an_umlaut => [0xc3]
    :private_use => concat(["\u{10fefc}"])  // This is how an argument's byte 0xfc is escaped.
  }
}

test "an option's text reaches the pack just as it was typed, or is refused" (
  keystrokes: Keystrokes,
) with scenarios {
  (option, file) = each(
    ("--seed", "record.txt"),
    ("--bank", "letters/L0001.html"),
    ("--reply-to", "letters/L0001.html"),
  )
  typed = concat(["(", keystrokes.flat_map(bytes_of), ")"])
  with_tool(() => {
    arguments = ["--seed", "--bank", "--reply-to"].map(name => if name == option {
      "{name} '{system.decode_file_name(typed)}'"
    } else {
      "{name} x"
    })

    exit_code = run_command("{inputs_and_date} {arguments.join(" ")} --out pack").exit_code
    if keystrokes.all(keystroke => keystroke is :letter | :space | :umlaut | :emoji) {
      expect exit_code == 0
    }

    if exit_code == 0 {
      expect saved("pack/{file}").bytes.contains(typed)
    } else {
      expect exit_code == 2
    }
  })
}

const limits: [Str] = ["category", "too_high_upper_limit_chf", "too_low_upper_limit_chf"]
const differences: [Str] = ["holding_id", "status", "difference_chf", "projected_chf"]

test "an untouched selection.csv leaves every holding open, and the pack as it is" with scenarios {
  with_example(() => {
    expect run_command("{example_draw} --out pack") == CommandResult { stdout: example_drawn }

    pack_files = files_under("pack")
    expect run_command("{example_draw} --replies pack/selection.csv --out first") == CommandResult {
      stdout: example_sampled
        + "Agreed: 0. Different: 0. Open: 7. Extra: 0.\n"
        + "Books too high: found CHF 0.00, projected 0.00, upper limit not yet known.\n"
        + "Books too low: found CHF 0.00, projected 0.00, upper limit not yet known.\n",
    }

    expect files_under("first").keys().sorted() == ["evaluation.csv", "record.txt", "results.csv"]
    expect rows_of(saved("first/results.csv"))
      == rows_of(saved("pack/selection.csv")).map(row => "{row};open;;")
    expect cells("first/evaluation.csv", ["scope", "open", "open_chf"]).last()
      == "total;7;2489682.50"
    expect cells("first/evaluation.csv", limits)
      == ["Cash;;", "Precious metals;;", "Securities;;", ";;"]
    expect run_command("{example_draw} --replies pack/selection.csv --out pack").exit_code == 3
    expect files_under("pack") == pack_files
  })
}

test "replies to letters and follow-ups are projected, and give upper limits" with scenarios {
  with_example(() => {
    write_file(
      "replies",
      """
        reference;client_id;holding_id;category;description;value_chf;confirmed_chf
        L0001;C1001;'1001-20;Securities;Alpen Holding AG N;1246000;1'240'000.00
        L0002;C1002;'1002-02;Cash;Crédit lombard;-350000;-350500
        L0002;C1002;1002-20;;;611400;611500
        L0003;C1003;'1003-01;Cash;Conto corrente CHF;0;25
        L0003;C1003;'1003-30;Precious metals;Conto metalli oro;258654;258654
        L0004;C1005;'1005-01;Cash;Current account GBP;-1338;-1300
        F0001;C1004;'1004-01;Cash;Current account USD;924000;924000
        F0001;C1004;'1004-20;Securities;Global Equity Fund;412366.5;400000
        """,
    )
    expect run_command("{example_draw} --replies replies --out second") == CommandResult {
      stdout: example_sampled
        + "Agreed: 2. Different: 5. Open: 0. Extra: 1.\n"
        + "Books too high: found CHF 18'866.50, projected 36'489.10, upper limit 3'058'980.93.\n"
        + "Books too low: found CHF 163.00, projected 188.00, upper limit 3'000'225.50.\n",
    }

    expect cells("second/results.csv", differences) == [
      "'1001-20;different;6000.00;6000.00",
      "'1002-02;different;500.00;500.00",
      "'1003-01;different;-25.00;-50.00",
      "'1003-30;agreed;0.00;0.00",
      "'1005-01;different;-38.00;-38.00",
      "'1004-01;agreed;0.00;0.00",
      "'1004-20;different;12366.50;29989.10",
      "'1002-20;extra;-100.00;-100.00",
    ]
    expect rows_of(saved("second/results.csv")).last()
      == "L0002;C1002;'1002-20;Securities;Obligations 1.5% 2031;611400.00;611500.00;extra;-100.00;-100.00"
    expect cells("second/evaluation.csv", limits) == [
      "Cash;1500500.00;1500125.50",
      "Precious metals;750000.00;750000.00",
      "Securities;3058480.93;3000100.00",
      ";3058980.93;3000225.50",
    ]
  })
}

test "an open holding withholds the limits of its category and the whole" with scenarios {
  with_example(() => {
    write_file(
      "replies",
      """
        holding_id,client_id,confirmed_chf,value_chf
        1004-20,C1004,0,412366.50
        1005-01,C1005,-1338.00,-1338.00
        1004-01,C1004,924000.00,924000.00
        1001-01,C1001,,182340.15
        1001-30,C1001,151200.00,151200.00
        1002-02,C1002,-350000.00,-350000.00
        1001-20,C1001,1246000.00,1246000.00
        1003-30,C1003,258654.00,258654.00
        """,
    )
    expect run_command("{example_draw} --replies replies --out results") == CommandResult {
      stdout: example_sampled
        + "Agreed: 5. Different: 1. Open: 1. Extra: 1.\n"
        + "Books too high: found CHF 412'366.50, projected 1'000'000.00, upper limit not yet known.\n"
        + "Books too low: found CHF 0.00, projected 0.00, upper limit not yet known.\n",
    }

    statuses = cells("results/results.csv", ["holding_id", "status"])
    expect statuses.has("'1003-01;open") and statuses.has("'1001-30;extra")
    expect not saved("results/results.csv").contains("1001-01")
    expect cells("results/evaluation.csv", limits)
      == ["Cash;;", "Precious metals;750000.00;750000.00", "Securities;4750000.00;3000000.00", ";;"]
  })
}

test "the whole's limit ranks the differences of all categories together" with scenarios {
  with_tool(() => {
    holdings = List.filled_by(8, at => "K{at + 1},b{at + 1},Bonds,Position,150000000.00")
      + List.filled_by(8, at => "K{at + 1},l{at + 1},Loans,Position,-30000000.00")
    clients = List.filled_by(8, at => {
      mail = if at == 2 { "no_mail" } else { "send" }
      "K{at + 1},Client {at + 1},Weg {at + 1},de,{mail}"
    })

    write_inputs(holdings, clients, ["Bonds,200000000,,none", "Loans,900000000,80000000,none"])
    write_file(
      "replies",
      """
        client_id,holding_id,value_chf,confirmed_chf
        K1,b1,150000000.00,149999900.00
        K2,b2,150000000.00,75000000.00
        K3,b3,150000000.00,149999999.99
        K5,b5,150000000.00,149997000.00
        K6,b6,150000000.00,149999600.00
        K7,b7,150000000.00,150000000.00
        K3,l3,-30000000.00,-30000300.00
        K6,l6,-30000000.00,-30030000.00
        K8,l8,-30000000.00,-30000010.00
        """,
    )
    expect run_command("{command} --seed year-end --replies replies --out results")
      == CommandResult {
        stdout: "Sampled 9 of 16 holdings, CHF 810'000'000.00 of 960'000'000.00.\n"
          + "Agreed: 1. Different: 8. Open: 0. Extra: 0.\n"
          + "Books too high: found CHF 75'033'810.01, projected 100'085'493.37, upper limit 775'131'897.41.\n"
          + "Books too low: found CHF 0.00, projected 0.00, upper limit 600'000'000.00.\n",
      }

    expect cells("results/evaluation.csv", limits[..2])
      == ["Bonds;775007165.39", "Loans;240141278.94", ";775131897.41"]
  })
}

test "the holdings 007 and 7 are told apart, and their differences don't offset" with scenarios {
  with_tool(() => {
    write_inputs(
      ["A,007,Cash,Account,900.00", "A,7,Cash,Account,1100.00", "B,z,Cash,Account,0.00"],
      ["A,Anna Muster,Weg 1,de,send", "B,Sample Trust,,en,no_mail"],
      ["Cash,1000,,1"],
    )
    write_file(
      "replies",
      """
        client_id;holding_id;value_chf;confirmed_chf
        A;'007;900.00;850.00
        A;7;1100.00;1150.00
        B;z;0.00;0
        """,
    )
    expect run_command("{command} --seed year-end --replies replies --out results")
      == CommandResult {
        stdout: "Sampled 3 of 3 holdings, CHF 2'000.00 of 2'000.00.\n"
          + "Agreed: 1. Different: 2. Open: 0. Extra: 0.\n"
          + "Books too high: found CHF 50.00, projected 50.00, upper limit 50.00.\n"
          + "Books too low: found CHF 50.00, projected 50.00, upper limit 50.00.\n",
      }

    expect cells("results/results.csv", differences)
      == ["'007;different;50.00;50.00", "7;different;-50.00;-50.00", "z;agreed;0.00;0.00"]
  })
}

test "replies that are missing, unnamed or given twice exit with 2" with scenarios {
  option = each("--replies gone", "--replies=", "--replies replies --replies replies")
  with_tool(() => {
    write_file("replies", replies_header)
    expect run_command("{command} --seed 1 {option} --out results").exit_code == 2
    expect files_under("results").is_empty()
  })
}

test "a file with no holdings has only a total, whose figures are zero" with scenarios {
  with_tool(() => {
    write_file("holdings", holdings_file.lines()[0])
    write_file("replies", replies_header)
    expect run_command("{command} --seed 1 --replies replies --out results").exit_code == 0
    expect rows_of(saved("results/evaluation.csv")) == [";total;0;0;0" + ";0.00".repeat(9)]
  })
}

// Only the no-mail client has answered.
const early_replies = """
  C1001,1001-20,1246000.00,
  C1002,1002-02,-350000.00,
  C1003,1003-01,0.00,
  C1003,1003-30,258654.00,
  C1005,1005-01,-1338.00,
  C1004,1004-01,924000.00,924000.00
  C1004,1004-20,412366.50,412366.50
  """

// C1002 has answered only for an extra, and C1003 for one of two sampled holdings. C1005's
// unanswered holding wasn't sampled.
const later_replies = """
  C1001,1001-20,1246000.00,1240000.00
  C1002,1002-20,611400.00,611400.00
  C1003,1003-01,0.00,
  C1003,1003-30,258654.00,258654.00
  C1005,1005-01,-1338.00,-1338.00
  C1005,1005-20,87930.00,
  C1004,1004-01,924000.00,924000.00
  C1004,1004-20,412366.50,412366.50
  """

test "each reminder differs from the pack's letter by one line, in its language" with scenarios {
  with_example(() => {
    expect run_command("{example_draw} --out pack").exit_code == 0
    pack_files = files_under("pack")
    expect evaluate_example(early_replies, "--remind --out early") == CommandResult {
      stdout: example_sampled
        + "Agreed: 2. Different: 0. Open: 5. Extra: 0.\n"
        + "Books too high: found CHF 0.00, projected 0.00, upper limit not yet known.\n"
        + "Books too low: found CHF 0.00, projected 0.00, upper limit not yet known.\n"
        + "Reminders: 4.\n",
    }

    expect files_under("early").size == 3 + 4
    for (name, sentence) in [
      ("L0001.html", "Erinnerung. Ihre Antwort steht noch aus."),
      ("L0002.html", "Rappel. Nous attendons encore votre réponse."),
      ("L0003.html", "Promemoria. Attendiamo ancora la Sua risposta."),
      ("L0004.html", "Reminder. We are still waiting for your reply."),
    ] {
      expect saved("early/reminders/{name}")
        == saved("pack/letters/{name}").replace("<h1>", "<p><b>{sentence}</b></p>\n<h1>")
    }

    expect files_under("pack") == pack_files
  })
}

test "later replies leave fewer reminders, which keep their names and their bytes" with scenarios {
  with_example(() => {
    expect evaluate_example(early_replies, "--remind --out early").exit_code == 0
    expect evaluate_example(later_replies, "--remind --out later") == CommandResult {
      stdout: example_sampled
        + "Agreed: 4. Different: 1. Open: 2. Extra: 1.\n"
        + "Books too high: found CHF 6'000.00, projected 6'000.00, upper limit not yet known.\n"
        + "Books too low: found CHF 0.00, projected 0.00, upper limit not yet known.\n"
        + "Reminders: 2.\n",
    }

    expect reminders_in("later") == ["L0002.html", "L0003.html"]
    for name in reminders_in("later") {
      expect saved("later/reminders/{name}") == saved("early/reminders/{name}")
    }
  })
}

test "--remind adds the reminders and their number, and changes nothing else" with scenarios {
  with_example(() => {
    reminded = evaluate_example(later_replies, "--remind --out later")
    plain = evaluate_example(later_replies, "--out plain")
    expect plain.exit_code == 0 and reminded.stdout == "{plain.stdout}Reminders: 2.\n"
    var others = files_under("later")
    others.retain((name, _) => not name.starts_with("reminders/"))
    expect others.size == 3 and others == files_under("plain")
  })
}

test "once everyone has answered, there's no reminders folder" with scenarios {
  rows = """
    C1001,1001-20,1246000.00,1240000.00
    C1002,1002-02,-350000.00,-350000.00
    C1003,1003-01,0.00,0
    C1003,1003-30,258654.00,258654.00
    C1005,1005-01,-1338.00,0
    C1004,1004-01,924000.00,924000.00
    C1004,1004-20,412366.50,412366.50
    """
  with_example(() => {
    expect evaluate_example(rows, "--remind --out results") == CommandResult {
      stdout: example_sampled
        + "Agreed: 5. Different: 2. Open: 0. Extra: 0.\n"
        + "Books too high: found CHF 6'000.00, projected 6'000.00, upper limit 3'006'000.00.\n"
        + "Books too low: found CHF 1'338.00, projected 1'338.00, upper limit 3'001'338.00.\n"
        + "Reminders: 0.\n",
    }

    expect files_under("results").keys().sorted() == ["evaluation.csv", "record.txt", "results.csv"]
    folders = scenarios.main_host().edit_disk(disk => disk.folders.keys())
    expect folders.filter(name => name.contains("results")) == ["results"]
  })
}

test "a no-mail client's open holdings call for no reminder" with scenarios {
  with_example(() => {
    expect run_command("{example_draw} --out pack").exit_code == 0
    expect run_command("{example_draw} --replies pack/selection.csv --remind --out first").stdout
      .ends_with("\nReminders: 4.\n")
    expect cells("first/results.csv", ["reference", "status"]).has("F0001;open")
    expect reminders_in("first") == ["L0001.html", "L0002.html", "L0003.html", "L0004.html"]
  })
}

test "--remind without --replies, with a value or given twice exits with 2" with scenarios {
  (options, message) = each(
    ("--remind", "--remind needs --replies"),
    ("--replies replies --remind=no", "--remind doesn't take a value"),
    ("--replies replies --remind --remind", "--remind was given twice"),
  )
  with_example(() => {
    expect run_command("{example_draw} {options} --out results")
      == CommandResult { exit_code: 2, stderr: "letterpack: {message} (see --help)\n" }
    expect files_under("results").is_empty()
  })
}
