// What a draw prints, and the letters and lists that it saves.
import server/scenarios { CommandResult, read_file, run_command, write_file }
import ../fixtures { rows_of }
import ./harness {
  command, example, example_drawn, holdings_file, mailing_file, saved, with_example, with_tool,
}

test "a draw is saved and summed up" with scenarios {
  with_tool(() => {
    expect run_command("{command} --seed 1 --out pack") == CommandResult {
      stdout: "Sampled 2 of 4 holdings, CHF 999'990.00 of 999'990.01.\n"
        + "Letters: 1. No-mail clients to follow up: 1.\n",
    }

    expect rows_of(saved("pack/worksheet.csv")).size == 4
    expect rows_of(saved("pack/reconciliation.csv")).last()
      == ";total;4;2;2;999990.01;999990.00;0.01"
  })
}

test "only a selected client who takes mail gets a letter" with scenarios {
  with_tool(() => {
    expect run_command("{command} --seed 1 --out pack").exit_code == 0
    page = saved("pack/letters/L0001.html")
    for text in [
      "Ann Roth", "Testbank", "per 31.12.2026", "Savings account", "USD 0.02",
      "<div>Auditors</div><div>Bern</div>",
    ] {
      expect page.contains(text)
    }

    for text in ["Keller", "Overdraft", "Moret", "Closed account", "mornings"] {
      expect not page.contains(text)
    }

    expect read_file("pack/letters/L0002.html") is none
    expect rows_of(saved("pack/checklist.csv")) == [
      "L0001;ann;Ann Roth;Seeweg 1, 8001 Zürich;Prefers mornings;2;1;1000000.01;1000000.00;;;;;",
    ]
    expect rows_of(saved("pack/follow-up.csv"))
      == ["F0001;bo;Bo Keller;;Ask Mr Frei;1;1;-10.00;-10.00;;;;"]
    expect rows_of(saved("pack/selection.csv"))
      == ["L0001;ann;A1;cash;Savings account;1000000.00;", "F0001;bo;B1;cash;Overdraft;-10.00;"]
  })
}

test "mailing instructions don't change the draw" with scenarios {
  with_tool(() => {
    expect run_command("{command} --seed 1 --out first").exit_code == 0
    write_file("mailing", mailing_file.replace(",send,", ",no_mail,"))
    expect run_command("{command} --seed 1 --out second").exit_code == 0
    expect saved("second/worksheet.csv") == saved("first/worksheet.csv")
    expect read_file("second/letters/L0001.html") is none
    expect rows_of(saved("second/follow-up.csv")).size == 2
  })
}

test "a file with no holdings gives an empty pack" with scenarios {
  with_tool(() => {
    write_file("holdings", holdings_file.lines()[0])
    expect run_command("{command} --seed 1 --out pack").stdout
      .starts_with("Sampled 0 of 0 holdings")
    expect rows_of(saved("pack/reconciliation.csv")) == [";total;0;0;0;0.00;0.00;0.00"]
  })
}

// This holds the wording, the style and the column headings still. After changing one on purpose,
// write example/pack and example/results again as README.md shows, and read the diff.
test "the example gives the pack and the results that are kept with it" with scenarios {
  with_example(() => {
    arguments = "--holdings holdings --mailing mailing --plan plan --seed 2026-year-end "
      + `--as-of 2026-12-31 --bank "Example Private Bank" `
      + `--reply-to "Example Audit AG" --reply-to "8010 Zürich"`
    expect run_command("{arguments} --out pack") == CommandResult { stdout: example_drawn }

    expect run_command("{arguments} --replies replies --out results").exit_code == 0
    for (name, contents) in example {
      if name.contains("/") { expect saved(name) == contents.utf8() }
    }
  })
}

test "a spreadsheet's export is read, and a sheet can put its mark inside a cell" with scenarios {
  with_tool(() => {
    write_file(
      "holdings",
      "\u{feff}Value_CHF;Client_ID;Holding_ID;Category;Description;Branch\r\n"
        + "1’000.00; ann ;a1;Cash;Alpen N, nom. 100,-;ZH\r\n0.01;cy;c1;Cash;Konto;BE\r\n"
        + "-200;bo;b1;Cash;Overdraft;GE\r\n0;ann;a2;Cash;Konto;ZH\r\n;;;;;\r\n",
    )
    write_file("plan", "category;interval;negative_interval;zero_every\r\nCash;1'000;200;1\r\n")
    expect run_command("{command} --seed 2026-year-end --out pack") == CommandResult {
      stdout: "Sampled 3 of 4 holdings, CHF 800.00 of 800.01.\n"
        + "Letters: 1. No-mail clients to follow up: 1.\n",
    }

    expect rows_of(saved("pack/selection.csv"))[0]
      == "L0001;ann;a1;Cash;Alpen N, nom. 100,'-;1000.00;"
  })
}
