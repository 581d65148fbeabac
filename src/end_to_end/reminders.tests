// Who is reminded with --remind, and what their reminder says.
import server/scenarios { CommandResult, run_command, write_file }
import ../fixtures { columns_of }
import ./harness {
  evaluate_example, example_draw, example_sampled, files_under, reminders_in, saved, with_example,
}

// Only the no-mail client has answered.
const early_replies = """
  C1001,1001-20,1246000.00,
  C1002,1002-02,-350000.00,
  C1003,1003-01,0.00,
  C1003,1003-30,258654.00,
  C1005,1005-01,-1338.00,
  C1004,1004-01,924000.00,924000.00
  C1004,1004-20,412366.50,412366.50
  """

// C1002 has answered only for an extra, and C1003 for one of two sampled holdings. C1005's
// unanswered holding wasn't sampled.
const later_replies = """
  C1001,1001-20,1246000.00,1240000.00
  C1002,1002-20,611400.00,611400.00
  C1003,1003-01,0.00,
  C1003,1003-30,258654.00,258654.00
  C1005,1005-01,-1338.00,-1338.00
  C1005,1005-20,87930.00,
  C1004,1004-01,924000.00,924000.00
  C1004,1004-20,412366.50,412366.50
  """

test "each reminder differs from the pack's letter by one line, in its language" with scenarios {
  with_example(() => {
    expect run_command("{example_draw} --out pack").exit_code == 0
    pack_files = files_under("pack")
    expect evaluate_example(early_replies, "--remind --out early") == CommandResult {
      stdout: example_sampled
        + "Agreed: 2. Different: 0. Open: 5. Extra: 0.\n"
        + "Books too high: found CHF 0.00, projected 0.00, upper limit not yet known.\n"
        + "Books too low: found CHF 0.00, projected 0.00, upper limit not yet known.\n"
        + "Reminders: 4.\n",
    }

    expect files_under("early").size == 3 + 4
    for (name, sentence) in [
      ("L0001.html", "Erinnerung. Ihre Antwort steht noch aus."),
      ("L0002.html", "Rappel. Nous attendons encore votre réponse."),
      ("L0003.html", "Promemoria. Attendiamo ancora la Sua risposta."),
      ("L0004.html", "Reminder. We are still waiting for your reply."),
    ] {
      expect saved("early/reminders/{name}")
        == saved("pack/letters/{name}").replace("<h1>", "<p><b>{sentence}</b></p>\n<h1>")
    }

    expect files_under("pack") == pack_files
  })
}

test "later replies leave fewer reminders, which keep their names and their bytes" with scenarios {
  with_example(() => {
    expect evaluate_example(early_replies, "--remind --out early").exit_code == 0
    expect evaluate_example(later_replies, "--remind --out later") == CommandResult {
      stdout: example_sampled
        + "Agreed: 4. Different: 1. Open: 2. Extra: 1.\n"
        + "Books too high: found CHF 6'000.00, projected 6'000.00, upper limit not yet known.\n"
        + "Books too low: found CHF 0.00, projected 0.00, upper limit not yet known.\n"
        + "Reminders: 2.\n",
    }

    expect reminders_in("later") == ["L0002.html", "L0003.html"]
    for name in reminders_in("later") {
      expect saved("later/reminders/{name}") == saved("early/reminders/{name}")
    }
  })
}

test "--remind adds the reminders and their number, and changes nothing else" with scenarios {
  with_example(() => {
    reminded = evaluate_example(later_replies, "--remind --out later")
    plain = evaluate_example(later_replies, "--out plain")
    expect plain.exit_code == 0 and reminded.stdout == "{plain.stdout}Reminders: 2.\n"
    var others = files_under("later")
    others.retain((name, _) => not name.starts_with("reminders/"))
    expect others.size == 3 and others == files_under("plain")
  })
}

test "once everyone has answered, there's no reminders folder" with scenarios {
  rows = """
    C1001,1001-20,1246000.00,1240000.00
    C1002,1002-02,-350000.00,-350000.00
    C1003,1003-01,0.00,0
    C1003,1003-30,258654.00,258654.00
    C1005,1005-01,-1338.00,0
    C1004,1004-01,924000.00,924000.00
    C1004,1004-20,412366.50,412366.50
    """
  with_example(() => {
    expect evaluate_example(rows, "--remind --out results") == CommandResult {
      stdout: example_sampled
        + "Agreed: 5. Different: 2. Open: 0. Extra: 0.\n"
        + "Books too high: found CHF 6'000.00, projected 6'000.00, upper limit 3'006'000.00.\n"
        + "Books too low: found CHF 1'338.00, projected 1'338.00, upper limit 3'001'338.00.\n"
        + "Reminders: 0.\n",
    }

    expect files_under("results").keys().sorted() == ["evaluation.csv", "record.txt", "results.csv"]
    folders = scenarios.main_host().edit_disk(disk => disk.folders.keys())
    expect folders.filter(name => name.contains("results")) == ["results"]
  })
}

test "a no-mail client's open holdings call for no reminder" with scenarios {
  with_example(() => {
    expect run_command("{example_draw} --out pack").exit_code == 0
    expect run_command("{example_draw} --replies pack/selection.csv --remind --out first").stdout
      .ends_with("\nReminders: 4.\n")
    expect columns_of(saved("first/results.csv"), ["reference", "status"]).has("F0001;open")
    expect reminders_in("first") == ["L0001.html", "L0002.html", "L0003.html", "L0004.html"]
  })
}

test "an answer whose row is left out is open again, and its client is reminded" with scenarios {
  with_example(() => {
    rows = saved("replies").lines().filter(row => not row.contains("L0001"))
    write_file("replies", rows.join("\n"))
    expect run_command("{example_draw} --replies replies --remind --out results") == CommandResult {
      stdout: example_sampled
        + "Agreed: 2. Different: 4. Open: 1. Extra: 1.\n"
        + "Books too high: found CHF 12'866.50, projected 30'489.10, upper limit not yet known.\n"
        + "Books too low: found CHF 163.00, projected 188.00, upper limit not yet known.\n"
        + "Reminders: 1.\n",
    }

    expect reminders_in("results") == ["L0001.html"]
  })
}

test "a file with no holdings calls for no reminders" with scenarios {
  with_example(() => {
    write_file("holdings", saved("holdings").lines()[0])
    expect evaluate_example("", "--remind --out results") == CommandResult {
      stdout: "Sampled 0 of 0 holdings, CHF 0.00 of 0.00.\n"
        + "Agreed: 0. Different: 0. Open: 0. Extra: 0.\n"
        + "Books too high: found CHF 0.00, projected 0.00, upper limit 0.00.\n"
        + "Books too low: found CHF 0.00, projected 0.00, upper limit 0.00.\n"
        + "Reminders: 0.\n",
    }

    expect files_under("results").keys().sorted() == ["evaluation.csv", "record.txt", "results.csv"]
  })
}
