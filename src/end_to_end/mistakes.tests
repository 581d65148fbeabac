// A mistake in a file is reported with its line, and nothing is saved.
import server/scenarios { CommandResult, read_file, run_command, write_file }
import ./harness {
  command, draw_from, evaluate_example, example_draw, files_under, holdings_file, mailing_file,
  plan_file, saved, with_example, with_tool,
}

test "a mistake names its file and line, and nothing is saved" with scenarios {
  with_tool(() => {
    write_file("holdings", "{holdings_file}\ncy,C2,gold,Bar,,5")
    expect run_command("{command} --seed 1 --out pack") == CommandResult {
      exit_code: 1,
      stderr: "letterpack: holdings: line 6: the plan has no category gold\n",
    }

    expect read_file("pack/worksheet.csv") is none
  })
}

test "a mistake in the plan or the instructions names that file" with scenarios {
  with_tool(() => {
    write_file("mailing", mailing_file.replace("no_mail", "hold"))
    expect run_command("{command} --seed 1 --out pack") == CommandResult {
      exit_code: 1,
      stderr: "letterpack: mailing: line 4: mail has to be send or no_mail\n",
    }

    write_file("plan", plan_file.replace("1000000", "0"))
    expect run_command("{command} --seed 1 --out pack") == CommandResult {
      exit_code: 1,
      stderr: "letterpack: plan: line 2: interval has to be above zero\n",
    }
  })
}

test "a mistake in the replies gives its line but no name or amount, and nothing is saved"
    with scenarios {
  (rows, message) = each(
    ("C1006,1006-01,9870.45,9870.45", "line 3: this client wasn't selected"),
    (
      "C1002,1002-02,-350000.00,\nC1004,1004-20,400000.00,400000.00",
      "line 4: value_chf isn't this holding's value",
    ),
    (
      "C1004,1004-20,412366.50,-50000000000000000",
      "a figure is too large, above the largest total that holdings may have",
    ),
  )
  with_example(() => {
    expect evaluate_example("C1001,1001-20,1246000.00,1246000.00\n{rows}\n", "--out results")
      == CommandResult { exit_code: 1, stderr: "letterpack: replies: {message}\n" }
    expect files_under("results").is_empty()
  })
}

test "after a mistake in the replies, nobody is reminded" with scenarios {
  with_example(() => {
    rows = "C1001,1001-20,1246000.00,\nC1002,1002-02,-350000.00,yes\n"
    expect evaluate_example(rows, "--remind --out results") == CommandResult {
      exit_code: 1,
      stderr: "letterpack: replies: line 3: "
        + "confirmed_chf has to be an amount such as 1234.50 or -1'234.50\n",
    }

    expect files_under("results").is_empty()
  })
}

test "an honest cell that looks like two rows is read once its lines are joined" with scenarios {
  with_tool(() => {
    clients: List<Text> = ["A,Anna Muster,Seestrasse 12,de,send"]
    expect draw_from(["A,a1,Cash,\"Gold bars, fine\nnos. 1, 2, 3, 4\",500"], clients)
      == CommandResult {
        exit_code: 1,
        stderr: "letterpack: holdings: line 2: a cell seems to contain other rows, "
          + "so look for a stray quote, or join the cell's lines\n",
      }

    expect files_under("pack").is_empty()
    expect draw_from([`A,a1,Cash,"Gold bars, fine, nos. 1, 2, 3, 4",500`], clients)
      == CommandResult {
        stdout: "Sampled 1 of 1 holdings, CHF 500.00 of 500.00.\n"
          + "Letters: 1. No-mail clients to follow up: 0.\n",
      }

    expect saved("pack/letters/L0001.html").contains("<td>Gold bars, fine, nos. 1, 2, 3, 4</td>")
  })
}

test "an address with many commas needn't have its lines joined" with scenarios {
  with_tool(() => {
    (street, town) = ("Flat 4, Tower 2, 18 Example Road", "Wan Chai, Hong Kong, China")
    client = "A,Jane Example,\"{street}\n{town}\",en,send"
    expect draw_from(["A,a1,Cash,Account,500"], [client]) == CommandResult {
      stdout: "Sampled 1 of 1 holdings, CHF 500.00 of 500.00.\n"
        + "Letters: 1. No-mail clients to follow up: 0.\n",
    }

    expect saved("pack/letters/L0001.html").contains("<div>{street}</div><div>{town}</div>")
  })
}

test "two columns of the same name are refused, even if nothing reads them" with scenarios {
  with_example(() => {
    write_file(
      "replies",
      """
        client_id,holding_id,value_chf,confirmed_chf,comment,Comment
        C1001,1001-20,1246000.00,1246000.00,signed,filed
        """,
    )
    expect run_command("{example_draw} --replies replies --out results") == CommandResult {
      exit_code: 1,
      stderr: "letterpack: replies: line 1: two columns have the same name\n",
    }

    expect files_under("results").is_empty()
  })
}
