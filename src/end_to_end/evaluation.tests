// What an evaluation of the replies prints, and the two sheets that it saves.
import server/scenarios { CommandResult, run_command, write_file }
import ../fixtures { columns_of, replies_header, rows_of }
import ./harness {
  command, example_draw, example_drawn, example_sampled, files_under, holdings_file, saved,
  with_example, with_tool, write_inputs,
}

const limits: [Str] = ["category", "too_high_upper_limit_chf", "too_low_upper_limit_chf"]
const differences: [Str] = ["holding_id", "status", "difference_chf", "projected_chf"]

test "an untouched selection.csv leaves every holding open, and the pack as it is" with scenarios {
  with_example(() => {
    expect run_command("{example_draw} --out pack") == CommandResult { stdout: example_drawn }

    pack_files = files_under("pack")
    expect run_command("{example_draw} --replies pack/selection.csv --out first") == CommandResult {
      stdout: example_sampled
        + "Agreed: 0. Different: 0. Open: 7. Extra: 0.\n"
        + "Books too high: found CHF 0.00, projected 0.00, upper limit not yet known.\n"
        + "Books too low: found CHF 0.00, projected 0.00, upper limit not yet known.\n",
    }

    expect files_under("first").keys().sorted() == ["evaluation.csv", "record.txt", "results.csv"]
    expect rows_of(saved("first/results.csv"))
      == rows_of(saved("pack/selection.csv")).map(row => "{row};open;;")
    expect columns_of(saved("first/evaluation.csv"), ["scope", "open", "open_chf"]).last()
      == "total;7;2489682.50"
    expect columns_of(saved("first/evaluation.csv"), limits)
      == ["Cash;;", "Precious metals;;", "Securities;;", ";;"]
    expect run_command("{example_draw} --replies pack/selection.csv --out pack").exit_code == 3
    expect files_under("pack") == pack_files
  })
}

test "replies to letters and follow-ups are projected, and give upper limits" with scenarios {
  with_example(() => {
    write_file(
      "replies",
      """
        reference;client_id;holding_id;category;description;value_chf;confirmed_chf
        L0001;C1001;'1001-20;Securities;Alpen Holding AG N;1246000;1'240'000.00
        L0002;C1002;'1002-02;Cash;Crédit lombard;-350000;-350500
        L0002;C1002;1002-20;;;611400;611500
        L0003;C1003;'1003-01;Cash;Conto corrente CHF;0;25
        L0003;C1003;'1003-30;Precious metals;Conto metalli oro;258654;258654
        L0004;C1005;'1005-01;Cash;Current account GBP;-1338;-1300
        F0001;C1004;'1004-01;Cash;Current account USD;924000;924000
        F0001;C1004;'1004-20;Securities;Global Equity Fund;412366.5;400000
        """,
    )
    expect run_command("{example_draw} --replies replies --out second") == CommandResult {
      stdout: example_sampled
        + "Agreed: 2. Different: 5. Open: 0. Extra: 1.\n"
        + "Books too high: found CHF 18'866.50, projected 36'489.10, upper limit 3'058'980.93.\n"
        + "Books too low: found CHF 163.00, projected 188.00, upper limit 3'000'225.50.\n",
    }

    expect columns_of(saved("second/results.csv"), differences) == [
      "'1001-20;different;6000.00;6000.00",
      "'1002-02;different;500.00;500.00",
      "'1003-01;different;-25.00;-50.00",
      "'1003-30;agreed;0.00;0.00",
      "'1005-01;different;-38.00;-38.00",
      "'1004-01;agreed;0.00;0.00",
      "'1004-20;different;12366.50;29989.10",
      "'1002-20;extra;-100.00;-100.00",
    ]
    expect rows_of(saved("second/results.csv")).last()
      == "L0002;C1002;'1002-20;Securities;Obligations 1.5% 2031;611400.00;611500.00;extra;-100.00;-100.00"
    expect columns_of(saved("second/evaluation.csv"), limits) == [
      "Cash;1500500.00;1500125.50",
      "Precious metals;750000.00;750000.00",
      "Securities;3058480.93;3000100.00",
      ";3058980.93;3000225.50",
    ]
  })
}

test "an open holding withholds the limits of its category and the whole" with scenarios {
  with_example(() => {
    write_file(
      "replies",
      """
        holding_id,client_id,confirmed_chf,value_chf
        1004-20,C1004,0,412366.50
        1005-01,C1005,-1338.00,-1338.00
        1004-01,C1004,924000.00,924000.00
        1001-01,C1001,,182340.15
        1001-30,C1001,151200.00,151200.00
        1002-02,C1002,-350000.00,-350000.00
        1001-20,C1001,1246000.00,1246000.00
        1003-30,C1003,258654.00,258654.00
        """,
    )
    expect run_command("{example_draw} --replies replies --out results") == CommandResult {
      stdout: example_sampled
        + "Agreed: 5. Different: 1. Open: 1. Extra: 1.\n"
        + "Books too high: found CHF 412'366.50, projected 1'000'000.00, upper limit not yet known.\n"
        + "Books too low: found CHF 0.00, projected 0.00, upper limit not yet known.\n",
    }

    statuses = columns_of(saved("results/results.csv"), ["holding_id", "status"])
    expect statuses.has("'1003-01;open") and statuses.has("'1001-30;extra")
    expect not saved("results/results.csv").contains("1001-01")
    expect columns_of(saved("results/evaluation.csv"), limits)
      == ["Cash;;", "Precious metals;750000.00;750000.00", "Securities;4750000.00;3000000.00", ";;"]
  })
}

test "the whole's limit ranks the differences of all categories together" with scenarios {
  with_tool(() => {
    holdings = List.filled_by(8, at => "K{at + 1},b{at + 1},Bonds,Position,150000000.00")
      + List.filled_by(8, at => "K{at + 1},l{at + 1},Loans,Position,-30000000.00")
    clients = List.filled_by(8, at => {
      mail = if at == 2 { "no_mail" } else { "send" }
      "K{at + 1},Client {at + 1},Weg {at + 1},de,{mail}"
    })

    write_inputs(holdings, clients, ["Bonds,200000000,,none", "Loans,900000000,80000000,none"])
    write_file(
      "replies",
      """
        client_id,holding_id,value_chf,confirmed_chf
        K1,b1,150000000.00,149999900.00
        K2,b2,150000000.00,75000000.00
        K3,b3,150000000.00,149999999.99
        K5,b5,150000000.00,149997000.00
        K6,b6,150000000.00,149999600.00
        K7,b7,150000000.00,150000000.00
        K3,l3,-30000000.00,-30000300.00
        K6,l6,-30000000.00,-30030000.00
        K8,l8,-30000000.00,-30000010.00
        """,
    )
    expect run_command("{command} --seed year-end --replies replies --out results")
      == CommandResult {
        stdout: "Sampled 9 of 16 holdings, CHF 810'000'000.00 of 960'000'000.00.\n"
          + "Agreed: 1. Different: 8. Open: 0. Extra: 0.\n"
          + "Books too high: found CHF 75'033'810.01, projected 100'085'493.37, upper limit 775'131'897.41.\n"
          + "Books too low: found CHF 0.00, projected 0.00, upper limit 600'000'000.00.\n",
      }

    expect columns_of(saved("results/evaluation.csv"), limits[..2])
      == ["Bonds;775007165.39", "Loans;240141278.94", ";775131897.41"]
  })
}

test "the holdings 007 and 7 are told apart, and their differences don't offset" with scenarios {
  with_tool(() => {
    write_inputs(
      ["A,007,Cash,Account,900.00", "A,7,Cash,Account,1100.00", "B,z,Cash,Account,0.00"],
      ["A,Anna Muster,Weg 1,de,send", "B,Sample Trust,,en,no_mail"],
      ["Cash,1000,,1"],
    )
    write_file(
      "replies",
      """
        client_id;holding_id;value_chf;confirmed_chf
        A;'007;900.00;850.00
        A;7;1100.00;1150.00
        B;z;0.00;0
        """,
    )
    expect run_command("{command} --seed year-end --replies replies --out results")
      == CommandResult {
        stdout: "Sampled 3 of 3 holdings, CHF 2'000.00 of 2'000.00.\n"
          + "Agreed: 1. Different: 2. Open: 0. Extra: 0.\n"
          + "Books too high: found CHF 50.00, projected 50.00, upper limit 50.00.\n"
          + "Books too low: found CHF 50.00, projected 50.00, upper limit 50.00.\n",
      }

    expect columns_of(saved("results/results.csv"), differences)
      == ["'007;different;50.00;50.00", "7;different;-50.00;-50.00", "z;agreed;0.00;0.00"]
  })
}

test "a file with no holdings has only a total, whose figures are zero" with scenarios {
  with_tool(() => {
    write_file("holdings", holdings_file.lines()[0])
    write_file("replies", replies_header)
    expect run_command("{command} --seed 1 --replies replies --out results").exit_code == 0
    expect rows_of(saved("results/evaluation.csv")) == [";total;0;0;0" + ";0.00".repeat(9)]
  })
}
