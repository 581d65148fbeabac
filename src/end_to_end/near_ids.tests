// A no_mail row is refused if it seems to be meant for a client whose id it nearly has.
import server/scenarios { CommandResult, run_command, write_file }
import ../fixtures { columns_of }
import ../mailing
import ./harness {
  draw_from, evaluate_example, example_draw, files_under, saved, with_example, with_tool,
}

fn near_miss_on(line: Int) -> CommandResult {
  CommandResult {
    exit_code: 1,
    stderr: "letterpack: mailing: line {line}: "
      + "this no_mail row has no holdings, but its id nearly matches another\n",
  }
}

// Two ids nearly match just if they have the same stem. Ü isn't read as ü, and U+200C isn't
// dropped.
table Stem     | first: Str  | second: Str {
  plain        | "a"         | "z"
  small_umlaut | "a"         | "ü"
  large_umlaut | "a"         | "Ü"
  joined       | "a\u{200c}" | "z"
}

table Unseen | text: Str {
  nothing    | ""
  zero_width | "\u{200b}"
  order_mark | "\u{feff}"
  several    | "\u{feff}\u{200b}\u{200b}"
}

data Spelling { stem: Stem, capitals: [Bool; 2], unseen: [Unseen; 3] }

fn Spelling.id(self) -> Text {
  first = if @capitals[0] { @stem.first.upper_ascii() } else { Text(@stem.first) }
  second = if @capitals[1] { @stem.second.upper_ascii() } else { Text(@stem.second) }
  "{@unseen[0].text}{first}{@unseen[1].text}{second}{@unseen[2].text}"
}

// A holding is either sure to be selected, or sure not to be.
data Instruction { spelling: Spelling, mail: mailing.Mail, holding_is_selected: Bool? }

test "a no_mail row under nearly a client's id is refused, in a draw and a reminder"
    with scenarios {
  id = each("c1001", "C1001\u{200b}", "C1001\u{feff}")
  options = each("", "--replies replies --remind")
  with_example(() => {
    write_file("mailing", "{saved("mailing")}{id},Anna Muster,,de,no_mail,\n")
    expect run_command("{example_draw} {options} --out pack") == near_miss_on(line: 14)
    expect files_under("pack").is_empty()
  })
}

test "a near miss is refused above its client's row, and if they aren't selected" with scenarios {
  rows = "C1999,Former Client,,de,no_mail,\n\u{feff}C1006\u{200b},Peter Beispiel,,de,no_mail,\n"
  with_example(() => {
    write_file("mailing", saved("mailing").replace("mail,note\n", "mail,note\n{rows}"))
    expect run_command("{example_draw} --out pack") == near_miss_on(line: 3)
    expect files_under("pack").is_empty()
  })
}

test "other ids that differ only in case are different clients" with scenarios {
  with_tool(() => {
    holdings: List<Text> = ["A,a1,Cash,Konto,100", "a,a2,Cash,Account,200", "B,b1,Cash,Account,0"]
    clients: List<Text> = [
      "A,Anna Muster,Seestrasse 12,de,send",
      "a,Alex Example,,en,no_mail",
      "B,Sample Trust,,en,no_mail",
      "b,Former Trust,,en,no_mail",
      "Z,Former Client,Weg 1,de,send",
      "z,Other Former Client,,de,no_mail",
    ]
    expect draw_from(holdings, clients) == CommandResult {
      stdout: "Sampled 2 of 3 holdings, CHF 300.00 of 300.00.\n"
        + "Letters: 1. No-mail clients to follow up: 1.\n",
    }

    expect saved("pack/letters/L0001.html").contains("<div>Anna Muster</div>")
    expect columns_of(saved("pack/follow-up.csv"), ["name"]) == ["Alex Example"]
  })
}

test "a run is refused just if a no_mail row could be meant for a client who takes mail" (
  drawn: List<Instruction>,
) with scenarios {
  rows = Map.of(drawn, row => (row.spelling.id(), row)).values()
  holdings = rows.filter_map(
    row => row.holding_is_selected.map(
      is_selected => "{row.spelling.id()},H,Cash,Account,{if is_selected { 100 } else { 0 }}"
    )
  )

  mailed = rows.filter(row => row.mail is :send and row.holding_is_selected is not none)
  first_missed = rows.find_where(
    row => row.mail is :no_mail
      and row.holding_is_selected is none
      and mailed.any(other => other.spelling.stem == row.spelling.stem)
  )

  with_tool(() => {
    ran = draw_from(holdings, rows.map(row => "{row.spelling.id()},Name,Street,en,{row.mail.name}"))
    if first_missed is some(at) {
      expect ran == near_miss_on(line: at + 2)
      expect files_under("pack").is_empty()
    } else {
      expect ran.exit_code == 0
    }
  })
}

test "the first of two near misses is named, but a mistake in the holdings comes before it"
    with scenarios {
  with_example(() => {
    first = "c1005,Jane Example,\"1 Example Square\nLondon\",en,no_mail,\n"
    second = "c1001,Anna Muster,,de,no_mail,\n"
    write_file("mailing", saved("mailing").replace("C1003,", "{first}C1003,") + second)
    expect evaluate_example("", "--out results") == near_miss_on(line: 6)
    write_file("holdings", "{saved("holdings")}C1006,1006-02,cash,Sparkonto EUR,,5.00\n")
    expect run_command("{example_draw} --out pack") == CommandResult {
      exit_code: 1,
      stderr: "letterpack: holdings: line 16: the plan has no category cash\n",
    }

    expect files_under("results").is_empty() and files_under("pack").is_empty()
  })
}
