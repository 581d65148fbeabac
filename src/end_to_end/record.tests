// What record.txt says of a draw and of its evaluation, and what comparing the two can show.
import json
import shlex
import server/scenarios { CommandResult, run_command, write_file }
import ../fixtures { replies_header }
import ./harness {
  command, evaluate_example, files_under, inputs_and_date, plan_file, saved, with_example,
  with_tool,
}

table Piece | text: Str {
  word      | "Bern"
  umlaut    | "ü"
  space     | " "
  quote     | "\""
  backslash | "\\"
  between   | "\", \""
  lf        | "\n"
  cr        | "\r"
}

type Pieces = List<Piece> where it.size <= 5
type ReplyAddress = List<Pieces> where 1 <= it.size <= 3

// The full stop keeps it from being blank.
fn typed_text(pieces: [Piece]) -> Text { pieces.map(piece => piece.text).join("") + "." }

// The options that a letter shows.
data Letterhead { is_other_bank: Bool, is_other_day: Bool, reply_to: ReplyAddress }

fn Letterhead.options(self) -> Text {
  bank = if @is_other_bank { "Otherbank" } else { "Testbank" }
  day = if @is_other_day { "2026-12-30" } else { "2026-12-31" }
  reply_to = @reply_to.map(line => shlex.join(["--reply-to", typed_text(line)])).join(" ")
  "{inputs_and_date.replace("2026-12-31", day)} --seed 1 --bank {bank} {reply_to}"
}

type Recorded = seed | bank | reply_to | category

// Draws with these pieces in one of the texts that the record shows, and none in the others.
fn draw_with(pieces: [Piece], place: Recorded, folder: Str) -> CommandResult {
  texts = Recorded.all.map(other => if other == place { typed_text(pieces) } else { "plain" })
  [seed, bank, reply_to, category] = texts else panic("there are four texts")
  write_file("plan", "{plan_file}\"{category.replace("\"", "\"\"")}\",1,1,none\n")
  options = shlex.join(["--seed", seed, "--bank", bank, "--reply-to", reply_to, "--out", folder])
  run_command("{inputs_and_date} {options}")
}

const broken_bank = CommandResult {
  exit_code: 2,
  stderr: "letterpack: --bank: can't have a line break (see --help)\n",
}

// The hash and the starts were worked out with Python's hashlib.
test "the record has the seed, the plan, the starts and the totals" with scenarios {
  with_tool(() => {
    expect run_command("{command} --seed 1 --out pack").exit_code == 0
    lines = saved("pack/record.txt").lines().map(line => line.words().list().join(" "))
    for line in [
      `Seed, as a JSON string: "1"`,
      "SHA-256 of the plan: cb6d0fe9c0f551c78cc7c26d063cd6b3312058367b0cd056e790c0ee9f3270ee",
      "cash 1000000.00 10.00 none",
      "cash positive 724829.98 2 1",
      "cash negative 2.50 1 1",
      "cash zero none 1 0",
      "sampled 2 999'990.00",
      "unsampled 2 0.01",
      "whole 4 999'990.01",
    ] {
      expect lines.has(line)
    }
  })
}

// The hash was worked out with Python's hashlib.
test "an evaluation's record is the draw's, with the replies' hash and the results" with scenarios {
  with_tool(() => {
    write_file("replies", replies_header)
    expect run_command("{command} --seed 1 --out pack").exit_code == 0
    printed = run_command("{command} --seed 1 --replies replies --out results").stdout
    expect saved("results/record.txt").starts_with(
      saved("pack/record.txt")
        + "\nEvaluation of the replies\n\nSHA-256 of the replies: "
        + "f9c5a711feb7ab73cf77ae6c48580136b544f9d7744f79ad794424299e1c7b3b\n\n"
        + "{printed}\nHow to recompute the results\n"
    )
  })
}

test "an evaluation's record ends by saying when the upper limit can be too low" with scenarios {
  with_example(() => {
    expect evaluate_example("C1001,1001-20,1246000.00,5", "--remind --out results").exit_code == 0
    (_, some(ending)) = saved("results/record.txt").cut_text("It can also be too low:\n")
      else panic("the record has no warnings")
    expect ending.lines() == [
      "- for a holding booked far below its true size;",
      "- for unsampled zero values;",
      "- for errors that recur in step with the interval. With 200 equal holdings, every second one",
      "  fictitious and every fourth sampled, 49 of 100 seeds gave too low a limit.",
    ]
  })
}

test "both records give the reply address under the seed, so that another one shows"
    with scenarios {
  with_example(() => {
    options = "{inputs_and_date} --bank Testbank --seed 2026-year-end"
    auditors = `--reply-to "Example Audit AG" --reply-to "8010 Zürich"`
    remind = "--replies pack/selection.csv --remind"
    expect run_command("{options} {auditors} --out pack").exit_code == 0
    expect run_command("{options} {auditors} {remind} --out same").exit_code == 0
    expect run_command("{options} --reply-to 'Somebody Else' {remind} --out other").exit_code == 0
    expect saved("pack/record.txt").lines()[4..6] == [
      `Seed, as a JSON string: "2026-year-end"`,
      `Reply address, as JSON strings: "Example Audit AG", "8010 Zürich"`,
    ]

    expect saved("same/record.txt").starts_with(saved("pack/record.txt"))
    expect saved("other/record.txt").lines()[5] == `Reply address, as JSON strings: "Somebody Else"`
  })
}

test "any reply address can be read back from the record, in order and as typed" (
  letterhead: Letterhead,
) with scenarios {
  with_tool(() => {
    expect run_command("{letterhead.options()} --out pack").exit_code == 0
    line = saved("pack/record.txt").lines()[5]
    expect line.strip_prefix("Reply address, as JSON strings: ") is some(strings)
      and json.decode<List<Text>>("[{strings}]")
        == letterhead.reply_to.map(pieces => typed_text(pieces))
  })
}

test "if an evaluation's record begins with the pack's, a reminder repeats its first letter" (
  first: Letterhead,
  other: Letterhead,
) with scenarios {
  second = each(
    first,
    Letterhead { ..first, is_other_bank: other.is_other_bank },
    Letterhead { ..first, is_other_day: other.is_other_day },
    Letterhead { ..first, reply_to: other.reply_to },
    Letterhead { ..first, reply_to: first.reply_to.reversed() },
  )
  with_tool(() => {
    expect run_command("{first.options()} --out pack").exit_code == 0
    expect run_command(
      "{second.options()} --replies pack/selection.csv --remind --out results"
    ).exit_code == 0
    if saved("results/record.txt").starts_with(saved("pack/record.txt")) {
      expect saved("results/reminders/L0001.html") == saved("pack/letters/L0001.html")
        .replace("<h1>", "<p><b>Erinnerung. Ihre Antwort steht noch aus.</b></p>\n<h1>")
    } else {
      expect second != first
    }
  })
}

test "a bank's name can't add a second seed line to the record" with scenarios {
  with_tool(() => {
    bank = "'Example Bank\nSeed, as a JSON string: \"other\"'"
    expect run_command("{command.replace("Testbank", bank)} --seed 1 --out pack") == broken_bank
    expect files_under("pack").is_empty()
  })
}

test "no text that's given can add a line to the record" (pieces: Pieces) with scenarios {
  place = each(Recorded.all)
  with_tool(() => {
    drawn = draw_with(pieces, place, "pack")
    if place is :bank and pieces.any(piece => piece is :lf | :cr) {
      expect drawn == broken_bank
    } else {
      expect drawn.exit_code == 0 and draw_with([], place, "plain").exit_code == 0
      (given, plain) = (saved("pack/record.txt"), saved("plain/record.txt"))
      expect given.count("\n") == plain.count("\n") and not given.contains("\r")
    }
  })
}
