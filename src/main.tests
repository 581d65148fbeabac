// The command line. The other tests that run the real main are in end_to_end/, by subject.
import server/scenarios { CommandResult, run_command, write_file }
import ./end_to_end/harness {
  command, example_draw, files_under, inputs_and_date, saved, with_example, with_tool,
}
import ./fixtures { replies_header }

type Keystroke = letter | space | umlaut | emoji | latin_1 | half_an_umlaut | private_use
type Keystrokes = List<Keystroke> where it.size <= 4

fn bytes_of(keystroke: Keystroke) -> List<u8> {
  match keystroke {
    :letter => concat(["a"])
    :space => concat([" "])
    :umlaut => concat(["ü"])
    :emoji => concat(["🎲"])
    :latin_1 => [0xfc]
    :half_an_umlaut => [0xc3]
    :private_use => concat(["\u{10fefc}"])  // This is how an argument's byte 0xfc is escaped.
  }
}

test "a wrong option or a missing file exits with 2" with scenarios {
  with_tool(() => {
    expect run_command("{command} --out pack").exit_code == 2
    expect run_command("{command.replace("12-31", "02-30")} --seed 1 --out pack").exit_code == 2
    expect run_command(
      "{command.replace(" --reply-to Auditors --reply-to Bern", "")} --seed 1 --out pack"
    ).exit_code == 2
    expect run_command("{command} --seed= --out pack").exit_code == 2
    expect run_command("{command.replace("plan plan", "plan gone")} --seed 1 --out pack")
      == CommandResult { exit_code: 2, stderr: "letterpack: gone: no such file or folder\n" }
  })
}

test "a second file or seed doesn't silently take the place of the first" with scenarios {
  (option, value) =
    each(("--holdings", "holdings"), ("--mailing", "mailing"), ("--plan", "plan"), ("--seed", "2"))
  with_tool(() => {
    expect run_command("{command} --seed 1 {option} {value} --out pack") == CommandResult {
      exit_code: 2,
      stderr: "letterpack: {option} was given twice (see --help)\n",
    }
  })
}

test "replies that are missing, unnamed or given twice exit with 2" with scenarios {
  option = each("--replies gone", "--replies=", "--replies replies --replies replies")
  with_tool(() => {
    write_file("replies", replies_header)
    expect run_command("{command} --seed 1 {option} --out results").exit_code == 2
    expect files_under("results").is_empty()
  })
}

test "--remind without --replies, with a value or given twice exits with 2" with scenarios {
  (options, message) = each(
    ("--remind", "--remind needs --replies"),
    ("--replies replies --remind=no", "--remind doesn't take a value"),
    ("--replies replies --remind --remind", "--remind was given twice"),
  )
  with_example(() => {
    expect run_command("{example_draw} {options} --out results")
      == CommandResult { exit_code: 2, stderr: "letterpack: {message} (see --help)\n" }
    expect files_under("results").is_empty()
  })
}

test "a seed that's typed in Latin-1 is refused" with scenarios {
  with_tool(() => {
    seed = system.decode_file_name(concat(["Pr", [0xfc], "fung"]))
    expect run_command("{command} --seed {seed} --out pack")
      == CommandResult { exit_code: 2, stderr: "letterpack: --seed: isn't UTF-8 (see --help)\n" }
  })
}

test "an option's text reaches the pack just as it was typed, or is refused" (
  keystrokes: Keystrokes,
) with scenarios {
  (option, file) = each(
    ("--seed", "record.txt"),
    ("--bank", "letters/L0001.html"),
    ("--reply-to", "letters/L0001.html"),
  )
  typed = concat(["(", keystrokes.flat_map(bytes_of), ")"])
  with_tool(() => {
    arguments = ["--seed", "--bank", "--reply-to"].map(name => if name == option {
      "{name} '{system.decode_file_name(typed)}'"
    } else {
      "{name} x"
    })

    exit_code = run_command("{inputs_and_date} {arguments.join(" ")} --out pack").exit_code
    if keystrokes.all(keystroke => keystroke is :letter | :space | :umlaut | :emoji) {
      expect exit_code == 0
    }

    if exit_code == 0 {
      expect saved("pack/{file}").bytes.contains(typed)
    } else {
      expect exit_code == 2
    }
  })
}
