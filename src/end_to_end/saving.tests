// A pack or an evaluation appears whole or not at all, and never over an earlier one.
import unix
import server/scenarios {
  CommandResult, check_all_or_nothing, check_concurrent, read_file, run_command, write_file,
}
import ../fixtures { replies_header }
import ./harness { command, files_under, holdings_file, saved, with_tool }

type Ticks = Int where 0 <= it <= 100

fn unfinished_files() -> List<Text> {
  names = scenarios.main_host().edit_disk(disk => disk.files.keys())
  names.filter(name => name.contains(".partial-tree-of-pack"))
}

test "an earlier pack is never replaced" with scenarios {
  with_tool(() => {
    expect run_command("{command} --seed 1 --out pack").exit_code == 0
    first = saved("pack/worksheet.csv")
    expect run_command("{command} --seed 2 --out pack") == CommandResult {
      exit_code: 3,
      stderr: "letterpack: can't save the pack: \"pack\": it already exists\n",
    }

    expect saved("pack/worksheet.csv") == first
  })
}

test "the output can't be an input, or in a folder that's missing" with scenarios {
  with_tool(() => {
    expect run_command("{command} --seed 1 --out holdings").exit_code == 3
    expect saved("holdings") == holdings_file
    expect run_command("{command} --seed 1 --out gone/pack") == CommandResult {
      exit_code: 3,
      stderr: "letterpack: can't save the pack: \"gone/pack\": no such file or folder\n",
    }
  })
}

test "the client data that a killed run left is removed by the next" with scenarios {
  with_tool(() => {
    scenarios.set_disk_fault(:slow(1s))
    run = scenarios.start_command("{command} --seed 1 --out pack")
    scenarios.wait_for(10m, () => unfinished_files().any(name => name.ends_with("checklist.csv")))
    run.signal(:kill)
    scenarios.set_disk_fault(:ok)
    expect unfinished_files().any(name => name.ends_with("L0001.html"))
    expect run_command("{command} --seed 1 --out pack").exit_code == 0
    expect unfinished_files().is_empty()
  })
}

test "Ctrl-C leaves no client data behind" with scenarios {
  with_tool(() => {
    scenarios.set_disk_fault(:slow(100ms))
    run = scenarios.start_command("{command} --seed 1 --out pack")
    scenarios.wait_for(10m, () => unfinished_files().any(name => name.ends_with("L0001.html")))
    run.signal(:int)
    expect run.wait_for_exit(1m) == 130
    expect unfinished_files().is_empty()
    expect read_file("pack/record.txt") is none
  })
}

test "whenever a run is asked to stop, it leaves the whole pack or nothing" (ticks: Ticks)
    with scenarios {
  signal: unix.SignalKind = each(:int, :term, :hup)
  with_tool(() => {
    expect run_command("{command} --seed 1 --out whole").exit_code == 0
    scenarios.set_disk_fault(:slow(100ms), optional: true)
    run = scenarios.start_command("{command} --seed 1 --out pack")
    _ = run.wait_for_exit(100ms * ticks)
    run.signal(signal)
    expect run.wait_for_exit(1m) is not none
    expect unfinished_files().is_empty()
    expect files_under("pack").is_empty() or files_under("pack") == files_under("whole")
  })
}

test "whatever fails, the pack is whole or isn't there" with scenarios {
  with_tool(() => check_all_or_nothing("{command} --seed 1 --out pack"))
}

test "whatever fails, the evaluation is whole or isn't there" with scenarios {
  with_tool(() => {
    write_file("replies", "{replies_header}ann,A1,1000000,5")
    check_all_or_nothing("{command} --seed 1 --replies replies --out results")
  })
}

test "whatever fails, the reminders are saved with their evaluation or not at all" with scenarios {
  with_tool(() => {
    write_file("replies", replies_header)
    check_all_or_nothing("{command} --seed 1 --replies replies --remind --out results")
  })
}

test "two draws into one folder are never mixed" with scenarios {
  with_tool(
    () => check_concurrent("{command} --seed 1 --out pack", "{command} --seed 2 --out pack", busy: [
      "busy",
    ])
  )
}

test "an evaluation and a draw into one folder are never mixed" with scenarios {
  with_tool(() => {
    write_file("replies", replies_header)
    draw_command = "{command} --seed 1 --out pack"
    check_concurrent("{draw_command} --replies replies", draw_command, busy: ["busy"])
  })
}
