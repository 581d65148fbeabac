// Runs the real main on a simulated machine, for the tests in this folder and in main.tests.
import server/scenarios { CommandResult, read_file, run_command, write_file }
import ../fixtures { replies_header }
import ../main

pub const plan_file = "category,interval,negative_interval,zero_every\ncash,1000000,10,none\n"

// Ann's first holding and Bo's overdraft are sure to be selected, and the rest all but sure not to.
pub const holdings_file = """
  client_id,holding_id,category,description,quantity,value_chf
  ann,A1,cash,Savings account,,1'000'000.00
  ann,A2,cash,Dollar account,USD 0.02,0.01
  bo,B1,cash,Overdraft,,-10
  cy,C1,cash,Closed account,,0
  """

pub const mailing_file = """
  client_id,name,address,language,mail,note
  ann,Ann Roth,"Seeweg 1
  8001 Zürich",de,send,Prefers mornings
  bo,Bo Keller,,,no_mail,Ask Mr Frei
  cy,Cy Moret,Genève,fr,send,
  """

pub const inputs_and_date = "--holdings holdings --mailing mailing --plan plan --as-of 2026-12-31"
pub const command = inputs_and_date + " --bank Testbank --reply-to Auditors --reply-to Bern"

// Runs a scene on a machine that has those three files.
pub fn with_tool(scene: fn()) {
  files: [(Str, [u8])] = [
    ("holdings", holdings_file),
    ("mailing", mailing_file),
    ("plan", plan_file),
  ]
  scenarios.run(main.main, autostart: false, files: files, scene)
}

// Replaces the three files with these rows. The usual plan selects each holding of CHF 100 or more.
pub fn write_inputs(holdings: [Text], clients: [Text], plans: [Str] = ["Cash,100,,none"]) {
  write_file(
    "holdings",
    "client_id,holding_id,category,description,value_chf\n{holdings.join("\n")}",
  )
  write_file("mailing", "client_id,name,address,language,mail\n{clients.join("\n")}")
  write_file("plan", "category,interval,negative_interval,zero_every\n{plans.join("\n")}\n")
}

// Draws a pack from these rows, with the usual plan.
pub fn draw_from(holdings: [Text], clients: [Text]) -> CommandResult {
  write_inputs(holdings, clients)
  run_command("{command} --seed year-end --out pack")
}

pub const example = embed "../../example/"
pub const example_draw = "{command} --seed 2026-year-end"

// The line that every run on the example prints first, and all that its draw prints.
pub const example_sampled = "Sampled 7 of 14 holdings, CHF 2'489'682.50 of 3'574'535.10.\n"
pub const example_drawn = example_sampled + "Letters: 4. No-mail clients to follow up: 1.\n"

// Runs a scene on a machine that has the example's holdings, mailing, plan and replies.
pub fn with_example(scene: fn()) {
  with_tool(() => {
    for (name, contents) in example {
      if not name.contains("/") { write_file(name.trim_suffix(".csv"), contents) }
    }

    scene()
  })
}

// Evaluates these rows as the replies to the example's draw.
pub fn evaluate_example(rows: Str, options: Str) -> CommandResult {
  write_file("replies", replies_header + rows)
  run_command("{example_draw} --replies replies {options}")
}

pub fn saved(path: Str) -> Text { read_file(path) else panic("{path} wasn't saved") }

pub fn files_under(folder: Str) -> Map<Text, List<u8>> {
  var found = Map<Text, List<u8>>()
  for path, contents in scenarios.main_host().edit_disk(disk => disk.files) {
    if path.cut_text("{folder}/").1 is some(name) { found[name] = contents }
  }

  found
}

pub fn reminders_in(folder: Str) -> List<Text> { files_under("{folder}/reminders").keys().sorted() }
