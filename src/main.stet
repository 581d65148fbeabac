// letterpack reads the auditors' files, draws the sample and saves the pack, or with --replies
// their evaluation and any reminders. It exits with 1 for a mistake in a file, 2 for a wrong option
// or a file that can't be read, and 3 if it can't save.
import cli
import file_trees
import io
import sockets
import system
import time
import ./evaluation { Evaluation }
import ./inputs
import ./letter { Audit }
import ./line_breaks
import ./near_ids
import ./pack { Pack }
import ./record
import ./references
import ./reminders { Reminders }
import ./replies { Replies }
import ./reply_file
import ./sheet

// Draws a repeatable, value-weighted sample of holdings, and writes it to a new folder.
data Options {
  holdings: cli.File,  // CSV: client_id, holding_id, category, description, value_chf, [quantity]
  mailing: cli.File,   // CSV: client_id, name, address, language, mail, [note]
  plan: cli.File,      // CSV: category, interval, negative_interval, zero_every
  seed: Words,         // any text; the same seed repeats the draw
  as_of: time.Date,    // the day on which the holdings were valued
  bank: BankName,      // the bank's name, which heads each letter
  reply_to: Address,   // a line of the auditors' address; give this once for each line
  replies: cli.File?,  // selection.csv with confirmed_chf filled in; evaluates the draw
  remind: Bool,        // with --replies, also writes a reminder to each client who owes an answer
  out: cli.File,       // the folder to create
} where not remind or replies is not none, "--remind needs --replies"

Options is cli.Cli {
  holdings as "--holdings FILE",
  mailing as "--mailing FILE",
  plan as "--plan FILE",
  seed as "--seed TEXT",
  as_of as "--as-of YYYY-MM-DD",
  bank as "--bank NAME",
  reply_to as "--reply-to LINE",
  replies as "--replies FILE",
  out as "--out FOLDER"
}

// Bytes that aren't UTF-8 arrive escaped, and would be printed and hashed as other characters.
type Words = Text
  where not it.is_blank(), "can't be blank", system.raw_name_bytes(it) == it.bytes, "isn't UTF-8"

// The record shows this without quotes, so a second line could pass for one of the record's own.
type BankName = Words where not line_breaks.occur_in(it), "can't have a line break"

type Address = List<Words> where it.size > 0, "is needed"

// How long a run that's asked to stop may take to remove its unfinished pack.
const cleanup_time = 1m

data Failure { exit_code: u8, message: LogLine }

// The claims below follow a run from its files to its output. Each step is given just what the one
// before it returned, so what's proved of Pack.new and Evaluation.new holds of what's laid out.
// main's own claim ends the chain, by saying that a successful run gets that far.

// 1. The pack is made from just what the readers returned, with the seed that was given.
claim before Pack.new(holdings, clients, sources) {
  (last inputs.read_holdings returned held and identical(held, holdings))
    and (last inputs.read_instructions returned given and identical(given.clients, clients))
    and (last inputs.read_plans returned planned and identical(planned, sources.plans))
    and any cli.read<Options>(_, _, _, _, _) returned options { options.seed == sources.seed }
}

// 2. No pack is made past an unused no_mail row whose id nearly matches a mailed holder's.
claim before Pack.new(holdings, clients, _) { near_ids.misses_no_instruction(holdings, clients) }

// 3. The pack that's laid out is the one that was made, and no letter is laid out anywhere else.
claim before Pack.each_file(drawn, _, _) { last Pack.new returned made and identical(made, drawn) }
claim never uses letter.page except [Pack.each_file]

// 4. With --replies, an answer is taken only if its row's reference is empty, or is its client's in
// the pack that was made.
claim before Replies.add(_, client_id, _, _) {
  last Pack.new returned made
    and last sheet.Row.cell(column: "reference") returned reference
    and (reference.is_empty() or references.is_own_reference(reference, client_id, made.mailing))
}

// 5. The evaluation is of the pack that was made, and of the replies as they were read.
claim before Evaluation.new(drawn, answers, _, _) {
  (last Pack.new returned made and identical(made, drawn))
    and (last reply_file.read returned replied and identical(replied, answers))
}

// 6. The evaluation has reminders just if --remind was given.
claim before Evaluation.new(_, _, _, remind) {
  any cli.read<Options>(_, _, _, _, _) returned options { options.remind == remind }
}

// 7. The evaluation that's laid out is the one that was made, and it's laid out at most once.
claim before Evaluation.each_file(evaluated, _, _) {
  last Evaluation.new returned made and identical(made, evaluated)
}

claim before Evaluation.each_file(_, _, _) { Evaluation.each_file never called }

// 8. A reminder is laid out only as part of an evaluation, and any other page is a first letter.
claim never uses Reminders.each_file except [Evaluation.each_file]
claim never uses letter.reminder except [Reminders.each_file]
claim never uses letter.lay_out except [letter.page, letter.reminder]

fn read_input(path: Path) -> List<u8> {
  io.read(path) catch e {
    fail Failure { exit_code: 2, message: "{system.unquoted_line(e.unquoted())}" }
  }
}

fn mistake_in(file: cli.File, mistake: sheet.Mistake) -> Failure {
  Failure {
    exit_code: 1,
    message: "{file}: line {mistake.line}: {system.unquoted_line(mistake.message)}",
  }
}

fn draw(options: Options) -> Pack {
  plan_file = read_input(options.plan.path())
  mailing_file = read_input(options.mailing.path())
  holdings_file = read_input(options.holdings.path())
  plans = inputs.read_plans(plan_file) catch e { fail mistake_in(options.plan, e) }
  instructions = inputs.read_instructions(mailing_file) catch e {
    fail mistake_in(options.mailing, e)
  }

  clients = instructions.clients
  holdings = inputs.read_holdings(holdings_file, plans, clients) catch e {
    fail mistake_in(options.holdings, e)
  }

  near_ids.refuse_near_misses(holdings, clients) catch e {
    fail mistake_in(options.mailing, sheet.Mistake {
      line: instructions.line_of(e.client_id),
      message: "this no_mail row has no holdings, but its id nearly matches another",
    })
  }

  sources = record.Sources {
    seed: options.seed,
    plans,
    holdings_hash: record.hash(holdings_file),
    mailing_hash: record.hash(mailing_file),
    plan_hash: record.hash(plan_file),
  }

  Pack.new(holdings, clients, sources)
}

fn evaluate(drawn: Pack, file: cli.File, remind: Bool) -> Evaluation {
  replies_file = read_input(file.path())
  answers = reply_file.read(replies_file, drawn.walks, drawn.mailing) catch e {
    fail mistake_in(file, e)
  }

  Evaluation.new(drawn, answers, record.hash(replies_file), remind) catch _ {
    fail Failure {
      exit_code: 1,
      message: "{file}: a figure is too large, above the largest total that holdings may have",
    }
  }
}

// The folder appears whole or not at all, and only its owner can read it. One that's already there
// is left alone, so that an earlier draw's evidence isn't lost or mixed with this one's.
fn save(drawn: Pack, evaluated: Evaluation?, audit: Audit, folder: Path) {
  options = system.TreeOptions { max_total_bytes: Size.largest(), max_entries: Size.largest() }
  file_trees.save_tree_with(folder, options, tree => {
    if evaluated is some(results) {
      results.each_file(audit, (name, contents) => tree.add_file(name, fill: add => add(contents)))
    } else {
      drawn.each_file(audit, (name, contents) => tree.add_file(name, fill: add => add(contents)))
    }
  })
}

fn main() -> u8 {
  // A run that reports success has laid out all of the pack's files or, given replies, all of the
  // evaluation's and none of the pack's. --help exits with 0 too, and is a failure of cli.read.
  claim if result == 0 {
    cli.read<Options> failed _ or any cli.read<Options>(_, _, _, _, _) returned given {
      if given.replies is none {
        Pack.each_file returned _ and Evaluation.each_file never called
      } else {
        Evaluation.each_file returned _ and Pack.each_file never called
      }
    }
  }

  options = cli.read<Options>("letterpack", reject_repeats: true) catch e { return cli.report(e) }

  // reject_repeats covers only the options that take a value.
  if Env.args().count(argument => argument == "--remind") > 1 {
    return io.report(2, "letterpack: --remind was given twice (see --help)")
  }

  drawn = draw(options) catch e { return io.report(e.exit_code, "letterpack: {e.message}") }
  evaluated = options.replies.map(file => evaluate(drawn, file, options.remind)) catch e {
    return io.report(e.exit_code, "letterpack: {e.message}")
  }

  audit = Audit {
    bank: options.bank,
    as_of: options.as_of,
    reply_to: options.reply_to.map(line => Text(line)),
  }

  // Ctrl-C cancels the save, which then removes the client data that it has written.
  (_, received) = sockets.until_signal([:int, :term, :hup], cleanup_time, () => {
    save(drawn, evaluated, audit, options.out.path())
  }) catch e {
    return io.report(3, "letterpack: can't save the pack: {e}")
  }

  if received is some(signal) { Signals.exit_with_signal(signal) }

  Console.print(evaluated?.summary() else drawn.summary())
  0
}
