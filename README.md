# Audit Sample Letter Packs

`letterpack` draws a repeatable, value-weighted sample from a list of holdings, and writes
confirmation letters, control lists and a record of the selection. In each category it steps through
the running total at a fixed interval, from a start that the seed decides.

## Running it
Build it with `stet build`, and try it on the files in example/:

    tmp/main --holdings example/holdings.csv --mailing example/mailing.csv --plan example/plan.csv \
      --seed 2026-year-end --as-of 2026-12-31 --bank "Example Private Bank" \
      --reply-to "Example Audit AG" --reply-to "8010 Zürich" --out tmp/pack

It writes the files that are kept in example/pack, and prints:

    Sampled 7 of 14 holdings, CHF 2'489'682.50 of 3'574'535.10.
    Letters: 4. No-mail clients to follow up: 1.

For a real audit, choose the seed after the bank has handed over the holdings, since whoever knows it
can predict the sample. Running the same command into another folder gives the same files, byte for
byte.

It exits with 1 for a mistake in a file, which it names with the line, 2 for a wrong option or a file
that can't be read, and 3 if the pack can't be saved, as when the folder already exists. If the
pack was saved and only the summary can't be printed, it exits with 101, or 141 for a closed pipe.

## What it reads
Three UTF-8 CSV files with a header row, separated by commas or semicolons. Amounts are in francs, as
in `1234.5` or `-1'234.50`.

| File | Column | Meaning |
|-|-|-|
| holdings | `client_id`, `holding_id` | Together, they have to be unique |
| | `category` | One of the plan's |
| | `description`, `value_chf` | Shown in the letter |
| | `quantity` | Any text for the letter, such as `110 oz`. The column is optional |
| mailing | `client_id`, `name` | One row for each client who has a holding |
| | `address` | With a line break between its lines. It may be empty for `no_mail` |
| | `language` | `de`, `fr`, `it` or `en`. Empty means `en` |
| | `mail` | `send` or `no_mail` |
| | `note` | Shown on the auditors' lists, and never in a letter. The column is optional |
| plan | `category` | One row for each |
| | `interval` | The step through the positive values |
| | `negative_interval` | The step through the negative values. It's at most `interval`, which empty means too. `0.01` selects them all |
| | `zero_every` | N selects every Nth holding of zero value, so `1` selects them all. Or `none` |

Two stray quotes can make one cell of the rows between them, so a cell that seems to contain other
rows is refused. That check goes by the cell's shape, and has two limits. It can refuse an honest
cell of several lines, which is read once you join its lines. And it can miss a swallowed mailing row
whose `mail` cell is also invalid.

## What it writes
| In the new folder | Contents |
|-|-|
| letters/L0001.html, … | A letter for each selected client who takes mail, to print on A4 from a browser. Its reference heads the table of holdings on every page |
| checklist.csv | A row for each letter, with columns for tracking its reply |
| follow-up.csv | A row for each selected client who is marked for no mail |
| selection.csv | Each sampled holding, with the letter or follow-up that covers it |
| worksheet.csv | Every holding's step along the running total, and the points that it hit |
| reconciliation.csv | The sampled, unsampled and whole amounts, by category and in total |
| record.txt | The seed, the plan, the starts, the inputs' SHA-256 and the steps for repeating the draw |

The sheets are CSV. A spreadsheet may take an id such as MAR1 for a date, and may round a long amount
when it saves a CSV. Excel opens only the first 1,048,576 rows.

Two million holdings take about 13 seconds and 2 GB of memory.

## How it's checked
**Proved** of the pack that the command lays out, for the seed that was given and the holdings, plan
and instructions as they were read:
- Each holding is stepped through once, unchanged, on the one running total for its category and
  sign, in order of client id and holding id.
- Each running total has its plan's interval, and the weights and the start that the record's steps
  give. A holding is selected exactly when its step passes a selection point.
- Every holding at least as large as its interval is selected, and so is every overdraft that large.
- The sampled total is that of the selected holdings. With the unsampled total, it adds up exactly to
  the holdings, in value and in number.
- Each selected client is down for exactly one letter or, if marked for no mail, one follow-up and no
  letter. Nobody else is down for either.
- The statement behind a letter or a follow-up has each of its client's holdings once and no one
  else's, and that client's name and address.
- In a run that exits with 0, each letter that's due is laid out, from its own statement. No other
  letter is.
- Letters and follow-ups are each in order of client id, and no two of them share a reference.
- Wherever the checklist, the follow-up list or selection.csv has a row, its reference is that of
  the client whose id is beside it. That client's letter is laid out under the same one.

The proofs begin once the files have been read, and end where the results are turned into text. They
say nothing about a run that stops early.

**Only tested:**
- Reading the files, and refusing their mistakes. The draw relies on that for every holding to have a
  plan and instructions, and for the totals to fit. On generated files of all three kinds, two stray
  quotes that join rows have to be refused, in whichever rows and column they are.
- That the seed, the bank's name and the reply address reach the pack as they were typed.
- What the letters and the record say, which rows the lists have and what's in their other cells,
  and the name that each file is saved under. The example's pack is compared byte for byte. On
  generated holdings, the files have to agree with each other, and a letter mustn't change with what
  other clients hold.
- That references count up from L0001 and F0001, and that each letter's table is headed by its own
  reference and no other.
- That the worksheet repeats the draw, and how many points each holding hit. Every cell is compared
  with a separate implementation of the record's steps, on 200,000 holdings.
- That a second run gives the same files, and that the order of the holdings' rows doesn't change the
  sample.
- That a pack appears whole or not at all, through kills, power cuts, a failing disk and a second run
  at the same time, that it never replaces another, and that only its owner can read it. A run
  that's asked to stop leaves no unfinished files.

**Checked at run time:** arithmetic never overflows silently. The program can read only its three
inputs, and write only its output folder.

**Not checked:** how a letter looks in print, whether your browser repeats the table's heading on
each page, and whether the address fits your envelopes. Print a long one first, and have a native
speaker read the wording in src/wording.stet.
