# Audit Sample Letter Packs

`letterpack` is a command for auditors who ask a sample of a bank's clients to confirm what they hold.
It draws the sample from a list of holdings, and writes a *pack*: a folder with a letter for each
selected client, lists for tracking the replies, and a record from which anyone can repeat the draw.
Once the replies are in, it evaluates them, and can remind the clients who haven't answered.

## How the sample is drawn
The command adds up the holdings one after another, and selects the holding that it has reached each
time the running total has grown by a fixed amount. That amount is the *interval*, and you choose it
for each category in a *plan*. With an interval of CHF 500'000, a holding of 50'000 has one chance in
ten, and one of 500'000 or more is always selected. A text that you choose, the *seed*, decides where
in the first interval the selection starts.

Each category's positive, negative and zero values are sampled separately, so they never offset each
other. Each such group is a *stratum* (plural *strata*), with its own running total, interval and
start. Negative values, such as overdrafts, count by their size. Zero values have no size, so the plan
takes every Nth of them, or none.

A client with a selected holding gets a letter. If they're marked for no mail, they go on a follow-up
list instead, and nobody is asked in their place. Each letter and follow-up has a *reference*, which
counts up from L0001 or F0001 in order of client id.

## Drawing a pack
From the project's folder, build the command and try it on the files in example/:

    stet build
    tmp/main --holdings example/holdings.csv --mailing example/mailing.csv --plan example/plan.csv \
      --seed 2026-year-end --as-of 2026-12-31 --bank "Example Private Bank" \
      --reply-to "Example Audit AG" --reply-to "8010 Zürich" --out tmp/pack

That creates tmp/pack, with the same files as example/pack, and prints:

    Sampled 7 of 14 holdings, CHF 2'489'682.50 of 3'574'535.10.
    Letters: 4. No-mail clients to follow up: 1.

`--as-of` is the day on which the holdings were valued, and `--bank` heads each letter. `--reply-to` is
given once for each line of the auditors' address. `--out` names a folder that doesn't exist yet.
Running the same command into another folder gives the same files, byte for byte.

For a real audit:
- **Choose the seed after the bank has handed over the holdings,** since whoever knows it can predict
  the sample.
- **Compare the whole with the bank's ledger.** That's the last amount on the first printed line. A
  file that's cut inside its last amount is accepted, so 9'870.45 can be read as 9.
- **Print a long letter first,** and have a native speaker read the wording in src/wording.stet.
  Nothing checks how a letter or a reminder looks in print, whether your browser repeats the table's
  heading on each page, or whether the address fits your envelopes.

### The files that it reads
The holdings, the mailing instructions and the plan are UTF-8 CSV files with a header row, separated
by commas or semicolons. Two columns of the same name are refused, even if the command doesn't use
them. Amounts are in francs, as in `1234.5` or `-1'234.50`.

| File | Column | Meaning |
|-|-|-|
| holdings | `client_id`, `holding_id` | Together, they have to be unique |
| | `category` | One of the plan's |
| | `description`, `value_chf` | Shown in the letter |
| | `quantity` | Any text for the letter, such as `110 oz`. The column is optional |
| mailing | `client_id`, `name` | One row for each client who has a holding |
| | `address` | With a line break between its lines. It may be empty for `no_mail` |
| | `language` | `de`, `fr`, `it` or `en`. Empty means `en` |
| | `mail` | `send` or `no_mail` |
| | `note` | Shown on the auditors' lists, and never in a letter. The column is optional |
| plan | `category` | One row for each |
| | `interval` | The interval for the positive values |
| | `negative_interval` | The interval for the negative values. It can't be above `interval`, and is the same if it's empty. `0.01` selects them all |
| | `zero_every` | N selects every Nth holding of zero value, so `1` selects them all. `none` selects none |

In a name, an address or a `--reply-to`, each LF, CR or CR LF starts a new line of the letter, and
blank lines are left out. A line break in `--bank` is refused. An address of only the invisible
character U+200B isn't refused as empty, so its letter has a name and no address.

A `no_mail` row whose id has no holdings is refused if it nearly matches the id of a `send` client who
has some, whether or not they're selected. That check reads A to Z as a to z, and drops the invisible
U+200B and U+FEFF. Ids are otherwise compared exactly. **Other slips in an id aren't noticed,** so with
`no_mail` under C1O01, C1001 can still get a letter.

Two stray quotes can make one cell of the rows between them, so a cell that seems to contain other
rows is refused. That check goes by the cell's shape, so it can be wrong either way:
- It can refuse an honest cell of several lines, which is read once you join its lines. That can even
  happen to the pack's own selection.csv, if a description has several lines and many semicolons.
- It can miss a swallowed mailing row whose `mail` cell is also invalid.

### The files that it writes
| In the new folder | Contents |
|-|-|
| letters/L0001.html, … | A letter for each selected client who takes mail, to print on A4 from a browser. Its reference heads the table of holdings on every page |
| checklist.csv | A row for each letter, with columns for tracking its reply |
| follow-up.csv | A row for each selected client who is marked for no mail |
| selection.csv | Each sampled holding, with the letter or follow-up that covers it |
| worksheet.csv | Every holding's step along the running total, and the points that it hit |
| reconciliation.csv | The sampled, unsampled and whole amounts, by category and in total |
| record.txt | The seed, the reply address, the plan, the starts, the inputs' SHA-256 and the steps for repeating the draw |

The sheets are CSV. So that a spreadsheet won't change a cell or run it as a formula, they can put a
`'` in front of it, as in `'007`, or inside it, as in `nom. 100,'-`. That mark isn't part of the text.
When you repeat the draw, take a category from record.txt's tables, which have it without the mark.

A spreadsheet may still take an id such as MAR1 for a date, and may round a long amount when it saves
a CSV. Excel opens only the first 1,048,576 rows.

Two million holdings take about 13 seconds and 2 GB of memory.

## Evaluating the replies
As the answers come in, fill in `confirmed_chf` in a copy of selection.csv, for letters and follow-ups
alike. Then give it as `--replies`, with the draw's own options and a new `--out`:

    tmp/main --holdings example/holdings.csv --mailing example/mailing.csv --plan example/plan.csv \
      --seed 2026-year-end --as-of 2026-12-31 --bank "Example Private Bank" \
      --reply-to "Example Audit AG" --reply-to "8010 Zürich" \
      --replies example/replies.csv --out tmp/results

That repeats the draw, writes the same files as example/results, and prints:

    Sampled 7 of 14 holdings, CHF 2'489'682.50 of 3'574'535.10.
    Agreed: 2. Different: 5. Open: 0. Extra: 1.
    Books too high: found CHF 18'866.50, projected 36'489.10, upper limit 3'058'980.93.
    Books too low: found CHF 163.00, projected 188.00, upper limit 3'000'225.50.

The replies are read like the other files, in any order, and need only `client_id`, `holding_id`,
`value_chf` and `confirmed_chf`. An id may keep the `'` that the sheets put before it. You can add a
row for any holding of a selected client. The run exits with 1 for a holding that's unknown, repeated
or of an unselected client, for a `reference` that isn't exactly the client's in this run, for a
`value_chf` that isn't the holding's, for a bad amount, and for a figure above
CHF 92'233'720'368'547'758.07.

**Keep one growing file of replies.** A run knows nothing of earlier ones, so a sampled holding whose
row is left out is open again.

**Only references that are filled in are checked,** so keep that column, and the rows that have no
answer yet.

The command doesn't read the pack, so a wrong seed or plan is noticed only if a row doesn't fit the
new draw. Check that the evaluation's record.txt begins with the pack's.

### What the results mean
A sampled holding is `open` until it has a confirmed amount, and then `agreed` or `different`. An
unsampled one with a confirmed amount is `extra`. A difference is the value minus the confirmed
amount, so above zero the books are too high, for overdrafts too. Each direction has its own figures:
- **Found** is the sum of the differences.
- **Projected** is their sum once those that stand for unsampled holdings are scaled to the interval.
- **The upper limit** adds an allowance for sampling, at 95% confidence. It's `not yet known` while a
  holding that it covers is open. The whole's limit isn't the sum of the categories'.

**The limit doesn't cover holdings that are missing from the list,** since they can't be sampled. **It
can also be too low:**
- for a holding booked far below its true size. That's seldom sampled, and its difference alone can be
  above the limit;
- for unsampled zero values, which it doesn't allow for unless a sampled one differs;
- for errors that recur in step with the interval. With 200 equal holdings, every second one
  fictitious and every fourth sampled, 49 of 100 seeds gave too low a limit.

| In the new folder | Contents |
|-|-|
| results.csv | The rows of selection.csv and then the extras, with each one's confirmed amount, status, difference and projection |
| evaluation.csv | The number and value agreed, different and open, and the six figures, by category and in total |
| record.txt | The draw's record, the replies' SHA-256, the printed results and the steps for recomputing them |

Two million holdings take about 6 seconds, or 15 seconds and 2.4 GB if every one has a reply.

## Reminding those who haven't answered
Add `--remind` to an evaluation. The example's replies are complete, so this uses a selection.csv in
which nothing has been filled in yet:

    tmp/main --holdings example/holdings.csv --mailing example/mailing.csv --plan example/plan.csv \
      --seed 2026-year-end --as-of 2026-12-31 --bank "Example Private Bank" \
      --reply-to "Example Audit AG" --reply-to "8010 Zürich" \
      --replies example/pack/selection.csv --remind --out tmp/reminded

It writes the same three files, and a reminder for each client who takes mail and still has an open
holding. After the evaluation's four lines, it prints:

    Reminders: 4.

A reminder is the client's first letter with one more line, in bold above the subject. It keeps its
reference, as in reminders/L0003.html, and doesn't show which holdings are open. If there are none to
write, there's no reminders folder. Without `--replies`, `--remind` is refused.

**A client who is marked for no mail isn't reminded,** so `Reminders: 0.` doesn't mean that nothing is
open. Look in results.csv for open rows whose reference begins with F.

**If a client objects to mail after the draw,** keep the draw's `mail` cells, and take their reminder
out by hand. Changing a `mail` cell can move other clients' references.

Compare the two records before you mail the reminders. With another seed, plan or input file, the
references may be other clients', or a reminder may go to someone who was never asked. With another
`--reply-to`, clients are told to send their holdings there. If an older pack's record has no line for
the reply address, compare the other lines, and check the address against one of its letters.

Two million holdings that are all open, with 180,000 reminders, take about 10 seconds and 2.4 GB.

## When a run fails
| Exit code | Meaning |
|-|-|
| 1 | A file has a mistake. The message names the file and, for a mistake in a row, its line |
| 2 | An option is wrong, or a file can't be read |
| 3 | The output can't be saved, as when its folder already exists |
| 101, or 141 for a closed pipe | The output was saved, but the summary can't be printed |

The output is built in a hidden, private folder beside it, named .partial-tree-of-NAME. **A killed run
can leave client data there,** until the next run into that output. Exit 3 can leave that folder too.
A review also found that exit 3 can leave a whole pack, if only the last sync to the disk fails.

## What's proved and what's only tested
A rule that's *proved* holds for every input, and `stet prove` checks that. A rule that's *only tested*
holds on the cases that `stet test --scripts` tries. The tests that run the whole command are in
src/main.tests and src/end_to_end/. test/second_auditor.py is a separate implementation of the
record's steps, which checks the built command on 200,000 holdings.

The proofs cover what a successful run works out, from its seed and from the files as they were read.
Reading those files, putting the results into letters and sheets, and saving them are only tested. An
evaluation and its reminders are proved against the draw that their own run repeats. Only the replies'
rows tie it to the draw you mailed, so compare the two records.

At run time, arithmetic never overflows silently. The command can read only its inputs, and write only
its output folder and the hidden one beside it.

### The sample can be repeated, and misses no large holding
It's proved that:
- Each holding is counted once, unchanged, in the running total of its stratum, in order of client id
  and holding id.
- The intervals, weights and starts are those that the steps in record.txt give. A holding is selected
  exactly when a selection point falls in its part of the running total.
- Every holding at least as large as its interval is selected, and so is every overdraft that large.

It's only tested that:
- The worksheet repeats the draw, and has the number of points that each holding hit. Every cell is
  compared with the separate implementation.
- A second run gives the same files, and the order of the holdings' rows doesn't change the sample.

### The amounts add up
It's proved that the sampled total is that of the selected holdings, and that the sampled and unsampled
totals add up exactly to the whole, in value and in number. The totals that the sheets and the record
show are only tested.

### Just the selected clients are asked, about their own holdings
It's proved that:
- Each selected client is assigned exactly one letter or, if marked for no mail, one follow-up and no
  letter. Nobody else is assigned either.
- A letter or a follow-up is assigned its client's name and address, each of their holdings once, and
  no one else's.
- No `no_mail` row without holdings nearly matches a `send` client who has some. Which ids nearly
  match, and which line is named, is only tested.

It's only tested that:
- The letters, the lists and the record say what they should. The example's pack is compared byte for
  byte. On generated holdings, the files have to agree with each other, and a letter mustn't change
  with what other clients hold.
- A name, an address and the reply address keep their lines in a letter, whatever splits them.

### Each client has their own reference
It's proved that:
- Letters and follow-ups are each in order of client id, and no two are assigned the same reference.
- Each sheet puts a client's own reference beside their id, provided that it's given this draw's
  clients.
- An answer is taken only if the reference that was read with it is empty or its client's own.

It's only tested that:
- A client has the same reference in their letter, the lists and results.csv.
- References count up from L0001 and F0001, and each letter's table is headed by its own and no other.
- On generated replies, answered or not, a run succeeds just if every filled-in reference is right.

### The evaluation follows the record's steps
It's proved that:
- Each holding's status, difference and projection are exactly what the steps in record.txt give. So
  are the whole's counts, values and six figures. Differences in opposite directions never offset.
- The agreed, different and open holdings add up to the sample, in number and in value.
- A sampled holding counts as agreed only if its own value was confirmed. If one has no answer, the
  whole has no upper limit.
- In each direction, found ≤ projected ≤ upper limit, for each category and for the whole.

It's only tested that:
- Each category's row is worked out from just that category's holdings. The calculation is the
  whole's, which is proved.
- results.csv has the right rows, and the files and printed lines say what they should. Every cell of
  both sheets is compared with the separate implementation.
- A figure is refused only if it's too large.
- The upper limit has its 95% confidence, and only on eight books with known errors. It holds on four.
  The other four are the cases that the record warns of.

### Just those who owe an answer are reminded
It's proved that:
- With `--remind`, a client is assigned one reminder if they have a letter in the draw and a sampled
  holding with no answer. Nobody else is assigned one, and nobody two.
- A client who is marked for no mail is never assigned one, and nobody is without `--remind`.
- A reminder is assigned the same name, address, holdings and reference as its client's first letter.
  Given those, it reads the same whichever of the holdings were sampled.

It's only tested that:
- A reminder differs from the first letter by its one line alone, so that it shows the same reference
  and nothing from the replies. On 200,000 holdings, each is compared with the pack's letter.
- If the evaluation's record begins with the pack's, a reminder has its first letter's bank, date and
  reply address.
- The printed number of reminders is right, and `--remind` doesn't change the other three files.

### The input is read as it was given, or refused
It's only tested that:
- The files are read correctly, the replies' ids are matched, and mistakes are refused. The draw relies
  on that for every holding to have a plan and instructions, and for the totals to fit.
- On generated holdings, mailing instructions and plans, two stray quotes that join rows are refused,
  in whichever rows and column they are.
- The seed, the bank's name and the reply address reach the pack as they were typed, and none of them
  can add a line to the record.

### The output is saved whole or not at all
It's proved that a run makes a page for each letter and reminder that's due, and no other.

It's only tested that:
- Each of those pages is saved, once and under its own name.
- A pack appears whole or not at all, through kills, power cuts, a failing disk and a second run at the
  same time. An evaluation, with any reminders, is saved by the same code.
- A pack never replaces another, and only its owner can read it.
- A run that's asked to stop leaves no unfinished files.
