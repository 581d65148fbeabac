# Notes

## Open questions about the spec
- **Does a selected client who is marked for no mail get a letter?** The spec asks for one letter per
  selected client, and also for a follow-up list. No letter is written for them, since one that's in
  the pack could be posted by mistake.
- **Does a letter list only the sampled holdings?** It lists all that the client holds, in every
  category, since clients are asked to "confirm what they hold". It doesn't say which were sampled.
- **How are negative and zero values treated "separately"?** In each category they have a running
  total and a start of their own, so they never offset the positive values. Negative values are
  weighted by their size. Zero values have no weight, so the plan takes every Nth of them, or none.
- **Is a large negative value "at least as large as the interval"?** It's taken to be. So a plan may
  sample negative values at a shorter interval than positive ones, but not at a longer one.
- **May a cell have several lines?** It may, unless a line break in it has enough separators before
  it to finish its row and enough after it to begin another. That's refused in all three files, since
  two stray quotes make such a cell of the rows between them. In the mailing instructions a real
  address can look like that, so there the cell also has to have `send` or `no_mail` between its
  separators. The alternative is to allow several lines only in an address.
- **Will the sheets be saved again as CSV?** They're written to be read, or filled in and saved as a
  workbook. Excel takes an id such as MAR1 or DEC-26 for a date, can round an amount of more than 11
  characters when it saves a CSV, and opens only 1,048,576 rows. Marking every id that has a digit
  would stop the first, but would show C1001 as `'C1001`. Writing xlsx would stop the first two.
- **Should every page of a long letter carry its reference?** Only the first page and the reply box
  do, so a loose middle page doesn't say whose it is. The alternative is to repeat the reference in
  the table's heading.

## Rules that must always hold
1. Every holding at least as large as its category's interval is selected.
2. The sampled and unsampled amounts add up exactly to the whole.
3. A letter contains only its own client's holdings.
4. Every selected client gets exactly one letter or, if marked for no mail, one line on the follow-up
   list and no letter. Nobody is asked in their place.
5. The same holdings, plan and seed always give the same sample, and the worksheet is enough to
   repeat it.
6. A pack is written whole or not at all, and never over an earlier one.

## Other rules
- Any mistake in a file stops the run at the first one, and nothing is written. No row is skipped,
  apart from one whose cells are all empty.
- A client with no mailing instructions is a mistake, even if they wouldn't have been selected.
- Spaces around a cell are dropped. Ids and categories are then compared exactly, so `Cash` isn't
  `cash`. Column names ignore case, and unknown columns are ignored.
- A seed, a bank's name or a reply address that's blank or isn't UTF-8 is refused.
- An option that's given twice is refused, apart from --reply-to.
- Amounts are never rounded. One with a comma, an exponent or more than two decimals is refused.
- Holdings whose sizes add up to more than CHF 92'233'720'368'547'758.07 are refused.
- A category whose total is below its interval may have nothing selected. A file with no holdings
  gives a pack with no letters.
- Letters and follow-ups are numbered in order of client id. A letter shows its reference and not the
  client's id, and has no date but the holdings' own.
- The sheets are written with semicolons and a byte-order mark, for a Swiss spreadsheet. A cell that
  it would run as a formula, or an id that it would read as another number, such as 007, gets a `'`
  in front, which isn't part of the id.
- The output folder's parent has to exist, and only the user who ran the command can read the pack.
- A run that's stopped by Ctrl-C, SIGTERM or SIGHUP removes its unfinished pack first, for up to a
  minute. A second Ctrl-C, a kill or a power cut can leave a private .partial-tree-of-NAME folder
  beside the output, with client data in it. The next run into that output removes it.
