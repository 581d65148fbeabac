# Notes

## Open questions about the spec
None.

## Rules that must always hold
1. Every holding at least as large as its category's interval is selected. A large overdraft counts
   as large.
2. The sampled and unsampled amounts add up exactly to the whole.
3. A letter contains only its own client's holdings.
4. Every selected client gets exactly one letter or, if marked for no mail, one line on the follow-up
   list and no letter, not even a reminder. Nobody is asked in their place.
5. The same holdings, plan and seed always give the same sample, and the worksheet is enough to
   repeat it.
6. A pack or an evaluation is written whole or not at all, and never over an earlier one.
7. Every letter's table has that letter's own reference in its heading, and no other.
8. No two clients share a reference, and every list gives a client the same one. So selection.csv
   puts each sampled holding under its own client's reference, and so does results.csv.
9. Each sampled holding is exactly one of agreed, different and open, and their values add up to the
   sampled amount. Without an answer, it's never agreed and no upper limit covers it.
10. In each direction, found ≤ projected ≤ upper limit. A difference in the other direction never
    offsets them.
11. Nobody who has answered for all of their sampled holdings is reminded, and nobody gets two
    reminders from one run.
12. A reminder doesn't show which holdings are open or were sampled, or any confirmed amount. It's a
    letter, so rules 3, 7 and 8 hold of it too.
13. No run succeeds with a reply filed under a reference that isn't its client's.
14. If an evaluation's record begins with the pack's, each reminder has the reply address of its first
    letter.

## Other rules
- A letter lists all that its client holds, in every category. It doesn't say which were sampled.
- In each category, negative and zero values have strata of their own, each with its running total
  and its start, so they never offset the positive values. Negative values are weighted by their
  size. Zero values have no weight, so the plan takes every Nth of them, or none.
- Any mistake in a file stops the run at the first one, and nothing is written. No row is skipped,
  apart from one whose cells are all empty.
- A cell may have several lines, unless a line break in it has enough separators before it to finish
  its row and enough after it to begin another. That's refused in every file, with advice to
  look for a stray quote or join the cell's lines. In the mailing instructions a real address can
  look like that, so there the cell also has to have `send` or `no_mail` between its separators. This
  check isn't to be sharpened.
- A client with no mailing instructions is a mistake, even if they wouldn't have been selected.
- Spaces around a cell are dropped. Ids and categories are then compared exactly, so `Cash` isn't
  `cash`. Column names ignore case, and unknown columns are ignored.
- Only the check for a `no_mail` row that nearly matches another id compares loosely. It needs the
  holdings, so a mistake in those is reported first. An evaluation makes that check too.
- A seed, a bank's name or a reply address that's blank or isn't UTF-8 is refused.
- A line break is LF, CR or CR LF. Other characters, such as U+2028, don't count as one.
- An option that's given twice is refused, apart from --reply-to.
- Amounts are never rounded. One with a comma, an exponent or more than two decimals is refused.
- Holdings whose sizes add up to more than CHF 92'233'720'368'547'758.07 are refused.
- A category whose total is below its interval may have nothing selected. A file with no holdings
  gives a pack with no letters.
- Letters are numbered from L0001 and follow-ups from F0001, each in order of client id. A letter
  shows its reference and not the client's id, and has no date but the holdings' own.
- The lists show a name with its line breaks, and an address with commas between its lines, however
  they were split. A line break in a cell of a letter's table doesn't start a new line.
- A letter's table begins with a heading row across its whole width, above the column names, which a
  browser repeats on each printed page. It reads as the line under the subject does, such as
  `Referenz L0002`, and has neither the client's name nor their id.
- The sheets are CSV, with semicolons and a byte-order mark, for a Swiss spreadsheet. A cell that it
  would run as a formula, or an id that it might read as another number, such as 007 or e1, gets a
  `'` in front, which isn't part of the id.
- The output folder's parent has to exist, and only the user who ran the command can read the pack.
- A run that's stopped by Ctrl-C, SIGTERM or SIGHUP removes its unfinished pack first, for up to a
  minute. A second Ctrl-C, a kill or a power cut can leave a private .partial-tree-of-NAME folder
  beside the output, with client data in it. The next run into that output removes it.
- An evaluation is saved by the same rules as a pack.
- An id in the replies means the one that the sheets write that way, if the holdings have it, and
  otherwise itself. The client is found first, and then the holding among that client's.
- A row of the replies is checked even if its `confirmed_chf` is empty. If that row is for an
  unsampled holding, it's then left out of the results.
- A mistake in the replies is reported with no id, name or amount.
- An extra holding still counts as unsampled, so its stratum is still scaled and still counts for the
  upper limit's first part. It's `extra` even if the client agrees, and is in none of the numbers and
  values agreed, different and open. Those values are the books', with their signs.
- An evaluation with a figure above CHF 92'233'720'368'547'758.07 is refused. An upper limit that
  isn't yet known isn't worked out, so it can't be too large.
- evaluation.csv is in order of category. Its total is the last row, and has no category.
- An evaluation's record.txt begins with the draw's, unchanged, and names no client either.
- An evaluation is checked against the pack only through the references that the replies fill in.
  For the rest, auditors compare the two records.
- `--remind` writes one reminder for each client who takes mail and has an open holding. An answer
  for an extra doesn't settle that, and an unsampled holding with no answer isn't open. A no-mail
  client is neither reminded nor counted in `Reminders:`.
- A reminder is the client's first letter, under the same reference, with one more line. That's in
  bold between the address and the subject, in the client's language.
- Reminders are part of their evaluation's folder, so they're saved with it or not at all. Their
  number is printed, and isn't in record.txt.
