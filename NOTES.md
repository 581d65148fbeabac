# Notes

## Open questions about the spec
None.

## Rules that must always hold
1. Every holding at least as large as its category's interval is selected. A large overdraft counts
   as large.
2. The sampled and unsampled amounts add up exactly to the whole.
3. A letter or a reminder contains only its own client's holdings.
4. Every selected client gets exactly one letter or, if marked for no mail, one line on the follow-up
   list and no letter. Nobody is asked in their place.
5. The same holdings, plan and seed always give the same sample, and the worksheet is enough to
   repeat it.
6. A pack, or an evaluation with its reminders, is written whole or not at all, and never over an
   earlier one.
7. Each selected client has one reference, which nobody shares. That one and no other heads the table
   in their letter and their reminder, and stands beside them in every list, selection.csv and
   results.csv included. No run succeeds with a reply of theirs filed under another.
8. Each sampled holding is exactly one of agreed, different and open, and their values add up to the
   sampled amount. Without an answer, it's never agreed and no upper limit covers it.
9. In each direction, found ≤ projected ≤ upper limit. A difference in the other direction never
   offsets them.
10. `--remind` writes exactly one reminder for each client who takes mail and has a sampled holding
    with no answer, whatever else they have answered. Nobody else is reminded or counted in
    `Reminders:`, so a no-mail client never is.
11. A reminder doesn't show which holdings are open or were sampled, or any confirmed amount.
12. If an evaluation's record begins with the pack's, each reminder has the reply address of its first
    letter.

## Other rules
### Options and files
- A seed, a bank's name or a reply address that's blank or isn't UTF-8 is refused.
- An option that's given twice is refused, apart from `--reply-to`.
- Any mistake in a file stops the run at the first one, and nothing is written. No row is skipped,
  apart from one whose cells are all empty.
- Spaces around a cell are dropped. Categories are then compared exactly, so `Cash` isn't `cash`.
  Column names ignore case, and unknown columns are ignored.
- A cell seems to contain other rows if a line break in it has enough separators before it to finish
  its row and enough after it to begin another. In the mailing instructions a real address can look
  like that, so there the cell also has to have `send` or `no_mail` between its separators.
- Amounts are never rounded. One with a comma, an exponent or more than two decimals is refused.
- Holdings whose sizes add up to more than CHF 92'233'720'368'547'758.07 are refused.
- A client with no mailing instructions is a mistake, even if they wouldn't have been selected.
- A mistake in the holdings is reported before a `no_mail` row that nearly matches another id. An
  evaluation refuses such a row too.

### The draw
- A category whose total is below its interval may have nothing selected. A file with no holdings
  gives a pack with no letters.

### Letters and sheets
- A letter lists all that its client holds, in every category. It doesn't say which were sampled.
- A letter doesn't show its client's id, and has no date but the holdings' own.
- A letter's table begins with a heading row across its whole width, above the column names. It reads
  as the line under the subject does, such as `Referenz L0002`, and doesn't name the client.
- A reminder's one more line is in its client's language, and comes after the address.
- Only LF and CR break a line, and other characters, such as U+2028, don't. In a cell of a letter's
  table, not even those start a new line.
- Each line of an address loses the spaces around it, and a U+FEFF that begins the address is dropped.
  The lines of a name or a `--reply-to` aren't trimmed.
- The lists show a name with its line breaks, and an address with commas between its lines.
- The sheets have semicolons and a byte-order mark, for a Swiss spreadsheet. An id that it might read
  as another number, such as e1, gets a `'` in front, as 007 does.

### Replies and their evaluation
- An id in the replies means the one that the sheets write that way, if the holdings have it, and
  otherwise itself. The client is found first, and then the holding among that client's.
- A row of the replies is checked even if its `confirmed_chf` is empty. If that row is for an
  unsampled holding, it's then left out of the results.
- A mistake in the replies is reported with no id, name or amount.
- An extra holding still counts as unsampled, so its stratum is still scaled and still counts for the
  upper limit's first part. It's `extra` even if the client agrees, and is in none of the numbers and
  values agreed, different and open. Those values are the books', with their signs.
- An upper limit that isn't yet known isn't worked out, so it can't be refused as too large.
- evaluation.csv is in order of category. Its total is the last row, and has no category.
- Neither record names a client, or gives the number of reminders.

### Saving
- The output folder's parent has to exist.
- A run that's stopped by Ctrl-C, SIGTERM or SIGHUP takes up to a minute to remove its unfinished
  folder. A second Ctrl-C or a power cut can leave that folder, as a kill can.
