# Reviews

## 2027-01-08, at 00ab232
**No bug found.**

### Tried, on the built program
- 3,000 generated books, each drawn, answered in its own selection.csv, evaluated and reminded. Ids
  and categories had quotes, separators, line breaks, formula signs and their own `'`. The sample,
  references, letters' rows, six figures and reminders all matched a model written for this review.
- Amounts and intervals at and past their limits, `-0.00`, and odd ways to write a number.
- Files that were empty, doubled, cut short, in UTF-16, linked, piped in, replaced during a run or
  had stray quotes. The program's own sheets as input.
- An output that exists, is a link, lies inside a pack or appears during the run. Two runs at once,
  five signals, an ignored SIGHUP and a failing write. No pack was replaced or appeared in part.
- 2,000,000 holdings, of one client and of 300,000, and a plan with 200,000 categories. No run took
  over 10 seconds or about 2.2 GB.

Not tried: printing a letter, or passing a sheet through a real spreadsheet.

### Gaps for the owner to decide
Each was seen, and each could hurt a user, worst first. None is counted as a bug, since it's
documented, follows a ticket or could fairly be wanted.

1. **A changed instruction gives reminders other clients' references.** After drawing the example,
   mark C1001 `no_mail`, as when a client objects to the first letter. Run `--remind` with the pack's
   selection.csv. It exits with 0, and Luc Exemple's reminder is L0001, which was Anna Muster's
   letter. The other two shift too. README.md warns of this, and the last ticket accepts comparing
   the records. But the replies' own `reference` column contradicts the run, and there's no warning.
   Likewise, 7 of 12 wrong seeds accepted example/replies.csv, which is complete, and wrote reminders.
2. **The upper limit isn't 95% sure for a holding that's booked far below its true size.** Take 100
   holdings of 100'000 and one of 1.00, with an interval of 200'000. All 50 sampled ones agree, and
   the limit for "too low" is 600'000.00. If the 1.00 is really 5'000'000, only 1 draw in 200,000
   samples it. That's the ticket's formula, but record.txt warns only of holdings missing from the
   list. Two zero values with `zero_every` of `none` get a limit of 0.00, with nothing sampled.
3. **A file that's cut inside its last amount is accepted.** Without its last 8 bytes,
   example/holdings.csv has 9 for 9'870.45. Without its last 4, example/replies.csv confirms 400 for
   400000, and "found" goes from 18'866.50 to 418'466.50. The only sign is the missing last line
   break, which CSV allows. Nothing tells auditors to compare the whole with the bank's ledger.
4. **Two stray quotes and a mistyped `mail` cell send one client's holdings to another.** The mailing
   rows `A,"Anna,,de,no mail` and `B,Bob",Street 1,en,send`, where B holds nothing, address A's letter
   to Street 1. README.md names this limit, and an earlier ticket settled that it stays.
5. **`Reminders: 0.` can come with `Open: 1.`,** if that holding is a no-mail client's. This is the
   open question in NOTES.md.
6. **A kill, or Ctrl-\\, leaves a hidden .partial-tree-of-NAME folder** with the unfinished pack. A run
   into another output doesn't remove it. NOTES.md says so of a kill, and README.md didn't.
7. **Two sound files are refused,** with exit 1 and a clear message:
   - One with two unknown columns of the same name, such as two `comment` columns added to the
     replies. NOTES.md says only that unknown columns are ignored.
   - A pack's own selection.csv, if a comma-separated holdings file has the description
     `Gold bars; fine; Zurich` with a second line `nos. 1; 2; 3; 4; 5`. The draw accepts it, but
     between the sheet's semicolons it seems to contain other rows.
