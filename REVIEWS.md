# Reviews

## 2027-01-08, at 00ab232
**No bug found.**

### Tried, on the built program
- 3,000 generated books, each drawn, answered in its own selection.csv, evaluated and reminded. Ids
  and categories had quotes, separators, line breaks, formula signs and their own `'`. The sample,
  references, letters' rows, six figures and reminders all matched a model written for this review.
- Amounts and intervals at and past their limits, `-0.00`, and odd ways to write a number.
- Files that were empty, doubled, cut short, in UTF-16, linked, piped in, replaced during a run or
  had stray quotes. The program's own sheets as input.
- An output that exists, is a link, lies inside a pack or appears during the run. Two runs at once,
  five signals, an ignored SIGHUP and a failing write. No pack was replaced or appeared in part.
- 2,000,000 holdings, of one client and of 300,000, and a plan with 200,000 categories. No run took
  over 10 seconds or about 2.2 GB.

Not tried: printing a letter, or passing a sheet through a real spreadsheet.

### Gaps for the owner to decide
Each was seen, and each could hurt a user, worst first. None is counted as a bug, since it's
documented, follows a ticket or could fairly be wanted.

1. **A changed instruction gives reminders other clients' references.** After drawing the example,
   mark C1001 `no_mail`, as when a client objects to the first letter. Run `--remind` with the pack's
   selection.csv. It exits with 0, and Luc Exemple's reminder is L0001, which was Anna Muster's
   letter. The other two shift too. README.md warns of this, and the last ticket accepts comparing
   the records. But the replies' own `reference` column contradicts the run, and there's no warning.
   Likewise, 7 of 12 wrong seeds accepted example/replies.csv, which is complete, and wrote reminders.
2. **The upper limit isn't 95% sure for a holding that's booked far below its true size.** Take 100
   holdings of 100'000 and one of 1.00, with an interval of 200'000. All 50 sampled ones agree, and
   the limit for "too low" is 600'000.00. If the 1.00 is really 5'000'000, only 1 draw in 200,000
   samples it. That's the ticket's formula, but record.txt warns only of holdings missing from the
   list. Two zero values with `zero_every` of `none` get a limit of 0.00, with nothing sampled.
3. **A file that's cut inside its last amount is accepted.** Without its last 8 bytes,
   example/holdings.csv has 9 for 9'870.45. Without its last 4, example/replies.csv confirms 400 for
   400000, and "found" goes from 18'866.50 to 418'466.50. The only sign is the missing last line
   break, which CSV allows. Nothing tells auditors to compare the whole with the bank's ledger.
4. **Two stray quotes and a mistyped `mail` cell send one client's holdings to another.** The mailing
   rows `A,"Anna,,de,no mail` and `B,Bob",Street 1,en,send`, where B holds nothing, address A's letter
   to Street 1. README.md names this limit, and an earlier ticket settled that it stays.
5. **`Reminders: 0.` can come with `Open: 1.`,** if that holding is a no-mail client's. This is the
   open question in NOTES.md.
6. **A kill, or Ctrl-\\, leaves a hidden .partial-tree-of-NAME folder** with the unfinished pack. A run
   into another output doesn't remove it. NOTES.md says so of a kill, and README.md didn't.
7. **Two sound files are refused,** with exit 1 and a clear message:
   - One with two unknown columns of the same name, such as two `comment` columns added to the
     replies. NOTES.md says only that unknown columns are ignored.
   - A pack's own selection.csv, if a comma-separated holdings file has the description
     `Gold bars; fine; Zurich` with a second line `nos. 1; 2; 3; 4; 5`. The draw accepts it, but
     between the sheet's semicolons it seems to contain other rows.

## 2027-01-08, a second review, at c59f6a4
**No bug found.** This one looked where the review above didn't.

### Tried, on the built program
- The command line: edge dates, missing and misspelt options, values that look like options, and
  seeds, bank names and reply addresses with line breaks, markup or odd Unicode.
- Paths with `..`, linked parents, odd characters and 255-byte names. A link or a folder planted at
  .partial-tree-of-NAME, three umasks, closed standard streams and too few file descriptors.
- 630 draws and reminder runs with a failing system call, such as a sync, a rename or a close, at
  each place in turn. The output was always whole or absent, and whole if the run exited with 0.
- 109,795 holding ids, including every one of up to four characters from 19 troublesome ones. Each
  had its own answer in selection.csv, and got it. Every Unicode character went through a letter.
- Chance itself. Over 2,000 seeds, each of the example's holdings was sampled about as often as its
  size calls for. In 600 audits of a book with randomly placed false holdings, the upper limit always
  covered the true overstatement.
- Exports with CR line ends, a `sep=` line, a total row or 16,384 columns, and one of 4.4 GB, which
  took 19 seconds.

Still not tried: printing a letter, or a real spreadsheet. There was no browser or spreadsheet to use.

### More gaps for the owner to decide
Each was seen, worst first. None is counted as a bug, for the same reasons as above.

1. **Errors in a regular pattern can be missed far more often than 5% of the time.** Give 100 clients
   two holdings of 50'000 each, with an interval of 200'000, and let every client's second holding be
   fictitious. The books are 5'000'000 too high, but 101 of 200 seeds gave a limit below that, such
   as 600'000.00 with nothing found. That comes of SPEC.md's fixed interval: the seed moves the start,
   and the bank's ids decide the order. Neither README.md nor record.txt warns of it.
2. **Comparing the two records doesn't settle whether the reminders are right.**
   - record.txt leaves out `--reply-to`. Draw with `Example Audit AG` and remind with `Somebody Else`.
     The records match, and the reminders ask clients to return their holdings to Somebody Else.
   - Correcting C1001's street, as after a returned letter, changes just the mailing file's SHA-256.
     So does marking C1001 `no_mail` and C1004 `send`, which moves L0001 to L0003 to other clients. The
     records don't tell the harmless change from the harmful one.
3. **A no-mail instruction under a slightly different id is ignored without a word.** Add the row
   `c1001,Anna Muster,,de,no_mail,` to example/mailing.csv, and she still gets her letter. So she does
   if the id is `C1001` with an unseen U+FEFF or U+200B. NOTES.md says that ids are compared exactly.
   Likewise, a holding that's repeated with U+200B after its id counts twice.
4. **The replies have to include every earlier answer.** Leave L0001's row out of example/replies.csv,
   as in a file of just the week's new replies. That client is reminded, and their difference of 6'000
   drops out of "found". That's the ticket's rule, but README.md doesn't say to keep one growing file.
5. **The sheets can put a `'` inside a cell,** where NOTES.md and record.txt speak only of one in front.
   It guards against formulas, but the description `Alpen N, nom. 100,-` becomes `Alpen N, nom. 100,'-`
   in selection.csv. Rename the example's Cash to `Cash;+other`, and the worksheet has `Cash;'+other`.
   Hashing that in step 5 gives a start of 346956.14, where the draw's is 16660.31.
6. **Exit 3 doesn't always mean that nothing was left.** If the last sync fails, the whole pack is
   there. If the cleanup fails too, as with `ulimit -n 10`, the hidden .partial-tree-of-NAME stays, and
   can hold client data. The message mentions neither.
7. **Some line breaks don't become lines in a letter:** any in a client's name or in one `--reply-to`,
   and a lone CR in an address. The parts go in one element of the page, with no break between them.
