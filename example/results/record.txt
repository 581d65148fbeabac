Record of the selection

Bank: Example Private Bank
Holdings as at: 2026-12-31
Seed, as a JSON string: "2026-year-end"
Reply address, as JSON strings: "Example Audit AG", "8010 Zürich"

SHA-256 of the holdings: 40cfbee52dce176577b3fc480dfed621d0e016d17d6217fba8ca60d4fe69c744
SHA-256 of the mailing instructions: 43e81eee86e41d04437c5258ba050541679dca978d91b7d8c110e16447301616
SHA-256 of the plan: 0a942c45b9272a65e6b111f236db8499d9a9b68535024bbc7ca398d3a8226712

Plan

category           interval  negative_interval  zero_every
Cash              500000.00          100000.00           2
Securities       1000000.00         1000000.00        none
Precious metals   250000.00          250000.00           1

Draw

category         stratum       start  holdings  sampled
Cash             positive  296191.46         4        1
Cash             negative   51003.55         2        2
Cash             zero              1         2        1
Precious metals  positive  158312.75         2        1
Securities       positive  917784.11         4        2

Result

           holdings           CHF
sampled           7  2'489'682.50
unsampled         7  1'084'852.60
whole            14  3'574'535.10

Letters: 4
No-mail clients to follow up: 1

How to repeat the draw

1. Split each category's holdings into three strata: positive, negative and zero values.
2. Sort each stratum by client_id and then holding_id, comparing their UTF-8 bytes.
3. Give each holding a weight, which is its value in centimes without the sign. In the zero
   stratum, every weight is 1.
4. Take the stratum's interval from the plan, in the same units: interval, negative_interval or
   zero_every. If zero_every is none, select nothing from the zero stratum.
5. Take the SHA-256 of the stratum's key, which is the UTF-8 text SEED|CATEGORY|STRATUM. Read its
   64 hexadecimal digits as one number, and divide that by the interval. The remainder plus 1 is
   the start.
6. The selection points are start, start + interval, start + 2 x interval, and so on.
7. Keep a running total of the weights. A holding is selected if a point is above the total before
   it, and at or below the total after it. One that's hit several times is selected once.

worksheet.csv shows these steps for every holding. There and above, centimes are written as francs.
The sheets put a ' before an id or a category such as 007, so that a spreadsheet won't change it.
Leave that ' out in steps 2 and 5.

Mailing instructions play no part in the draw, and no selected client is replaced.

Evaluation of the replies

SHA-256 of the replies: d68cb82d11680db32b44cf224f8b968d9bf7b3338086eb85cc95587fb609c822

Sampled 7 of 14 holdings, CHF 2'489'682.50 of 3'574'535.10.
Agreed: 2. Different: 5. Open: 0. Extra: 1.
Books too high: found CHF 18'866.50, projected 36'489.10, upper limit 3'058'980.93.
Books too low: found CHF 163.00, projected 188.00, upper limit 3'000'225.50.

How to recompute the results

1. Repeat the draw. A sampled holding is open if it has no confirmed amount, and otherwise agreed or
   different. An unsampled holding with a confirmed amount is extra, and still counts as unsampled.
2. A difference is the value minus the confirmed amount. Above zero the books are too high, and
   below zero too low, for overdrafts too. Take the steps below for each direction separately, with
   the sizes of its differences.
3. Found is the sum of the differences.
4. Scale each difference: multiply it by its stratum's interval and divide by the holding's size, or
   for a zero value multiply it by zero_every. Round up to a centime. Don't scale it if the holding
   is extra, is at least as large as that interval, or is in a stratum with nothing unsampled.
5. Projected is the sum of the scaled and the unscaled differences.
6. The upper limit, at 95% confidence, adds three parts. There's none while a holding that it covers
   is open.
   a. 3 times the largest interval among the positive and negative strata that it covers and that
      have an unsampled holding, if any do.
   b. The unscaled differences.
   c. The scaled differences, largest first, multiplied by 1.75, 1.55, 1.46, 1.40, 1.36, 1.33, and
      1.30 for all later ones. Round each product up to a centime.
7. Take steps 3 to 6 for each category, and then for the whole. The whole's limit isn't the sum of
   the categories'.

results.csv shows steps 1, 2 and 4 for each holding, and evaluation.csv has the figures. The tables
above have the intervals, and show which strata have an unsampled holding. worksheet.csv is in the
draw's own folder.

The upper limit doesn't cover holdings that are missing from the list. It can also be too low:
- for a holding booked far below its true size;
- for unsampled zero values;
- for errors that recur in step with the interval. With 200 equal holdings, every second one
  fictitious and every fourth sampled, 49 of 100 seeds gave too low a limit.
