Record of the selection

Bank: Example Private Bank
Holdings as at: 2026-12-31
Seed, as a JSON string: "2026-year-end"
Reply address, as JSON strings: "Example Audit AG", "8010 Zürich"

SHA-256 of the holdings: 40cfbee52dce176577b3fc480dfed621d0e016d17d6217fba8ca60d4fe69c744
SHA-256 of the mailing instructions: 43e81eee86e41d04437c5258ba050541679dca978d91b7d8c110e16447301616
SHA-256 of the plan: 0a942c45b9272a65e6b111f236db8499d9a9b68535024bbc7ca398d3a8226712

Plan

category           interval  negative_interval  zero_every
Cash              500000.00          100000.00           2
Securities       1000000.00         1000000.00        none
Precious metals   250000.00          250000.00           1

Draw

category         stratum       start  holdings  sampled
Cash             positive  296191.46         4        1
Cash             negative   51003.55         2        2
Cash             zero              1         2        1
Precious metals  positive  158312.75         2        1
Securities       positive  917784.11         4        2

Result

           holdings           CHF
sampled           7  2'489'682.50
unsampled         7  1'084'852.60
whole            14  3'574'535.10

Letters: 4
No-mail clients to follow up: 1

How to repeat the draw

1. Split each category's holdings into three strata: positive, negative and zero values.
2. Sort each stratum by client_id and then holding_id, comparing their UTF-8 bytes.
3. Give each holding a weight, which is its value in centimes without the sign. In the zero
   stratum, every weight is 1.
4. Take the stratum's interval from the plan, in the same units: interval, negative_interval or
   zero_every. If zero_every is none, select nothing from the zero stratum.
5. Take the SHA-256 of the stratum's key, which is the UTF-8 text SEED|CATEGORY|STRATUM. Read its
   64 hexadecimal digits as one number, and divide that by the interval. The remainder plus 1 is
   the start.
6. The selection points are start, start + interval, start + 2 x interval, and so on.
7. Keep a running total of the weights. A holding is selected if a point is above the total before
   it, and at or below the total after it. One that's hit several times is selected once.

worksheet.csv shows these steps for every holding. There and above, centimes are written as francs.
The sheets put a ' before an id or a category such as 007, so that a spreadsheet won't change it.
Leave that ' out in steps 2 and 5.

Mailing instructions play no part in the draw, and no selected client is replaced.
