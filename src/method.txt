How to repeat the draw

1. Split each category's holdings into three strata: positive, negative and zero values.
2. Sort each stratum by client_id and then holding_id, comparing their UTF-8 bytes.
3. Give each holding a weight, which is its value in centimes without the sign. In the zero
   stratum, every weight is 1.
4. Take the stratum's interval from the plan, in the same units: interval, negative_interval or
   zero_every. If zero_every is none, select nothing from the zero stratum.
5. Take the SHA-256 of the stratum's key, which is the UTF-8 text SEED|CATEGORY|STRATUM. Read its
   64 hexadecimal digits as one number, and divide that by the interval. The remainder plus 1 is
   the start.
6. The selection points are start, start + interval, start + 2 x interval, and so on.
7. Keep a running total of the weights. A holding is selected if a point is above the total before
   it, and at or below the total after it. One that's hit several times is selected once.

worksheet.csv shows these steps for every holding. There and above, centimes are written as francs.
The sheets put a ' before an id or a category such as 007, so that a spreadsheet won't change it.
Leave that ' out in steps 2 and 5.

Mailing instructions play no part in the draw, and no selected client is replaced.
