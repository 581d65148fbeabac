How to recompute the results

1. Repeat the draw. A sampled holding is open if it has no confirmed amount, and otherwise agreed or
   different. An unsampled holding with a confirmed amount is extra, and still counts as unsampled.
2. A difference is the value minus the confirmed amount. Above zero the books are too high, and
   below zero too low, for overdrafts too. Take the steps below for each direction separately, with
   the sizes of its differences.
3. Found is the sum of the differences.
4. Scale each difference: multiply it by its stratum's interval and divide by the holding's size, or
   for a zero value multiply it by zero_every. Round up to a centime. Don't scale it if the holding
   is extra, is at least as large as that interval, or is in a stratum with nothing unsampled.
5. Projected is the sum of the scaled and the unscaled differences.
6. The upper limit, at 95% confidence, adds three parts. There's none while a holding that it covers
   is open.
   a. 3 times the largest interval among the positive and negative strata that it covers and that
      have an unsampled holding, if any do.
   b. The unscaled differences.
   c. The scaled differences, largest first, multiplied by 1.75, 1.55, 1.46, 1.40, 1.36, 1.33, and
      1.30 for all later ones. Round each product up to a centime.
7. Take steps 3 to 6 for each category, and then for the whole. The whole's limit isn't the sum of
   the categories'.

results.csv shows steps 1, 2 and 4 for each holding, and evaluation.csv has the figures. The tables
above have the intervals, and show which strata have an unsampled holding. worksheet.csv is in the
draw's own folder.

The upper limit doesn't cover holdings that are missing from the list. It can also be too low:
- for a holding booked far below its true size;
- for unsampled zero values;
- for errors that recur in step with the interval. With 200 equal holdings, every second one
  fictitious and every fourth sampled, 49 of 100 seeds gave too low a limit.
