# Notes

## Open questions about the spec
- **Does a selected client who is marked for no mail get a letter?** The spec asks for one letter per
  selected client, and also for a follow-up list. No letter is written for them, since one that's in
  the pack could be posted by mistake.
- **Does a letter list only the sampled holdings?** It lists all that the client holds, in every
  category, since clients are asked to "confirm what they hold". It doesn't say which were sampled.
- **How are negative and zero values treated "separately"?** In each category they have a running
  total and a start of their own, so they never offset the positive values. Negative values are
  weighted by their size. Zero values have no weight, so the plan takes every Nth of them, or none.
- **Is a large negative value "at least as large as the interval"?** It's taken to be. So a plan may
  sample negative values at a shorter interval than positive ones, but not at a longer one.

## Rules that must always hold
1. Every holding at least as large as its category's interval is selected.
2. The sampled and unsampled amounts add up exactly to the whole.
3. A letter contains only its own client's holdings.
4. Every selected client gets exactly one letter or, if marked for no mail, one line on the follow-up
   list and no letter. Nobody is asked in their place.
5. The same holdings, plan and seed always give the same sample, and the worksheet is enough to
   repeat it.
6. A pack is written whole or not at all, and never over an earlier one.
