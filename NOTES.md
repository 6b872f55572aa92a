# Notes

## Open questions
- **Which of two tied recipes comes first?** SPEC.md doesn't say. The one with the smaller id does.
- **What does a recipe score in a ranking that leaves it out?** Zero. "Every recipe" means every
  recipe that at least one ranking lists, even a ranking whose weight is zero.
- **Is an answer complete if a dietary check went unanswered?** Not if that recipe might belong on
  the page or before it. It's hidden, and the positions that it might have shifted aren't certain.
- **What does the next page hold after one with guesses?** A page is a range of positions. So if a
  source recovers between two pages, a recipe that was a guess may come again, or another may move
  up to the page that was already shown. Certain positions never change.
- **When is a page settled, so that reading stops?** When the recipe and the exact total are known at
  every position up to its end. So a page that skips ahead, even one of size 0, pays for the
  positions that it skipped: 365,000 calls at an offset of 100,000 on the demo's site. The server
  should limit the offsets that readers can ask for.
- **How much should a page spend to work around a failed scan?** Only its deadline limits that. If
  the demo's first scan of ratings fails, a page of 20 is complete after 105,000 calls, and not
  9,000. With a `MaxScore` that's ten times too high, it makes a million and proves nothing. It could
  instead retry the scan, or settle for guesses at a limit that the caller sets.
- **Should `Timeout` have a default?** It has none, so a call that hangs takes its page's whole
  deadline on every try. `Close` waits for that page too, though it could cancel it instead.
- **Should `TiesByID` on one ranking be enough to stop inside a tie?** Now each ranking in the tie
  needs it, or the tie is read to its end. Changing that means bounds that depend on a recipe's id.
- **Will anyone read thousands of pages of one search?** Each page goes over all the recipes seen so
  far, so 2,000 pages of 20 take 13 s in all. One large page avoids that.

## Rules that must always hold
1. A complete page is just what I'd get by scoring every recipe: the same recipes, totals and order,
   ties included.
2. I'm never shown a recipe whose dietary check failed or went unanswered.
3. A position that's marked certain is right, whatever the silent sources would have said.
4. While the sources answer, every page is complete, and paging neither skips nor repeats a recipe.
5. No source is asked for something that it has already told this search, and reading stops once the
   page is settled.
6. If every call gets through within its tries and the deadline, I get the very page that I'd get
   with no failures, and the repeated tries are the only extra calls.
7. A try that missed never counts as an answer, whatever it returns, and however late.
8. A search that I've closed starts no more tries.

## Other rules
- Weights, scores and prices are whole numbers of 32 bits, and none is negative. A query is refused
  if its highest possible total doesn't fit in an int64.
- A price of 0 counts as 1/1024, so a query with no prices treats all calls as equally dear.
- A position is only marked certain if all those before it are.
- Guesses are ordered by the highest total that they could have.
- A complete page has exact totals, even where the bounds alone had settled its order.
- After one unanswered scan or lookup, that page makes no more calls of that kind to that source. It
  uses the other kind instead, whatever that costs.
- An unanswered dietary check is passed over. After `Patience` new ones in a row, the page makes no
  more checks, and may come back short. Retries of earlier misses have a count of their own, and
  when that runs out only the retries stop.
- If a page ran out of retries, the next keeps its last one for the check that has waited longest.
  With a `Patience` of 1, that's a second retry.
- A try has also missed if it returns just at its deadline, or after its page's context has ended.
- A page that ends on the final recipe may not be marked last. The next one is then empty, and is.
- A page whose context has already ended still has all that's known, if the search is free.
