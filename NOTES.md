# Notes

## Rules that must always hold
1. A complete page is just what I'd get by scoring every recipe: the same recipes, totals and order,
   ties included.
2. I'm never shown a recipe whose dietary check failed or went unanswered.
3. A position that's marked certain is right, whatever the silent sources would have said.
4. While the sources answer, every page is complete, and paging neither skips nor repeats a recipe.
5. No source is asked for something that it has already told this search, and reading stops once the
   page is settled.
6. If every call gets through within its tries and the deadline, I get the very page that I'd get
   with no failures, and the repeated tries are the only extra calls.
7. A try that missed never counts as an answer, whatever it returns, and however late.
8. A search that I've closed starts no more tries.
9. A recipe that a group answer leaves out is never taken to have scored 0, passed or failed, and an
   answer counts only for the recipes that its try named.
10. While the sources answer, I get the same recipes, totals and order with group calls as without,
    whatever the limits.
11. While the sources answer, paging gives me the very recipes, totals and order that I'd get with no
    minimum, up to the last recipe that reaches it, and nothing after that.
12. If I keep asking for a page, a recipe that belongs on it and whose own calls would be answered gets
    there, whichever other recipes' checks fail, and whichever pages I ask for in between.

## Other rules
- Ties go to the smaller id.
- A recipe that a ranking leaves out scores 0 there. "Every recipe" means every recipe that at least
  one ranking lists, even a ranking whose weight is zero.
- Weights, scores and prices are whole numbers of 32 bits, and none is negative. A query is refused
  if its highest possible total doesn't fit in an int64.
- A recipe whose total is below the query's minimum isn't among the results, and takes up no position.
  One that equals it stays in. A negative minimum is refused, and one that nothing can reach is allowed.
- A recipe is known to fall short if it would be below the minimum even with each missing score as high
  as the last that its ranking listed. It's then never shown, and no new call is made for it or names it.
- A recipe that has passed its check, and may or may not reach the minimum, can be shown as a guess.
- Reading stops once no further recipe can reach the minimum. A page that this leaves short is marked
  last, even if it has guesses, but not while an unchecked recipe could still reach the minimum.
- A price of 0 counts as 1/1024, so a query with no prices treats all calls as equally dear.
- A page is a range of positions. So if a source recovers between two pages, a recipe that was a guess
  may come again, or another may move up to a page that was already shown. Certain ones never move.
- A page is settled when the recipe and the exact total are known at every position up to its end. So
  one that skips ahead, even with a size of 0, pays for what it skipped.
- Stopping inside a tie needs `TiesByID` on each ranking in it.
- Each page goes over all the recipes seen so far. Thousands of pages of one search needn't be faster.
- A position is only marked certain if all those before it are.
- Guesses are ordered by the highest total that they could have.
- A complete page has exact totals, even where the bounds alone had settled its order.
- A group call names the recipe that's needed next. It's filled up to its limit with the listed recipes
  that lack that answer, whether or not the page will need them. Those that could have had the highest
  totals when they last gained a score come first.
- Once a lookup or a check has gone unanswered, each of its recipes is asked that in a call of its own, and
  only when a page needs it. One that was only left out of an answer may still share a call.
- No call names a recipe twice, or asks for the score of one that's known to be unsuitable.
- A group call's other tries go to the recipes that were left out, even if its first try settled the page.
- A group call is only unanswered if none of its recipes got an answer in any try.
- A page doesn't name a recipe again in the lookups of a source that left it out, but may scan for it
  there, look it up elsewhere and check it. Nor does it check a recipe again that a check left out.
- After one unanswered scan or lookup, that page makes no more calls of that kind to that source. It
  uses the other kind instead, and only its deadline limits that work.
- An unanswered dietary check is passed over, and leaves in doubt the positions that it might shift.
- After `Patience` new unanswered checks in a row, the page makes no more new checks, and may come back
  short. Retries, which are calls that name only recipes whose checks an earlier page missed, have a
  count of their own, and when that runs out only the retries stop.
- A page keeps the last of those retries until it has nothing else to ask, for the check that it needs and
  that has waited longest. With a `Patience` of 1, that's a second retry.
- Once a page has run out of time, later ones share their time between retries and new calls, until nothing
  is left to retry. New calls go first for as long as the misses took, or until a retry is answered. Retries
  go first otherwise, starting with those that have waited longest.
- A call that its page ends within one `Timeout` is unanswered on that page, but the next makes it as if it
  hadn't been made. If it had most of its page's time, that's only so half of the time, since it may be hung.
- A try has also missed if it returns just at its deadline, or after its page's context has ended.
- If a page's context ends while it has more to ask, `Unanswered` ends with that context's error, which
  stands for the calls that weren't made.
- A page that ends on the final recipe may not be marked last. The next one is then empty, and is.
- A page whose context has already ended still has all that's known, if the search is free.
