# Notes

## Rules that must always hold
1. A complete page is just what I'd get by scoring every recipe and leaving out those below the minimum: the
   same recipes, totals and order, ties included, with or without group calls and whatever their limits. While
   the sources answer, every page is complete, so paging neither skips nor repeats a recipe.
2. I'm never shown a recipe whose dietary check failed or went unanswered.
3. A position that's marked certain is right, whatever the silent sources would have said.
4. No source is asked for something that it has already told this search, and reading stops once the
   page is settled.
5. If every call gets through within its tries and the deadline, I get the very page that I'd get
   with no failures, and the repeated tries are the only extra calls.
6. A try that missed never counts as an answer, whatever it returns, and however late. An answer counts only
   for the recipes that its try named, and one that it leaves out is never taken to have scored 0, passed or failed.
7. A search that I've closed starts no more tries.
8. If I keep asking for a page, a recipe that belongs on it and whose own calls would be answered gets
   there, whichever other recipes' checks fail, and whichever pages I ask for in between.

## Other rules
### Queries and pages
- "Every recipe" means every recipe that at least one ranking lists, even a ranking whose weight is zero.
- Weights, scores and prices are whole numbers of 32 bits, and none is negative. A query is refused
  if its highest possible total doesn't fit in an int64.
- A price of 0 counts as 1/1024, so a query with no prices treats all calls as equally dear.
- A recipe's upper bound takes each missing score to be as high as the last that its ranking listed.
- A page that skips ahead, even with a size of 0, pays for what it skipped.
- A position is only marked certain if all those before it are, on earlier pages too.
- A page whose context has already ended still has all that's known, if the search is free.
- If a page's context ends while it has more to ask, `Unanswered` ends with that context's error, which
  stands for the calls that weren't made.
- A try has also missed if it returns just at its deadline, or after its page's context has ended.

### Group calls
- A group call names the recipe that's needed next, and then the listed recipes that lack that answer.
  Those that could have had the highest totals when they last gained a score come first.
- A group call's other tries go to the recipes that were left out, even if its first try settled the page.
- If a source's lookup leaves a recipe out, that page may still scan for it there, look it up elsewhere and
  check it. A recipe that was only left out of an answer may share a call on a later page.

### Retries
- A check is only a retry if earlier pages missed all of its recipes. Unanswered retries have a count of their
  own against `Patience`, and when that runs out only the retries stop.
- A page keeps the last of those retries until it has nothing else to ask, for the check that it needs and
  that has waited longest. With a `Patience` of 1, that's a second retry.
- Once a page has run out of time, later ones go on sharing their time until nothing is left to retry. New
  calls stop going first as soon as a retry is answered. Retries start with those that have waited longest.
- A call that its page ends within one `Timeout` is unanswered on that page, but the next makes it as if it
  hadn't been made. If it had most of its page's time, that's only so half of the time, since it may be hung.
