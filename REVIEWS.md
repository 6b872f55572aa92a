# Reviews

## 2027-01-08, at 3436597
I found no wrong page, panic or leak. There's one bug, of speed, which takes many rankings to show.

### What I tried
All of it went through the Go package, with a release build of the library.
- 90,000 drawn searches of 8 pages each, against scoring every recipe. They had up to 5 rankings, many
  ties, zero weights, extreme ids, scores, prices and limits, minimums at and beside a real total, single
  and group calls, dead and flaky sources, recipes left out, ended contexts, and recovery between pages.
  No certain position was wrong or went back to a guess. No call asked for what was known, or was made
  for recipes that fell short.
- Calls and times on 300,000 recipes that all tie, have star ratings, opposite rankings, sparse ids or a
  `MaxScore` that's far too high. Also up to 24 rankings, and the demo with a source or a shard down.
- 20,000 open searches, closed while they paged, and one failing page repeated 100,000 times.

### Bugs
1. **With many rankings, group calls turn seconds of the library's own work into minutes.**
   - Input: a million recipes, and 16 rankings with independent, uniform scores from 0 to 100. Each has
     weight 1, `MaxScore` 100 and `TiesByID`, and gives 100 entries to a scan. Every price is 1, every
     recipe is suitable, and the sources answer from memory. Offer `GroupLookup` and `GroupCheck`, with
     limits of 100, and ask for the first 20.
   - Right: the page in about the time that single calls take, since groups are there to save time.
   - Seen: 190 s, against 17 s. Limits of 2 are nearly as slow: on 50,000 recipes and 24 rankings, they
     took 34 s, limits of 100 took 47 s, and single calls 3 s. With SPEC.md's three rankings, no page
     that I timed took a second while the sources answered.

   | Rankings | Single calls | Limits of 100 |
   |-:|-:|-:|
   | 8 | 1.7 s, 28,439 calls | 8.5 s, 17,575 calls |
   | 12 | 5.1 s, 60,346 calls | 44 s, 36,141 calls |
   | 16 | 17 s, 97,750 calls | 190 s, 58,805 calls |

### For the owner to decide
These follow the rules in README.md and NOTES.md, but could hurt a reader.
1. **After an outage, a reader can be told that nothing else is good enough, without having seen the one
   recipe that is.** Two rankings have weight 1 and highest score 100. The first gives recipes 1, 2 and 3
   the scores 90, 80 and 70, and the second 10, 10 and 100. With a minimum of 150, only recipe 3 is a
   result. While the second is down, the first page of 2 has recipes 1 and 2 as guesses. Once it's back,
   the second page is empty, complete and last. Only asking for the first again shows recipe 3. Should a
   page say that an earlier one has changed?
2. **One recipe that makes a `GroupCheck` fail hides its whole group, however often the page is repeated.**
   One ranking lists recipes 1 to 1,000 in order, 100 to a scan. The check has a limit of 100, and returns
   an error whenever it names recipe 77, as for a bad row. The first page of 3 has 101, 102 and 103 as
   guesses, and still has on the 49th asking. With single checks it's complete, with 1, 2 and 3. README.md
   tells a source to leave such a recipe out. Should a retry name fewer recipes, for one that can't?
3. **A guess can be shown though `TiesByID` proves that it falls short.** Two rankings have weight 1 and
   `TiesByID`, and the minimum is 140. The first lists only recipe 1, with 90. The second lists recipe 5
   with 50, and then stops answering. So recipe 1 scores at most 49 there, yet it's shown as a guess of
   90 to 140. NOTES.md's "known to fall short" ignores ids. Is that what the ticket meant?

## 2027-01-08, at 77218f7
I looked where the review above didn't, and found two bugs. One keeps a recipe hidden after its check has
recovered, and the other wastes scans. Neither makes a certain position wrong.

### What I tried
All of it went through the Go package, with a release build of the library.
- 150,000 drawn searches with sources that lie: wrong scores, and extra, missing, reversed or cut-off entries.
  All 34,818 with conflicting answers ended in `ErrContradiction`, and made no more calls. No other got an error.
- The cost of a page on 150 drawn sites of 100,000 recipes, with heavy tails, sudden drops, sparse scores,
  and mixed weights and prices. Each gave the same page with and without groups and `TiesByID`.
- Pages asked for in turn during an outage, hung calls under a deadline, a page resumed under deadlines of
  200 µs, and data that changes between pages.
- 200 searches at once, 100,000 left open, ids that are multiples of 2^43, the demo's odd options, and
  README.md's example from another module. I found no panic or leak.

### Bugs
1. **A check that was missed once is never retried, if the reader reloads two pages in turn.**
   - Input: one ranking lists recipes 1 to 100 in order, with single checks and the default `Patience`. The
     checks of 2, 5 and 8 always return an error, as for bad rows, and all the rest pass. Ask for
     `Page(ctx, 0, 10)` and `Page(ctx, 10, 10)` while the check of 17 fails too. Let 17 recover, and go on
     asking for those two pages in turn, as a screen that refreshes its list would.
   - Right: 17 is checked again and shown. README.md says that "asking for a page again comes round to every
     check that it missed". If only the second page is repeated, 17 is there on the second asking.
   - Seen: 17 wasn't checked once in 1,000 rounds. The second page stays 14, 15, 16, 18 and so on, and its
     `Unanswered` names only 2, 5 and 8. It's the same if the page in between is the second one, with a
     context that has already ended. With only two bad rows, 17 is retried.
2. **With group calls, a ranking that drops to a flat tail is read nearly to its end.**
   - Input: a million recipes, and three rankings with weight 1, `MaxScore` 100, `TiesByID` and 100 entries
     to a scan. Two have independent, uniform scores from 0 to 100. The third gives 100 to ids 0 to 149, and
     1 to all the rest. A scan costs 5, and a lookup or a check 1. Only ids that divide by 32 are suitable.
     Ask for the first 20, with limits of 100.
   - Right: a few dozen scans of the third. After two, it can add at most 1 to a total, and SPEC.md has
     sources read "only as far as needed". Groups should cost less than single calls, not twice as much.
   - Seen: the right page, after 8,715 of the third's 10,000 scans. With a weight of 10 on it, all 10,000.
     Two other seeds gave about 5,700. It doesn't happen if the drop comes within the first scan:

   | Recipes that score 100 | Single calls | Limits of 100 |
   |-:|-:|-:|
   | 99 | 24 scans of the third, 21,261 spent in all | 19 scans, 3,051 spent |
   | 150 | 43 scans, 24,635 spent | 8,715 scans, 48,521 spent |

### For the owner to decide
These follow the rules in README.md and NOTES.md, but could hurt a reader.
1. **A recipe that has stopped being suitable can still be shown, as certain.** One ranking lists recipes 1 to
   100 in order. After the first page of 10, recipe 15 is edited to have nuts, so its check would now fail. With
   single checks, the second page leaves it out. With a `GroupCheck`, which had passed it early, that page shows
   it and is complete. README.md says that rankings have to keep still, but not that verdicts do, or that one is
   kept for the whole search. Should it, or should a verdict expire?
2. **Hung calls can use up every page's deadline, so that asking again never helps.** README.md advises a
   deadline "well above `Tries` × `Timeout`", but a page may wait that long several times. With the default 3 s,
   the demo's weights and prices, 1,000 recipes and one hung source, a deadline of 5 s gave 0 or 1 of 10 places
   on each of five askings. One of 7 s gave all 10. With a `Timeout` of 50 ms, and checks that hang for recipes
   2, 5, 8 and 11, a deadline of 400 ms gave the same 5 of 20 places ten times. Should a page put off the calls
   that hung last time, or should README.md give a larger figure?
3. **A deadline doesn't cover the library's own work.** If each of three scans returns its whole ranking, as in
   README.md's example, a page of a million recipes with a deadline of 50 ms took up to 2.2 s, and 4.2 s with
   groups, and came back empty. Should a large batch be taken in by parts?
4. **Deleting a recipe during a search silently loses another.** One ranking lists recipes 1 to 100, ten to a
   scan. Delete recipe 1 after the first page of 10. The second is 12 to 21, and complete, so 11 is never shown.
   README.md asks for a snapshot. For a server that can't keep one, should `Scan` be told the last entry read?
5. **A caller that runs `go mod vendor` can't build,** since toprank.h isn't copied. README.md's `-replace`
   works without it. Does the server vendor its modules?
