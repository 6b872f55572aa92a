# Reviews

## 2027-01-08, at 3436597
I found no wrong page, panic or leak. There's one bug, of speed, which takes many rankings to show.

### What I tried
All of it went through the Go package, with a release build of the library.
- 90,000 drawn searches of 8 pages each, against scoring every recipe. They had up to 5 rankings, many
  ties, zero weights, extreme ids, scores, prices and limits, minimums at and beside a real total, single
  and group calls, dead and flaky sources, recipes left out, ended contexts, and recovery between pages.
  No certain position was wrong or went back to a guess. No call asked for what was known, or was made
  for recipes that fell short.
- Calls and times on 300,000 recipes that all tie, have star ratings, opposite rankings, sparse ids or a
  `MaxScore` that's far too high. Also up to 24 rankings, and the demo with a source or a shard down.
- 20,000 open searches, closed while they paged, and one failing page repeated 100,000 times.

### Bugs
1. **With many rankings, group calls turn seconds of the library's own work into minutes.**
   - Input: a million recipes, and 16 rankings with independent, uniform scores from 0 to 100. Each has
     weight 1, `MaxScore` 100 and `TiesByID`, and gives 100 entries to a scan. Every price is 1, every
     recipe is suitable, and the sources answer from memory. Offer `GroupLookup` and `GroupCheck`, with
     limits of 100, and ask for the first 20.
   - Right: the page in about the time that single calls take, since groups are there to save time.
   - Seen: 190 s, against 17 s. Limits of 2 are nearly as slow: on 50,000 recipes and 24 rankings, they
     took 34 s, limits of 100 took 47 s, and single calls 3 s. With SPEC.md's three rankings, no page
     that I timed took a second while the sources answered.

   | Rankings | Single calls | Limits of 100 |
   |-:|-:|-:|
   | 8 | 1.7 s, 28,439 calls | 8.5 s, 17,575 calls |
   | 12 | 5.1 s, 60,346 calls | 44 s, 36,141 calls |
   | 16 | 17 s, 97,750 calls | 190 s, 58,805 calls |

### For the owner to decide
These follow the rules in README.md and NOTES.md, but could hurt a reader.
1. **After an outage, a reader can be told that nothing else is good enough, without having seen the one
   recipe that is.** Two rankings have weight 1 and highest score 100. The first gives recipes 1, 2 and 3
   the scores 90, 80 and 70, and the second 10, 10 and 100. With a minimum of 150, only recipe 3 is a
   result. While the second is down, the first page of 2 has recipes 1 and 2 as guesses. Once it's back,
   the second page is empty, complete and last. Only asking for the first again shows recipe 3. Should a
   page say that an earlier one has changed?
2. **One recipe that makes a `GroupCheck` fail hides its whole group, however often the page is repeated.**
   One ranking lists recipes 1 to 1,000 in order, 100 to a scan. The check has a limit of 100, and returns
   an error whenever it names recipe 77, as for a bad row. The first page of 3 has 101, 102 and 103 as
   guesses, and still has on the 49th asking. With single checks it's complete, with 1, 2 and 3. README.md
   tells a source to leave such a recipe out. Should a retry name fewer recipes, for one that can't?
3. **A guess can be shown though `TiesByID` proves that it falls short.** Two rankings have weight 1 and
   `TiesByID`, and the minimum is 140. The first lists only recipe 1, with 90. The second lists recipe 5
   with 50, and then stops answering. So recipe 1 scores at most 49 there, yet it's shown as a guess of
   90 to 140. NOTES.md's "known to fall short" ignores ids. Is that what the ticket meant?
