# toprank
This library finds the best recipes for a reader who cares about several things at once, such as rating,
speed and ingredients on hand. It's written in Stet, for a Go program to call.

Your server keeps a ranking for each of those things, and the reader gives each ranking a weight. A recipe's
total is the sum of weight × score over the rankings. Higher totals come first, ties go to the smaller id,
and a recipe is only shown if it has passed the reader's dietary check.

Scoring every recipe would be slow, so the library reads each ranking only as far as it has to. It keeps
bounds on the totals, as in the threshold algorithm, and uses your prices to choose what to ask next.

## Build it and try it
You need Stet, Go 1.25 or later, and a C compiler.
```sh
stet release --lib c toprank.stet -o hosts/go/lib
cd hosts/go
go run ./cmd/recipes                  # two pages from a million made-up recipes
go run ./cmd/recipes -down pantry     # the same, with one source not answering
go run ./cmd/recipes -group 100       # the same, with up to 100 recipes in each lookup or check
go run ./cmd/recipes -minimum 560     # the same, leaving out totals below 560
go test ./...
```

## Get a page of recipes
Build the library as above. Then, in your own module, run
`go mod edit -require toprank@v0.0.0 -replace toprank=PATH/hosts/go`, where PATH is this folder.
Vendoring isn't supported, since `go mod vendor` leaves out the library's header. If you vendor your other
modules, build with `-mod=mod`.

A `Query` has a `Source` for each ranking. Its `Scan` lists the ranking's next entries, best first, and its
`Lookup` gives one recipe's score. The query's `Check` says whether a recipe suits the reader's diet. Each of
the three has a price, in any unit that you like. `New` starts a search, and `Page` takes an offset and a size.
The search remembers what it has read, so keep it for the reader's next page.
```go
package main

import (
	"context"
	"fmt"
	"log"
	"time"

	"toprank"
)

// A real source would query a database, and return its entries a batch at a time.
func source(name string, weight uint32, ranking []toprank.Entry) toprank.Source {
	return toprank.Source{
		Name: name, Weight: weight, MaxScore: 100, ScanCost: 5, LookupCost: 1,
		Scan: func(_ context.Context, offset int) ([]toprank.Entry, bool, error) {
			return ranking[offset:], true, nil // true: the ranking ends here
		},
		Lookup: func(_ context.Context, recipe int64) (uint32, error) {
			for _, entry := range ranking {
				if entry.Recipe == recipe {
					return entry.Score, nil
				}
			}
			return 0, nil
		},
	}
}

func main() {
	search, err := toprank.New(toprank.Query{
		Sources: []toprank.Source{
			source("rating", 2, []toprank.Entry{{Recipe: 1, Score: 90}, {Recipe: 2, Score: 80}}),
			source("speed", 1, []toprank.Entry{{Recipe: 3, Score: 99}, {Recipe: 2, Score: 70}}),
		},
		Check:     func(_ context.Context, recipe int64) (bool, error) { return recipe != 1, nil },
		CheckCost: 2,
		Timeout:   time.Second,
	})
	if err != nil {
		log.Fatal(err)
	}
	defer search.Close()

	page, err := search.Page(context.Background(), 0, 10) // The next page is (ctx, 10, 10).
	if err != nil {
		log.Fatal(err)
	}
	for _, place := range page.Places {
		fmt.Println(place.Recipe, place.MinTotal, place.Certain)
	}
	fmt.Println(page.Complete, page.Last)
}
```
It prints the following. Recipe 1 fails its check, and recipe 3 scores 0 in the ranking that leaves it out.
```text
2 230 true
3 99 true
true true
```

## What a page tells you
If a source stops answering or the deadline passes, `Page` returns what it knows, with no error. These fields
say how far you can trust it.
- **A place is `Certain`** if scoring every recipe would be sure to put that recipe in that position.
- **Any other place is a guess.** Its recipe has passed its check, but an answer that's missing could move
  it. Guesses follow the certain places, in order of the highest total that each could have.
- **`MinTotal` and `MaxTotal` are the bounds** on a place's total. They can differ while one of its scores is
  missing, even if the place is certain.
- **A page is `Complete`** if it's just what scoring every recipe would give. Every place is then certain,
  every total is exact, and no recipe is missing. A page is always complete if its calls are answered in full
  and in time.
- **A page is `Last`** if it's certain that no recipe follows it. It may still have guesses. A page that ends
  on the final recipe may not be marked `Last`, and then the next one is empty, and is.
- **`Unanswered` has an error for each call that got no answer.** The page may be complete all the same.

## Calls, tries and retries
A **call** is one scan, lookup or check that the library asks for. A search makes one call at a time.

A **try** is one run of your function for that call. Each call gets up to 3 tries, unless you set `Tries`, and
each try gets one second, so set a longer `Timeout` if your sources are slower. A try misses if it fails,
panics or times out, or is a scan that returns nothing but says that the ranking goes on. The next try then
starts at once, with the same arguments and a fresh `Timeout`, unless the page's context has ended. An answer
is never tried again, even if it's "unsuitable" or a contradiction.

A call is **unanswered** if all of its tries missed. Its error in `Unanswered` wraps that of its last try. The
page works around it, by using a source's lookups in place of its scans or the other way round, or by passing
over a recipe that it can't check. Once `Patience` new checks in a row have gone unanswered, which is 3 unless
you set it, the page makes no more new ones, and may come back short.

A **retry** is a new call, with tries of its own, for something that an earlier page missed. A page never
retries its own unanswered calls, so to retry them, ask for that page again.

## During an outage
- **Give each page a deadline, since nothing else limits how long it waits.** Each call that hangs costs
  `Tries` × `Timeout`, or 3 s by default. A hung source costs that twice, for a scan and a lookup. Each hung
  check costs it once, and `Patience` only limits those that come in a row. So one hung source and four hung
  checks take 18 s. The work around an unanswered scan can also take very many calls, especially if
  `MaxScore` is far above the real scores.
- **If hung calls use up the deadline, ask again.** Later pages put off what was missed, for about as
  long as it took, and fill up from the other calls. The retries take turns in the remaining time, so a
  recovery is noticed, and a page may wait until its deadline even though it's full. Expect about one
  more asking for each hung call, and several if the deadline isn't well above `Tries` × `Timeout`.
- **Asking again doesn't get past a lookup that always fails while its source's scans are down.** A page that
  needs that score makes no more lookups there, so the recipes below it stay guesses until either recovers.
- **After an outage, ask again from the first page that wasn't complete.** A page is a range of positions,
  and only certain places are sure to stay put. So a guess may come again on a later page, or a recipe may
  move up to a page that was already shown, and a later page doesn't say that an earlier one has changed.

## What your server has to do
- **Keep the rankings still** during a search, by reading them from a snapshot. Deleting a recipe moves
  the later entries up, so the next scan can skip another, even for a page that's marked complete. A source
  that's caught contradicting itself ends the search with `ErrContradiction`, but a change only shows if
  two of its answers conflict. A ranking has to list every recipe that its lookups score above 0.
- **Start a new search after a recipe is edited,** since only that is sure to notice. A check's verdict is
  kept for the whole search, and a group check may fetch it pages before its recipe is shown.
- **Make your functions safe to call from several goroutines.** Whatever a try returns after its `Timeout`
  is ignored, but one that ignores its context is left running beside the next.
- **Keep scans small,** such as a hundred entries. A deadline doesn't interrupt taking one in, which takes
  seconds for a million.
- **Set `TiesByID`** if a ranking lists equal scores by rising id. Otherwise a search has to read to
  the end of a tie, which is long with scores such as stars. To stop inside a tie that spans
  several rankings, it has to be set for them all.
- **Call `Close` when the reader leaves.** It cancels the running try's context, and doesn't wait for
  that try to return. The page under way, and any that are waiting, return `ErrClosed` with no places.
  Closing twice, or from several goroutines, is harmless.

Goroutines may share a search, but it reads one page at a time. A page whose context ends while it's waiting
for another comes back then, empty and incomplete.

## Group calls
If a database can answer for many recipes in one trip, offer a `GroupLookup` or a `GroupCheck`. The
single form is then never called, and may be left out. A query may mix sources of both kinds.
```go
rating.LookupLimit = 500 // The most recipes that a call may name. Zero means 100.
rating.GroupLookup = func(_ context.Context, recipes []int64) (map[int64]uint32, error) {
	scores := map[int64]uint32{}
	for _, recipe := range recipes {
		scores[recipe] = stars[recipe] // An unrated recipe gets its 0.
	}
	return scores, nil
}

query.CheckLimit = 50
query.GroupCheck = func(_ context.Context, recipes []int64) (map[int64]bool, error) {
	verdicts := map[int64]bool{}
	for _, recipe := range recipes {
		verdicts[recipe] = vegetarian[recipe]
	}
	return verdicts, nil
}
```
- **Give a score of 0 as 0, and "unsuitable" as false.** A recipe that isn't in the map got no answer.
  Whatever the map says of a recipe that this try didn't name is ignored.
- **If you can only answer for some recipes, return those with no error.** They're kept, even if the
  page's deadline then passes, and the call's next try names only the rest. A try that fails, panics
  or times out gives nothing.
- **If the tries run out,** `Unanswered` has one error, which names the recipes that got no answer.
  That page doesn't ask the same of them again, and may still be complete. A call that answered none
  of its recipes ends that page's lookups to its source, or counts once against `Patience`.
- **If a call answers none of its recipes, later pages ask for each of them alone,** as they need it. So
  asking again gets past a row that breaks any call that names it. It takes fewer calls to leave that
  row out of your answer, if you can tell which it is.
- **A price is for one call, and `Timeout` for one try,** however many recipes it names. Calls still go
  one at a time, and are filled up with recipes that the page may turn out not to need.

## A minimum total
With a strict diet, a search digs until its page is full, however poor the recipes get. To get a short
page instead, set a minimum.
```go
query.Minimum = 540 // A total of exactly 540 stays in. The default, 0, leaves nothing out.
```
- **A recipe below the minimum isn't among the results,** and takes up no position. Once the bounds show
  that it falls short, it's never shown, and no new call names it or is made for its sake.
- **Reading stops once no further recipe can reach the minimum.** If that leaves a page short or empty,
  it's marked `Last`, so you can tell the reader that nothing else is good enough. A short page that
  isn't `Last` ran out of time or had unanswered calls.
- **A guess may yet fall short.** If some of its scores are missing, its `MinTotal` may be below the
  minimum, though its `MaxTotal` never is. That includes one that only the order of ids in a tie puts
  below the minimum. A `Certain` place is sure to reach it.
- **`New` refuses a negative minimum.** One above the highest possible total gives no results, and
  makes no call.

## What a page costs
On the demo's million recipes, three pages of 20 read under 6% of the scores, and take 10 to 60 ms each
besides the sources' own time. A first page of 20 takes this many calls, scans included:

| Diet | Minimum | Recipes shown | Single calls | Groups, with limits of 100 |
|-|-:|-:|-:|-:|
| Vegetarian | 0 | 20 | 8,656 | 829 |
| Suits one recipe in 32 | 0 | 20 | 72,947 | 2,569 |
| Suits one recipe in 32 | 540 | 2 | 43,580 | 1,427 |

A search's memory, and each page's time, grow with the number of recipes that it has seen. Ranking all
million takes about 10 s and 400 MB. With limits of 100, that takes about as long, and up to 100 MB more.
With those limits and 8 or 16 rankings, a page takes the library about twice as long as with single calls.
Larger limits bring in more scores that the page doesn't need, so with many rankings, limits of 1,000 can
take it ten times as long.

## What's proved
These hold for any number of sources, any weights, limits and minimum, and any order of pages. The claims
are in toprank.stet, and their terms are in src/catalog.stet, src/evidence.stet and src/page.stet.
proved.stet puts them together, for the loop that a caller runs. "The bounds" are the lowest and highest
totals that the library has worked out for each recipe, and an "unseen" recipe is one that no scan has
listed yet. A page is "settled" once the bounds give the recipe and the total at every position up to its end.

Whatever the sources say, and whichever calls go unanswered:
- A recipe is only shown if its own dietary check was answered with a pass.
- A search never asks for a part of a ranking, a score or a check that it has already been given.
  A scan may still list a recipe whose score was looked up.
- A lookup or a check names at least one recipe, and none twice. Each has been listed by a scan, and
  hasn't failed its check.
- A lookup or a check gives no score or verdict to a recipe that it didn't name, or left out.
- After an unanswered scan, that page doesn't scan that source again. Nor does a page ask again for a
  score or a verdict that it missed. That an unanswered lookup also stops the page's other lookups to that
  source is only tested.
- If a call answers some of its recipes, only the rest count as missed, and its source can still be asked.
- A recipe that the bounds put below the minimum is never shown, or named in a lookup or a check. A
  ranking is only scanned while an unseen recipe, or one that lacks its score, could reach the minimum.
- If the bounds prove a position and all those before it, and that their recipes reach the minimum, it's
  marked certain.
- A short page is marked last if the bounds put every unseen or unchecked recipe below the minimum.
- No call into the library loops forever.
- A score above 0 from a lookup only counts if its ranking has listed it, or could still list it further
  down. That claim is in src/reading.stet.

If each answer is true of rankings that don't change and are in the promised order:
- A position that's marked certain holds the recipe that scoring every recipe would put there, ties
  included. Every recipe's true total is within the bounds that are shown for it.
- Scoring every recipe with a minimum gives the same recipes, totals and order as with none, up to the
  last recipe that reaches it, and nothing after that. That claim is in proved.stet.
- No recipe comes twice on a page. The guesses follow the certain positions, in order of the highest
  total that's shown for each.
- A page that's marked complete has exactly the right recipes, order and totals, and if it's short
  it's marked last.
- No result has a position after a page that's marked last. That doesn't mean that the reader has seen
  them all, since an earlier page that wasn't complete may have missed some.
- Every page ends, whichever calls go unanswered, and no source is accused of a contradiction.
- If a page doesn't run out of time, and all of its calls are answered in full, it's complete, even if
  earlier pages missed some. So such pages neither skip nor repeat a recipe, and have the same recipes,
  totals and order whatever the limits.
- A page that has missed nothing stops asking as soon as it's settled, even if earlier pages missed calls
  or ran out of time.

The bounds aren't always as tight as the answers allow. A recipe only wins a tie with unseen ones if each
ranking in that tie has `TiesByID`, though one would be enough. And a guess may be shown even though the
order of ids in a tie puts it below the minimum.

The proofs stop at the library's exports, so they cover none of the Go code. They're also about calls
that don't panic. Indexes and overflow are checked at run time, and a failed check, or running out of
memory, would end that search with an error.

## What's only tested
- That the choice of calls is cheap. It's a heuristic, which beats the textbook algorithm and a full
  scan on the site and prices in tests/costs.tests.
- That group calls keep to the limits that you set, how much they save, and that a ranking's flat tail isn't
  read to its end. slow/timings.sh tests how long they take with many rankings.
- That the bounds are tight enough to stop early, even inside a tie, and how many calls a minimum saves.
- How far a page reads once a call has gone unanswered: that it works around the gap, fills up with
  guesses, ranks just one recipe more than it needs, stops if it's settled, and keeps to `Patience`.
- That asking for a page again brings each recipe whose own calls would be answered, whichever other checks
  fail or hang, and whichever pages come in between. That includes getting past a bad row in a group.
- What follows a page that ran out of time: that later ones fill up around hung calls, and notice a recovery.
- That every conflict among a source's answers is refused, and ends the search.
- That the first example above prints what it says.
- All of the Go code, including that a `Query`'s settings reach the library, what's in `Unanswered`,
  tries, timeouts, `Close`, and sharing a search among goroutines. It's also Go that finds each recipe
  in a group's answer, and ignores those that the try didn't name. Drawn queries over a simulated
  network test that, and that calls which get through in the end change no page, that a try which
  missed is never believed, and that a closed search starts no more tries.
