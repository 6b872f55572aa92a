package toprank

// These tests draw lasting hangs, and ask for pages under deadlines that those could use up.

import (
	"context"
	"math/rand/v2"
	"slices"
	"testing"
	"testing/synctest"
	"time"
)

// hangs are the calls that never answer: a source's scans or its lookups, or any check of a recipe.
type hangs struct {
	scans, lookups map[int]bool
	checks         map[int64]bool
}

func drawHangs(rng *rand.Rand, query Query, recipes []Place) *hangs {
	h := &hangs{map[int]bool{}, map[int]bool{}, map[int64]bool{}}
	if rng.IntN(2) == 0 {
		for source := range query.Sources {
			h.scans[source], h.lookups[source] = rng.IntN(3) == 0, rng.IntN(3) == 0
		}
	}
	for _, place := range recipes {
		h.checks[place.Recipe] = rng.IntN(3) == 0
	}
	return h
}

func recoverSome[K comparable](rng *rand.Rand, hung map[K]bool, keys []K) {
	for _, key := range keys {
		hung[key] = hung[key] && rng.IntN(2) == 0
	}
}

// connect returns a query whose calls take this long, unless they hang.
func (h *hangs) connect(query Query, latency time.Duration, checkLimit uint32) Query {
	remote := (&network{latency: latency, choose: func(asked request, _ int) fate {
		scan, isScan := asked.(scanRequest)
		lookup, isLookup := asked.(singleLookup)
		if isScan && h.scans[scan.source] || isLookup && h.lookups[lookup.source] {
			return hang
		}
		return nil
	}}).connect(query)

	checkAll := inGroups(query.Check)
	remote.CheckLimit = checkLimit
	remote.GroupCheck = func(ctx context.Context, recipes []int64) (map[int64]bool, error) {
		if slices.ContainsFunc(recipes, func(recipe int64) bool { return h.checks[recipe] }) {
			return nil, hang(ctx)
		}
		time.Sleep(latency)
		return checkAll(ctx, recipes)
	}
	return remote
}

func TestWhateverHangsAskingAgainUnderADeadlineComesToThePageThatNoDeadlineGives(t *testing.T) {
	forDrawnQueries(t, func(t *testing.T, rng *rand.Rand, query Query) {
		const forever = 1000 * time.Hour
		all := pageWithin(t, forever, start(t, query), 0, 100).Places
		h := drawHangs(rng, query, all)
		query.Patience = rng.Uint32N(4)
		remote := h.connect(query, 100*time.Millisecond, []uint32{1, 3, 100}[rng.IntN(3)])
		search := start(t, remote)

		// A hung call takes 3 s. Some of these leave too little time for the call after it.
		deadline := []time.Duration{450, 2000, 3050, 5000, 6050, 8000}[rng.IntN(6)] * time.Millisecond
		offset, size := rng.IntN(5), 1+rng.IntN(8)
		var between []func()
		for range rng.IntN(3) {
			deadline, size := []time.Duration{0, 50 * time.Millisecond, deadline}[rng.IntN(3)], rng.IntN(12)
			between = append(between, func() { pageWithin(t, deadline, search, 0, size) })
		}

		var sources []int
		var recipes []int64
		for source := range query.Sources {
			sources = append(sources, source)
		}
		for _, place := range all {
			recipes = append(recipes, place.Recipe)
		}

		for range 3 {
			// With all the time and patience that it needs, this one tries everything.
			patient := h.connect(query, 0, 1)
			patient.Patience = 1000
			want := pageWithin(t, forever, start(t, patient), offset, size)
			isSame := func(a, b Place) bool { return a.Recipe == b.Recipe && a.MaxTotal == b.MaxTotal }

			var page Page
			for asking := 0; asking == 0 || !slices.EqualFunc(page.Places, want.Places, isSame); asking++ {
				if asking == 500 {
					t.Fatalf("with a deadline of %v, got %+v, want %+v", deadline, page.Places, want.Places)
				}
				for _, ask := range between {
					ask()
				}
				page = pageWithin(t, deadline, search, offset, size)
			}

			recoverSome(rng, h.scans, sources)
			recoverSome(rng, h.lookups, sources)
			recoverSome(rng, h.checks, recipes)
		}
	})
}

func TestARecoveryIsNoticedLongBeforeTheWorkAroundItWouldEnd(t *testing.T) {
	// The last ranking claims a far higher score than any that it has. So until it's scanned, a page has
	// to look up every recipe of the first, which takes 100 s.
	for _, scans := range []map[int]bool{{2: true}, {1: true, 2: true}} {
		synctest.Test(t, func(t *testing.T) {
			query := Query{Sources: []Source{numbered(1000, 100), listed(1, 1), listed(1, 1)}, Check: AnyDiet}
			query.Sources[1].MaxScore = 1
			h := &hangs{scans: scans}
			search := start(t, h.connect(query, 100*time.Millisecond, 1))
			for range 5 {
				pageWithin(t, 5*time.Second, search, 0, 1)
			}

			h.scans[2] = false
			for range 4 {
				if page := pageWithin(t, 5*time.Second, search, 0, 1); len(page.Places) == 1 && page.Places[0].Certain {
					return
				}
			}
			t.Errorf("with scans of %v hung, the page is still in doubt", scans)
		})
	}
}

func TestRetriesGetTheirTurnThoughEveryNewGroupHangs(t *testing.T) {
	synctest.Test(t, func(t *testing.T) {
		h := &hangs{checks: map[int64]bool{}}
		for recipe := int64(2); recipe <= 1000; recipe += 5 {
			h.checks[recipe] = true
		}
		search := start(t, h.connect(Query{Sources: []Source{numbered(1000, 100)}, Check: AnyDiet}, 0, 10))

		var page Page
		for range 10 {
			page = pageWithin(t, 5*time.Second, search, 0, 5)
		}
		if want := append([]Place{placeOf(1, true)}, guesses(3, 6)...); !slices.Equal(page.Places, want) {
			t.Errorf("%+v", page.Places)
		}
	})
}

func TestWhileTheSourcesAnswerDeadlinesOnlyAddTheCallsThatTheyCutShort(t *testing.T) {
	forDrawnQueries(t, func(t *testing.T, rng *rand.Rand, query Query) {
		callsWithin := func(deadline time.Duration) []request {
			slow := &network{latency: 100 * time.Millisecond}
			for search := start(t, slow.connect(query)); !pageWithin(t, deadline, search, 0, 5).Complete; {
			}
			return slices.Compact(slow.tries())
		}
		got, want := callsWithin(time.Duration(101+rng.IntN(1000))*time.Millisecond), callsWithin(time.Hour)
		if !slices.Equal(got, want) {
			t.Errorf("tried %v in place of %v", got, want)
		}
	})
}
