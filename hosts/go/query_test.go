package toprank

// Most of a Query's settings can't change a page, only the calls made for it. So these tests look
// at the calls.

import (
	"context"
	"testing"
)

func TestPricesChooseBetweenScansAndLookups(t *testing.T) {
	for _, test := range []struct {
		scanCost, lookupCost uint32
		want                 calls
	}{
		{1000, 1, calls{scans: 1, lookups: 1, checks: 1}},
		{1, 1000, calls{scans: 4, lookups: 0, checks: 1}},
	} {
		query := Query{Sources: oneMissingScore(test.scanCost, test.lookupCost), Check: AnyDiet}
		if page, got := countCalls(t, query, 1); !page.Complete || got != test.want {
			t.Errorf("%+v: got %+v for %+v", test, got, page)
		}
	}
}

func TestOnlyACheapCheckComesBeforeALookup(t *testing.T) {
	// The winner is forbidden, so checking it first saves its lookup.
	for checkCost, lookups := range map[uint32]int{1: 1, 1000: 2} {
		page, got := countCalls(t, Query{
			Sources:   oneMissingScore(1000, 10),
			Check:     func(_ context.Context, recipe int64) (bool, error) { return recipe != 1, nil },
			CheckCost: checkCost,
		}, 1)
		if !page.Complete || got != (calls{scans: 1, lookups: lookups, checks: 2}) {
			t.Errorf("at a price of %d: got %+v for %+v", checkCost, got, page)
		}
	}
}

func hundredTiedRecipes(byID bool) []Source {
	var entries []Entry
	for id := range int64(100) {
		entries = append(entries, Entry{id, 5})
	}
	source := listed(1, 1, entries...)
	source.TiesByID = byID
	return []Source{source}
}

func TestOnlyTiesByIDLetsAScanStopInsideATie(t *testing.T) {
	for byID, scans := range map[bool]int{true: 2, false: 100} {
		page, got := countCalls(t, Query{Sources: hundredTiedRecipes(byID), Check: AnyDiet}, 2)
		if !page.Complete || got != (calls{scans: scans, checks: 2}) {
			t.Errorf("TiesByID %v: got %+v for %+v", byID, got, page)
		}
	}
}

func TestPatienceLimitsTheCallsToADeadChecker(t *testing.T) {
	// Patience counts calls, and each has three tries.
	for patience, checks := range map[uint32]int{0: 3, 1: 1, 7: 7} {
		page, got := countCalls(t, Query{
			Sources:  hundredTiedRecipes(true),
			Check:    func(context.Context, int64) (bool, error) { return true, errDown },
			Patience: patience,
		}, 10)
		if page.Places != nil || page.Complete || got.checks != 3*checks || len(page.Unanswered) != checks {
			t.Errorf("Patience %d: got %+v for %+v", patience, got, page)
		}
	}
}

func TestASearchKeepsItsOwnListOfSources(t *testing.T) {
	sources := []Source{listed(1, 1, Entry{1, 9})}
	search := start(t, Query{Sources: sources, Check: AnyDiet})
	sources[0] = listed(1, 1, Entry{2, 8})
	expectPage(t, t.Context(), search, 0, 1, Page{Places: []Place{{1, 9, 9, true}}, Complete: true, Last: true})
}
