package toprank

// These tests ask for pages again and again, while some calls keep missing.

import (
	"context"
	"slices"
	"testing"
)

// numbered lists recipes 1 to count, and gives recipe n the score 1001 − n.
func numbered(count int64, batch int) Source {
	var entries []Entry
	for recipe := int64(1); recipe <= count; recipe++ {
		entries = append(entries, Entry{recipe, uint32(1001 - recipe)})
	}
	source := listed(1, batch, entries...)
	source.ScanCost, source.LookupCost = 0, 0
	return source
}

func placeOf(recipe int64, certain bool) Place {
	return Place{recipe, 1001 - recipe, 1001 - recipe, certain}
}

func TestAskingAgainGetsPastARowThatBreaksAGroupCheck(t *testing.T) {
	for badRow, want := range map[int64][]Place{
		77: {placeOf(1, true), placeOf(2, true), placeOf(3, true)},
		2:  {placeOf(1, true), placeOf(3, false), placeOf(4, false)},
	} {
		search := start(t, Query{
			Sources:    []Source{numbered(1000, 100)},
			CheckLimit: 100,
			GroupCheck: func(_ context.Context, recipes []int64) (map[int64]bool, error) {
				if slices.Contains(recipes, badRow) {
					return nil, errDown
				}
				verdicts := map[int64]bool{}
				for _, recipe := range recipes {
					verdicts[recipe] = true
				}
				return verdicts, nil
			},
		})
		for asking := 1; asking <= 50; asking++ {
			page, err := search.Page(t.Context(), 0, 3)
			if err != nil || asking >= 2 && (!slices.Equal(page.Places, want) || page.Complete != (badRow == 77)) {
				t.Fatalf("bad row %d, asking %d: %+v, %v", badRow, asking, page.Places, err)
			}
		}
	}
}

func guesses(first, last int64) (places []Place) {
	for recipe := first; recipe <= last; recipe++ {
		places = append(places, placeOf(recipe, false))
	}
	return places
}

func TestACheckThatMissedOnceIsMadeAgainWhateverPageComesInBetween(t *testing.T) {
	ended, cancel := context.WithCancel(t.Context())
	cancel()
	for name, between := range map[string]func(*Search){
		"the first page":           func(search *Search) { search.Page(t.Context(), 0, 10) },
		"a context that has ended": func(search *Search) { search.Page(ended, 10, 10) },
	} {
		failing := []int64{2, 5, 8, 17}
		search := start(t, Query{
			Sources: []Source{numbered(100, 10)},
			Check: func(_ context.Context, recipe int64) (bool, error) {
				if slices.Contains(failing, recipe) {
					return false, errDown
				}
				return true, nil
			},
		})
		search.Page(t.Context(), 0, 10)
		search.Page(t.Context(), 10, 10)

		failing = failing[:3]
		for round := 1; round <= 10; round++ {
			between(search)
			page, err := search.Page(t.Context(), 10, 10)
			if err != nil || round >= 5 && !slices.Equal(page.Places, guesses(14, 23)) {
				t.Errorf("with %s in between, round %d: %+v, %v", name, round, page.Places, err)
				break
			}
		}
	}
}
