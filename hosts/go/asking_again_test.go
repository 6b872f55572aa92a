package toprank

// These tests ask for pages again and again, while some calls keep missing.

import (
	"context"
	"slices"
	"testing"
)

// numbered lists recipes 1 to count, and gives recipe n the score 1001 − n.
func numbered(count int64, batch int) Source {
	var entries []Entry
	for recipe := int64(1); recipe <= count; recipe++ {
		entries = append(entries, Entry{recipe, uint32(1001 - recipe)})
	}
	source := listed(1, batch, entries...)
	source.ScanCost, source.LookupCost = 0, 0
	return source
}

func placeOf(recipe int64, certain bool) Place {
	return Place{recipe, 1001 - recipe, 1001 - recipe, certain}
}

func TestAskingAgainGetsPastARowThatBreaksAGroupCheck(t *testing.T) {
	for badRow, want := range map[int64][]Place{
		77: {placeOf(1, true), placeOf(2, true), placeOf(3, true)},
		2:  {placeOf(1, true), placeOf(3, false), placeOf(4, false)},
	} {
		search := start(t, Query{
			Sources:    []Source{numbered(1000, 100)},
			CheckLimit: 100,
			GroupCheck: func(_ context.Context, recipes []int64) (map[int64]bool, error) {
				if slices.Contains(recipes, badRow) {
					return nil, errDown
				}
				verdicts := map[int64]bool{}
				for _, recipe := range recipes {
					verdicts[recipe] = true
				}
				return verdicts, nil
			},
		})
		for asking := 1; asking <= 50; asking++ {
			page, err := search.Page(t.Context(), 0, 3)
			if err != nil || asking >= 2 && (!slices.Equal(page.Places, want) || page.Complete != (badRow == 77)) {
				t.Fatalf("bad row %d, asking %d: %+v, %v", badRow, asking, page.Places, err)
			}
		}
	}
}
