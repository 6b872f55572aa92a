package toprank

// This file has the sources and queries that tests share.

import (
	"cmp"
	"context"
	"math/rand/v2"
	"slices"
	"testing"
	"testing/synctest"
	"time"
)

// listed makes a source from entries that are already in order.
func listed(weight uint32, perScan int, entries ...Entry) Source {
	scores := map[int64]uint32{}
	for _, entry := range entries {
		scores[entry.Recipe] = entry.Score
	}
	return Source{
		Name: "listed", Weight: weight, MaxScore: 1000, ScanCost: 1, LookupCost: 1,
		Scan: func(_ context.Context, offset int) ([]Entry, bool, error) {
			end := min(offset+perScan, len(entries))
			return entries[offset:end], end == len(entries), nil
		},
		Lookup: func(_ context.Context, recipe int64) (uint32, error) { return scores[recipe], nil },
	}
}

// unpriced is a listed source with a weight of 1 and no prices.
func unpriced(perScan int, entries ...Entry) Source {
	source := listed(1, perScan, entries...)
	source.ScanCost, source.LookupCost = 0, 0
	return source
}

// numbered lists recipes 1 to count, and gives recipe n the score 1001 − n.
func numbered(count int64, perScan int) Source {
	var entries []Entry
	for recipe := int64(1); recipe <= count; recipe++ {
		entries = append(entries, Entry{recipe, uint32(1001 - recipe)})
	}
	return unpriced(perScan, entries...)
}

// placeOf is a recipe's place when a numbered source gives all of its total.
func placeOf(recipe int64, certain bool) Place {
	return Place{recipe, 1001 - recipe, 1001 - recipe, certain}
}

func placesOf(first, last int64, certain bool) (places []Place) {
	for recipe := first; recipe <= last; recipe++ {
		places = append(places, placeOf(recipe, certain))
	}
	return places
}

func certainPlaces(first, last int64) []Place { return placesOf(first, last, true) }

func guesses(first, last int64) []Place { return placesOf(first, last, false) }

// oneMissingScore has a clear winner after one free scan. Its other score takes either one lookup
// or three scans.
func oneMissingScore(scanCost, lookupCost uint32) []Source {
	rating := listed(100, 2, Entry{1, 900}, Entry{2, 100})
	rating.ScanCost = 0
	speed := listed(1, 1, Entry{3, 9}, Entry{2, 8}, Entry{1, 7})
	speed.ScanCost, speed.LookupCost = scanCost, lookupCost
	return []Source{rating, speed}
}

// inGroups answers for a whole group by asking about each of its recipes, and fails if one of them does.
func inGroups[T any](single func(context.Context, int64) (T, error)) groupFunc[T] {
	return func(ctx context.Context, recipes []int64) (map[int64]T, error) {
		values := map[int64]T{}
		for _, recipe := range recipes {
			value, err := single(ctx, recipe)
			if err != nil {
				return nil, err
			}
			values[recipe] = value
		}
		return values, nil
	}
}

// example is README.md's query, with no Timeout.
func example() Query {
	rating, speed := listed(2, 2, Entry{1, 90}, Entry{2, 80}), listed(1, 2, Entry{3, 99}, Entry{2, 70})
	rating.Name, rating.MaxScore, rating.ScanCost = "rating", 100, 5
	speed.Name, speed.MaxScore, speed.ScanCost = "speed", 100, 5
	return Query{
		Sources:   []Source{rating, speed},
		Check:     func(_ context.Context, recipe int64) (bool, error) { return recipe != 1, nil },
		CheckCost: 2,
	}
}

var examplePage = Page{Places: []Place{{2, 230, 230, true}, {3, 99, 99, true}}, Complete: true, Last: true}

// randomQuery returns a query, and the answer that scoring every recipe gives.
func randomQuery(seed uint64, recipes int) (Query, []Place) {
	rng := rand.New(rand.NewPCG(seed, 0))
	allowed := func(recipe int64) bool { return recipe%3 != 0 }
	query := Query{
		CheckCost: rng.Uint32N(20),
		Check:     func(_ context.Context, recipe int64) (bool, error) { return allowed(recipe), nil },
	}

	totals := map[int64]int64{}
	sources := 1 + rng.IntN(5)
	if seed%10 == 9 {
		sources = 16
	}
	for range sources {
		weight, levels, byID := rng.Uint32N(4), 1+rng.Uint32N(12), rng.IntN(2) == 0
		var entries []Entry
		for _, id := range rng.Perm(recipes)[rng.IntN(recipes/4):] {
			entry := Entry{int64(id-recipes/2) << 33, rng.Uint32N(levels)}
			entries = append(entries, entry)
			totals[entry.Recipe] += int64(weight * entry.Score)
		}
		if byID {
			slices.SortFunc(entries, func(a, b Entry) int { return cmp.Compare(a.Recipe, b.Recipe) })
		}
		slices.SortStableFunc(entries, func(a, b Entry) int { return cmp.Compare(b.Score, a.Score) })

		source := listed(weight, 1+rng.IntN(8), entries...)
		source.TiesByID, source.ScanCost, source.LookupCost = byID, rng.Uint32N(20), rng.Uint32N(20)
		query.Sources = append(query.Sources, source)
	}

	var answer []Place
	for recipe, total := range totals {
		if allowed(recipe) {
			answer = append(answer, Place{recipe, total, total, true})
		}
	}
	slices.SortFunc(answer, func(a, b Place) int {
		return cmp.Or(cmp.Compare(b.MinTotal, a.MinTotal), cmp.Compare(a.Recipe, b.Recipe))
	})
	return query, answer
}

// forDrawnQueries runs a test on many queries, each in simulated time.
func forDrawnQueries(t *testing.T, test func(*testing.T, *rand.Rand, Query)) {
	for seed := range uint64(100) {
		synctest.Test(t, func(t *testing.T) {
			defer func() {
				time.Sleep(time.Hour) // This lets the abandoned tries end.
				if t.Failed() {
					t.Logf("with seed %d", seed)
				}
			}()
			query, _ := randomQuery(seed, 40)
			query.Timeout = time.Second
			test(t, rand.New(rand.NewPCG(seed, 1)), query)
		})
	}
}

// drawTries sets a query's Tries, and returns how many that means.
func drawTries(rng *rand.Rand, query *Query) int {
	query.Tries = rng.Uint32N(6)
	return []int{3, 1, 2, 3, 4, 5}[query.Tries]
}
