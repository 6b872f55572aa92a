package main

import (
	"cmp"
	"context"
	"errors"
	"math/rand/v2"
	"slices"
	"sync/atomic"

	"toprank"
)

// A recipe's id is its index in the site's list.
type recipe struct {
	name       string
	vegetarian bool
	stars      uint32 // In tenths.
	minutes    uint32
	onHand     uint32 // The percentage of its ingredients that the reader has.
}

// A site stands in for a server's databases, and counts the calls made to them.
type site struct {
	recipes                []recipe
	scans, lookups, checks atomic.Int64
}

const batchSize = 100

func newSite(size int) *site {
	styles := []string{"Smoky", "Lemon", "Spiced", "Garlic", "Roasted", "Herby", "Miso", "Crispy"}
	vegetables := []string{"lentil", "mushroom", "tofu", "squash"}
	bases := slices.Concat(vegetables, []string{"chicken", "beef", "prawn", "lamb"})
	dishes := []string{"soup", "salad", "curry", "tacos", "noodles", "pie", "stew", "rice"}

	rng := rand.New(rand.NewPCG(1, 2))
	recipes := make([]recipe, size)
	for id := range recipes {
		base, ingredients := bases[rng.IntN(len(bases))], 4+rng.Uint32N(12)
		recipes[id] = recipe{
			name:       styles[rng.IntN(len(styles))] + " " + base + " " + dishes[rng.IntN(len(dishes))],
			vegetarian: slices.Contains(vegetables, base),
			stars:      10 + rng.Uint32N(21) + rng.Uint32N(21),
			minutes:    5 + rng.Uint32N(48) + rng.Uint32N(49),
			onHand:     100 * min(rng.Uint32N(ingredients+1), rng.Uint32N(ingredients+1)) / ingredients,
		}
	}
	return &site{recipes: recipes}
}

// Each ranking scores from 0 to 100, so that weights are comparable.
var scorers = map[string]func(recipe) uint32{
	"rating": func(r recipe) uint32 { return r.stars * 2 },
	"speed":  func(r recipe) uint32 { return 100 - r.minutes },
	"pantry": func(r recipe) uint32 { return r.onHand },
}

func (s *site) sources(rating, speed, pantry uint32) []toprank.Source {
	return []toprank.Source{
		s.source("rating", rating, 5, 1),
		s.source("speed", speed, 5, 1),
		s.source("pantry", pantry, 40, 4),
	}
}

func (s *site) source(name string, weight, scanCost, lookupCost uint32) toprank.Source {
	score := scorers[name]
	ranking := make([]toprank.Entry, len(s.recipes))
	for id, r := range s.recipes {
		ranking[id] = toprank.Entry{Recipe: int64(id), Score: score(r)}
	}
	slices.SortFunc(ranking, func(a, b toprank.Entry) int {
		return cmp.Or(cmp.Compare(b.Score, a.Score), cmp.Compare(a.Recipe, b.Recipe))
	})

	return toprank.Source{
		Name: name, Weight: weight, MaxScore: 100, TiesByID: true,
		ScanCost: scanCost, LookupCost: lookupCost,
		Scan: func(_ context.Context, offset int) ([]toprank.Entry, bool, error) {
			s.scans.Add(1)
			end := min(offset+batchSize, len(ranking))
			return ranking[offset:end], end == len(ranking), nil
		},
		Lookup: func(_ context.Context, id int64) (uint32, error) {
			s.lookups.Add(1)
			return score(s.recipes[id]), nil
		},
	}
}

func (s *site) isVegetarian(_ context.Context, id int64) (bool, error) {
	s.checks.Add(1)
	return s.recipes[id].vegetarian, nil
}

// withGroups returns a query of this site whose lookups and checks each name up to limit recipes.
func (s *site) withGroups(query toprank.Query, limit uint32) toprank.Query {
	query.Sources = slices.Clone(query.Sources)
	for i := range query.Sources {
		source := &query.Sources[i]
		source.GroupLookup, source.LookupLimit = inOneTrip(s, &s.lookups, scorers[source.Name]), limit
	}
	query.GroupCheck, query.CheckLimit = inOneTrip(s, &s.checks, func(r recipe) bool { return r.vegetarian }), limit
	return query
}

func inOneTrip[T any](s *site, calls *atomic.Int64, read func(recipe) T) func(context.Context, []int64) (map[int64]T, error) {
	return func(_ context.Context, ids []int64) (map[int64]T, error) {
		calls.Add(1)
		answers := make(map[int64]T, len(ids))
		for _, id := range ids {
			answers[id] = read(s.recipes[id])
		}
		return answers, nil
	}
}

func takeDown(source *toprank.Source) {
	down := errors.New("the source is down")
	source.Scan = func(context.Context, int) ([]toprank.Entry, bool, error) { return nil, false, down }
	source.Lookup = func(context.Context, int64) (uint32, error) { return 0, down }
	if source.GroupLookup != nil {
		source.GroupLookup = func(context.Context, []int64) (map[int64]uint32, error) { return nil, down }
	}
}
