package toprank

// This file has a large site for the tests of costs and of timings.

import (
	"context"
	"math/rand/v2"
	"slices"
	"testing"
	"time"
)

// A column has each recipe's score in one ranking, from 0 to 100. A recipe's id is its index.
type column []uint32

func uniformColumn(rng *rand.Rand, recipes int) column {
	scores := make(column, recipes)
	for id := range scores {
		scores[id] = rng.Uint32N(101)
	}
	return scores
}

// A spending is what one page took.
type spending struct {
	scans       []int // These are by source.
	calls, cost int
	took        time.Duration
}

// A memorySite answers from memory. Its lookups and checks cost 1.
type memorySite struct {
	sources []Source
	// The suitable recipes are those whose ids divide by oneIn.
	oneIn int64
	spent spending
}

func (m *memorySite) pay(price uint32) {
	m.spent.calls, m.spent.cost = m.spent.calls+1, m.spent.cost+int(price)
}

func (m *memorySite) add(weight, scanCost uint32, scores column) {
	var byScore [101][]Entry
	for id, score := range scores {
		byScore[100-score] = append(byScore[100-score], Entry{int64(id), score})
	}
	ranking, number := slices.Concat(byScore[:]...), len(m.sources)
	m.sources = append(m.sources, Source{
		Weight: weight, MaxScore: 100, TiesByID: true, ScanCost: scanCost, LookupCost: 1,
		Scan: func(_ context.Context, offset int) ([]Entry, bool, error) {
			m.pay(scanCost)
			m.spent.scans[number]++
			end := min(offset+100, len(ranking))
			return ranking[offset:end], end == len(ranking), nil
		},
		GroupLookup: fromMemory(m, func(id int64) uint32 { return scores[id] }),
	})
}

func fromMemory[T any](m *memorySite, read func(int64) T) groupFunc[T] {
	return func(_ context.Context, recipes []int64) (map[int64]T, error) {
		m.pay(1)
		answers := make(map[int64]T, len(recipes))
		for _, recipe := range recipes {
			answers[recipe] = read(recipe)
		}
		return answers, nil
	}
}

func (m *memorySite) firstPage(t *testing.T, limit uint32) (Page, spending) {
	t.Helper()
	query := Query{Sources: slices.Clone(m.sources), CheckCost: 1, CheckLimit: limit, Timeout: time.Minute}
	query.GroupCheck = fromMemory(m, func(id int64) bool { return id%m.oneIn == 0 })
	for i := range query.Sources {
		query.Sources[i].LookupLimit = limit
	}
	search := start(t, query)
	defer search.Close()

	m.spent = spending{scans: make([]int, len(m.sources))}
	began := time.Now()
	page, err := search.Page(t.Context(), 0, 20)
	m.spent.took = time.Since(began)
	if err != nil || !page.Complete {
		t.Fatalf("%+v, %v", page, err)
	}
	return page, m.spent
}

func (m *memorySite) compare(t *testing.T, limit uint32) (single, grouped spending) {
	t.Helper()
	want, single := m.firstPage(t, 1)
	page, grouped := m.firstPage(t, limit)
	if !slices.Equal(page.Places, want.Places) {
		t.Errorf("got %v, but single calls give %v", page.Places, want.Places)
	}
	t.Logf("single calls took %+v, and limits of %d took %+v", single, limit, grouped)
	return single, grouped
}
