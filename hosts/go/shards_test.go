package toprank

// These tests draw queries that mix group and single forms, and spoil the groups' answers.

import (
	"context"
	"fmt"
	"math"
	"math/rand/v2"
	"reflect"
	"slices"
	"sync"
	"testing"
)

// shards stand behind a query's group forms. Like a careless database, each answer also lies about
// the recipes that earlier tries named, and overwrites the list that it was given.
type shards struct {
	// choose says which recipes a try's answer gives, or how it misses. The topic is a source's
	// number, or -1 for the checks.
	choose func(topic int, named []int64) (given []int64, miss fate)
	lock   sync.Mutex
}

// connect draws which of the query's lookups and checks get group forms, and their limits.
func (s *shards) connect(t *testing.T, seed uint64, query Query) Query {
	rng := rand.New(rand.NewPCG(seed, 2))
	limits := []uint32{1, 2, 3, 10, math.MaxUint32}
	query.Sources = slices.Clone(query.Sources)
	for i := range query.Sources {
		if source := &query.Sources[i]; rng.IntN(4) > 0 {
			source.LookupLimit = limits[rng.IntN(len(limits))]
			source.GroupLookup = sharded(t, s, i, source.LookupLimit, source.Lookup, func(score uint32) uint32 { return score + 1 })
			source.Lookup = nil
		}
	}
	if rng.IntN(4) > 0 {
		query.CheckLimit = limits[rng.IntN(len(limits))]
		query.GroupCheck = sharded(t, s, -1, query.CheckLimit, query.Check, func(passed bool) bool { return !passed })
		query.Check = nil
	}
	return query
}

func sharded[T any](t *testing.T, s *shards, topic int, limit uint32, single func(context.Context, int64) (T, error), lie func(T) T) groupFunc[T] {
	everNamed := map[int64]bool{}
	return func(ctx context.Context, named []int64) (map[int64]T, error) {
		if distinct := slices.Compact(slices.Sorted(slices.Values(named))); len(named) == 0 || len(named) > int(limit) || len(distinct) < len(named) {
			t.Errorf("with a limit of %d, a try named %v", limit, named)
		}

		s.lock.Lock()
		given, miss := s.choose(topic, slices.Clone(named))
		for _, recipe := range named {
			everNamed[recipe] = true
		}
		answer := map[int64]T{}
		for recipe := range everNamed {
			if truth, _ := single(ctx, recipe); miss != nil || !slices.Contains(named, recipe) {
				answer[recipe] = lie(truth)
			} else if slices.Contains(given, recipe) {
				answer[recipe] = truth
			}
		}
		s.lock.Unlock()

		defer clear(named)
		if miss != nil {
			return answer, miss(ctx)
		}
		return answer, nil
	}
}

func drawSpoiled(rng *rand.Rand, named []int64) (given []int64, miss fate) {
	if rng.IntN(4) == 0 {
		return nil, drawMiss(rng, nil)
	}
	return slices.DeleteFunc(slices.Clone(named), func(int64) bool { return rng.IntN(3) == 0 }), nil
}

func TestGroupsThatGetThroughInTheEndGiveTheSamePagesAsSingleCalls(t *testing.T) {
	forDrawnQueries(t, func(t *testing.T, rng *rand.Rand, query Query) {
		seed, tries := rng.Uint64(), drawTries(rng, &query)
		var wantCalls, calls []string
		sound := &shards{choose: func(topic int, named []int64) ([]int64, fate) {
			wantCalls = append(wantCalls, fmt.Sprint(topic, named))
			return named, nil
		}}
		want := threePages(t, sound.connect(t, seed, query))
		for number, single := range threePages(t, query) {
			if !want[number].Complete || !slices.Equal(want[number].Places, single.Places) {
				t.Fatalf("got %+v, but single calls give %+v", want[number], single)
			}
		}

		var rest []int64
		triesLeft := 0
		flaky := &shards{choose: func(topic int, named []int64) (given []int64, miss fate) {
			if len(rest) == 0 {
				calls, triesLeft = append(calls, fmt.Sprint(topic, named)), tries
			} else if !slices.Equal(named, rest) {
				t.Errorf("a try named %v, when %v were left", named, rest)
			}
			if given, triesLeft = named, triesLeft-1; triesLeft > 0 {
				given, miss = drawSpoiled(rng, named)
			}
			rest = slices.DeleteFunc(slices.Clone(named), func(recipe int64) bool { return slices.Contains(given, recipe) })
			return given, miss
		}}
		if got := threePages(t, flaky.connect(t, seed, query)); !reflect.DeepEqual(got, want) || !slices.Equal(calls, wantCalls) {
			t.Errorf("got %+v after %v, want %+v after %v", got, calls, want, wantCalls)
		}
	})
}

func TestWhateverGroupsLeaveOutGoroutinesThatShareASearchGetTruePages(t *testing.T) {
	forDrawnQueries(t, func(t *testing.T, rng *rand.Rand, query Query) {
		truth, err := start(t, query).Page(t.Context(), 0, 100)
		if err != nil {
			t.Fatal(err)
		}
		query.Tries = 1 + rng.Uint32N(2)
		flaky := &shards{choose: func(_ int, named []int64) ([]int64, fate) { return drawSpoiled(rng, named) }}
		search := start(t, flaky.connect(t, rng.Uint64(), query))

		var group sync.WaitGroup
		for _, offset := range []int{0, 5, 10} {
			group.Go(func() {
				for range 100 {
					page, err := search.Page(t.Context(), offset, 5)
					for i, place := range page.Places {
						at := slices.IndexFunc(truth.Places, func(p Place) bool { return p.Recipe == place.Recipe })
						if at < 0 || place.MinTotal > truth.Places[at].MinTotal || place.MaxTotal < truth.Places[at].MaxTotal || place.Certain && at != offset+i {
							t.Errorf("position %d is wrong: %+v", offset+i, place)
						}
					}
					if err != nil {
						t.Error(err)
					}
					if err != nil || page.Complete {
						return
					}
				}
				t.Errorf("the page at %d was never complete", offset)
			})
		}
		group.Wait()
	})
}
