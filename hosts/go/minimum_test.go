package toprank

import (
	"context"
	"math"
	"testing"
)

// inGroups answers for a whole group by asking about each of its recipes.
func inGroups[T any](single func(context.Context, int64) (T, error)) groupFunc[T] {
	return func(ctx context.Context, recipes []int64) (map[int64]T, error) {
		answers := map[int64]T{}
		for _, recipe := range recipes {
			answers[recipe], _ = single(ctx, recipe)
		}
		return answers, nil
	}
}

func TestATotalThatEqualsTheMinimumStaysIn(t *testing.T) {
	for _, grouped := range []bool{false, true} {
		rating, speed := listed(2, 1, Entry{1, 90}, Entry{2, 80}), listed(1, 1, Entry{3, 99}, Entry{2, 70})
		rating.MaxScore, speed.MaxScore = 100, 100
		query := Query{Check: AnyDiet}
		if grouped {
			rating.GroupLookup, speed.GroupLookup = inGroups(rating.Lookup), inGroups(speed.Lookup)
			query.GroupCheck = inGroups(AnyDiet)
		}
		query.Sources = []Source{rating, speed}
		for minimum, want := range map[int64][]Place{
			180: {{2, 230, 230, true}, {1, 180, 180, true}},
			181: {{2, 230, 230, true}},
		} {
			query.Minimum = minimum
			expectPage(t, t.Context(), start(t, query), 10, Page{Places: want, Complete: true, Last: true})
		}
	}
}

func TestAMinimumMayBeLargeButNotNegative(t *testing.T) {
	query := Query{Sources: []Source{listed(1<<31, 1, Entry{1, 512}, Entry{2, 511})}, Check: AnyDiet}
	for minimum, want := range map[int64][]Place{1 << 40: {{1, 1 << 40, 1 << 40, true}}, math.MaxInt64: nil} {
		query.Minimum = minimum
		expectPage(t, t.Context(), start(t, query), 10, Page{Places: want, Complete: true, Last: true})
	}

	query.Minimum = -1
	if _, err := New(query); err == nil || err.Error() != "toprank: a Minimum can't be negative" {
		t.Error(err)
	}
}
