package toprank

import (
	"context"
	"math"
	"reflect"
	"testing"
)

// eightRecipes lists two to a scan. Only recipe 1 is unsuitable.
func eightRecipes(minimum int64) Query {
	source := listed(1, 2,
		Entry{1, 90}, Entry{2, 80}, Entry{3, 70}, Entry{4, 70}, Entry{5, 70}, Entry{6, 60}, Entry{7, 50}, Entry{8, 40})
	source.MaxScore = 100
	return Query{
		Sources: []Source{source},
		Check:   func(_ context.Context, recipe int64) (bool, error) { return recipe != 1, nil },
		Minimum: minimum,
	}
}

var seventyOrMore = []Place{{2, 80, 80, true}, {3, 70, 70, true}, {4, 70, 70, true}, {5, 70, 70, true}}

func TestReadingStopsOnceNothingMoreCanReachTheMinimum(t *testing.T) {
	for _, test := range []struct {
		minimum int64
		places  []Place
		calls   calls
	}{
		{70, seventyOrMore, calls{scans: 3, checks: 5}},
		{71, seventyOrMore[:1], calls{scans: 2, checks: 2}},
		{95, nil, calls{scans: 1}},
		{101, nil, calls{}},
	} {
		page, made := countCalls(t, eightRecipes(test.minimum), 10)
		if !reflect.DeepEqual(page, Page{Places: test.places, Complete: true, Last: true}) || made != test.calls {
			t.Errorf("minimum %d: got %+v after %+v", test.minimum, page, made)
		}
	}
}

func TestPagesPastTheMinimumAreEmptyAndMakeNoCall(t *testing.T) {
	sound := &network{}
	search := start(t, sound.connect(eightRecipes(70)))
	for number, want := range []Page{
		{Places: seventyOrMore[:3], Complete: true},
		{Places: seventyOrMore[3:], Complete: true, Last: true},
		{Complete: true, Last: true},
	} {
		before := len(sound.tries())
		page, err := search.Page(t.Context(), number*3, 3)
		made := sound.tries()[before:]
		if err != nil || !reflect.DeepEqual(page, want) || number == 2 && len(made) > 0 {
			t.Errorf("page %d: got %+v, %v after %v", number, page, err, made)
		}
	}
}

func TestATotalThatEqualsTheMinimumStaysIn(t *testing.T) {
	for _, grouped := range []bool{false, true} {
		rating, speed := listed(2, 1, Entry{1, 90}, Entry{2, 80}), listed(1, 1, Entry{3, 99}, Entry{2, 70})
		rating.MaxScore, speed.MaxScore = 100, 100
		query := Query{Check: AnyDiet}
		if grouped {
			rating.GroupLookup, speed.GroupLookup = inGroups(rating.Lookup), inGroups(speed.Lookup)
			query.GroupCheck = inGroups(AnyDiet)
		}
		query.Sources = []Source{rating, speed}
		for minimum, want := range map[int64][]Place{
			180: {{2, 230, 230, true}, {1, 180, 180, true}},
			181: {{2, 230, 230, true}},
		} {
			query.Minimum = minimum
			expectPage(t, t.Context(), start(t, query), 0, 10, Page{Places: want, Complete: true, Last: true})
		}
	}
}

func TestAMinimumMayBeLargeButNotNegative(t *testing.T) {
	query := Query{Sources: []Source{listed(1<<31, 1, Entry{1, 512}, Entry{2, 511})}, Check: AnyDiet}
	for minimum, want := range map[int64][]Place{1 << 40: {{1, 1 << 40, 1 << 40, true}}, math.MaxInt64: nil} {
		query.Minimum = minimum
		expectPage(t, t.Context(), start(t, query), 0, 10, Page{Places: want, Complete: true, Last: true})
	}

	query.Minimum = -1
	if _, err := New(query); err == nil || err.Error() != "toprank: a Minimum can't be negative" {
		t.Error(err)
	}
}

func TestAfterAnOutageOnlyAskingAgainShowsARecipeThatMovedUp(t *testing.T) {
	first := unpriced(10, Entry{1, 90}, Entry{2, 80}, Entry{3, 70})
	second := unpriced(10, Entry{3, 100}, Entry{1, 10}, Entry{2, 10})
	first.MaxScore, second.MaxScore = 100, 100
	isDown := true
	net := &network{choose: func(asked request, _ int) fate {
		if isDown && isForSource(asked, 1) {
			return fail
		}
		return nil
	}}
	search := start(t, net.connect(Query{Sources: []Source{first, second}, Check: AnyDiet, Minimum: 150}))
	expectPage(t, t.Context(), search, 0, 2, Page{Places: []Place{{1, 90, 190, false}, {2, 80, 180, false}}},
		`looking up recipe 1 in "listed": down`, `scanning "listed" from 0: down`)

	isDown = false
	expectPage(t, t.Context(), search, 2, 2, Page{Complete: true, Last: true})
	expectPage(t, t.Context(), search, 0, 2, Page{Places: []Place{{3, 170, 170, true}}, Complete: true, Last: true})
}

func TestAGuessIsShownThoughOnlyTheOrderOfATiePutsItBelowTheMinimum(t *testing.T) {
	first, second := unpriced(10, Entry{1, 90}), unpriced(1, Entry{5, 50}, Entry{1, 49})
	first.MaxScore, second.MaxScore = 100, 100
	first.TiesByID, second.TiesByID = true, true
	net := &network{choose: func(asked request, _ int) fate {
		if isForSource(asked, 1) && asked != (scanRequest{1, 0}) {
			return fail
		}
		return nil
	}}
	search := start(t, net.connect(Query{Sources: []Source{first, second}, Check: AnyDiet, Minimum: 140}))
	expectPage(t, t.Context(), search, 0, 10, Page{Places: []Place{{1, 90, 140, false}}, Last: true},
		`looking up recipe 1 in "listed": down`, `scanning "listed" from 1: down`)
}
