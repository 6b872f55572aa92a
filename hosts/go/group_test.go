package toprank

import (
	"context"
	"errors"
	"fmt"
	"maps"
	"slices"
	"testing"
	"testing/synctest"
	"time"
)

// A checker has one scan's worth of five recipes, of which 1 and 4 are unsuitable.
type checker struct {
	// spoil may change a try's true answer, or fail it. The first try is number 1.
	spoil func(try int, answer map[int64]bool) error
	scans int
	named [][]int64
}

var threeOfFive = Page{Places: []Place{{2, 80, 80, true}, {3, 70, 70, true}, {5, 50, 50, true}}, Complete: true, Last: true}

func (c *checker) query(limit uint32) Query {
	source := listed(1, 5, Entry{1, 90}, Entry{2, 80}, Entry{3, 70}, Entry{4, 60}, Entry{5, 50})
	scan := source.Scan
	source.MaxScore = 100
	source.Scan = func(ctx context.Context, offset int) ([]Entry, bool, error) {
		c.scans++
		return scan(ctx, offset)
	}
	return Query{Sources: []Source{source}, GroupCheck: c.check, CheckLimit: limit}
}

func (c *checker) check(_ context.Context, recipes []int64) (map[int64]bool, error) {
	c.named = append(c.named, slices.Clone(recipes))
	answer := map[int64]bool{}
	for _, recipe := range recipes {
		answer[recipe] = recipe != 1 && recipe != 4
	}
	if c.spoil == nil {
		return answer, nil
	}
	return answer, c.spoil(len(c.named), answer)
}

func (c *checker) expectTries(t *testing.T, want string) {
	t.Helper()
	if c.scans != 1 || fmt.Sprint(c.named) != want {
		t.Errorf("%d scans, and checks of %v in place of %s", c.scans, c.named, want)
	}
}

func leaveOut(recipe int64) func(int, map[int64]bool) error {
	return func(_ int, answer map[int64]bool) error { delete(answer, recipe); return nil }
}

func TestGroupChecksNameEachRecipeOnce(t *testing.T) {
	c := &checker{}
	search := start(t, c.query(2))
	for range 2 {
		expectPage(t, t.Context(), search, 0, 10, threeOfFive)
		c.expectTries(t, "[[1 2] [3 4] [5]]")
	}
}

func TestTheNextTryNamesOnlyWhatWasLeftOut(t *testing.T) {
	c := &checker{spoil: func(try int, answer map[int64]bool) error {
		maps.DeleteFunc(answer, func(recipe int64, _ bool) bool { return try == 1 && (recipe == 3 || recipe == 5) })
		return nil
	}}
	expectPage(t, t.Context(), start(t, c.query(10)), 0, 10, threeOfFive)
	c.expectTries(t, "[[1 2 3 4 5] [3 5]]")
}

func TestARecipeThatEveryTryLeavesOutIsHiddenUntilThePageIsAskedForAgain(t *testing.T) {
	c := &checker{spoil: leaveOut(3)}
	query := c.query(10)
	query.Patience = 1
	search := start(t, query)
	expectPage(t, t.Context(), search, 0, 10, Page{Places: []Place{{2, 80, 80, true}, {5, 50, 50, false}}},
		"checking recipe 3: left out of the answer")
	c.expectTries(t, "[[1 2 3 4 5] [3] [3]]")

	c.spoil, c.named = nil, nil
	expectPage(t, t.Context(), search, 0, 10, threeOfFive)
	c.expectTries(t, "[[3]]")
}

func TestARecipeThatIsLeftOutButCannotMatterLeavesThePageComplete(t *testing.T) {
	c := &checker{spoil: leaveOut(5)}
	expectPage(t, t.Context(), start(t, c.query(10)), 0, 2, Page{Places: threeOfFive.Places[:2], Complete: true},
		"checking recipe 5: left out of the answer")
}

func TestAGroupCheckThatFailsGivesNothingAndCountsOnceAgainstPatience(t *testing.T) {
	c := &checker{spoil: func(_ int, answer map[int64]bool) error {
		for recipe := range answer {
			answer[recipe] = true
		}
		return errDown
	}}
	query := c.query(2)
	query.Tries, query.Patience = 1, 2
	expectPage(t, t.Context(), start(t, query), 0, 10, Page{}, "checking recipes 1, 2: down", "checking recipes 3, 4: down")
	c.expectTries(t, "[[1 2] [3 4]]")
}

func passTheOthers(_ int, answer map[int64]bool) error {
	for recipe := int64(1); recipe <= 5; recipe++ {
		if _, wasNamed := answer[recipe]; !wasNamed {
			answer[recipe] = true
		}
	}
	return nil
}

func TestVerdictsOnRecipesThatWereNotNamedAreIgnored(t *testing.T) {
	c := &checker{spoil: passTheOthers}
	expectPage(t, t.Context(), start(t, c.query(1)), 0, 10, threeOfFive)
	c.expectTries(t, "[[1] [2] [3] [4] [5]]")
}

func TestALaterTryCannotOverruleAnEarlierOne(t *testing.T) {
	c := &checker{spoil: func(try int, answer map[int64]bool) error {
		if try == 1 {
			return leaveOut(3)(try, answer)
		}
		return passTheOthers(try, answer)
	}}
	expectPage(t, t.Context(), start(t, c.query(10)), 0, 10, threeOfFive)
	c.expectTries(t, "[[1 2 3 4 5] [3]]")
}

func TestWhatATryGaveIsKeptWhenTheDeadlinePassesInTheNext(t *testing.T) {
	synctest.Test(t, func(t *testing.T) {
		c := &checker{spoil: func(try int, answer map[int64]bool) error {
			switch try {
			case 1:
				delete(answer, 3)
			case 2:
				time.Sleep(time.Minute)
			}
			return nil
		}}
		search := start(t, c.query(10))
		ctx, cancel := context.WithTimeout(t.Context(), time.Second/2)
		defer cancel()
		expectPage(t, ctx, search, 0, 10, Page{Places: []Place{{2, 80, 80, true}, {5, 50, 50, false}}},
			"checking recipe 3: context deadline exceeded")

		time.Sleep(time.Hour)
		synctest.Wait()
		expectPage(t, t.Context(), search, 0, 10, threeOfFive)
		c.expectTries(t, "[[1 2 3 4 5] [3] [3]]")
	})
}

func TestAScoreThatIsLeftOutIsUnknownAndOneThatIsGivenCounts(t *testing.T) {
	searchWith := func(scores map[int64]uint32) *Search {
		rating := listed(1, 3, Entry{1, 90}, Entry{2, 80}, Entry{3, 70})
		rating.MaxScore = 100
		return start(t, Query{Check: AnyDiet, Sources: []Source{rating, {
			Name: "speed", Weight: 1, MaxScore: 100, LookupLimit: 10,
			Scan:        func(context.Context, int) ([]Entry, bool, error) { return nil, false, errDown },
			GroupLookup: func(context.Context, []int64) (map[int64]uint32, error) { return scores, nil },
		}}})
	}

	expectPage(t, t.Context(), searchWith(map[int64]uint32{1: 20, 2: 50}), 0, 3,
		Page{Places: []Place{{3, 70, 170, false}, {2, 130, 130, false}, {1, 110, 110, false}}},
		`scanning "speed" from 0: down`, `looking up recipe 3 in "speed": left out of the answer`)
	expectPage(t, t.Context(), searchWith(map[int64]uint32{1: 20, 2: 50, 3: 40}), 0, 3,
		Page{Places: []Place{{2, 130, 130, true}, {1, 110, 110, true}, {3, 110, 110, true}}, Complete: true},
		`scanning "speed" from 0: down`)
	if page, err := searchWith(map[int64]uint32{1: 20, 2: 50, 3: 101}).Page(t.Context(), 0, 3); !errors.Is(err, ErrContradiction) {
		t.Errorf("%+v, %v", page, err)
	}
}

func TestALimitOfZeroMeansAHundredAndTheSingleFormsAreNotCalled(t *testing.T) {
	var entries []Entry
	scores, verdicts := map[int64]uint32{}, map[int64]bool{}
	for id := range int64(250) {
		entries, scores[id], verdicts[id] = append(entries, Entry{id, 5}), 0, true
	}
	var lookups, checks []int
	speed := listed(1, 1)
	speed.Scan = func(context.Context, int) ([]Entry, bool, error) { return nil, false, errDown }
	speed.GroupLookup = func(_ context.Context, recipes []int64) (map[int64]uint32, error) {
		lookups = append(lookups, len(recipes))
		return scores, nil
	}
	_, single := countCalls(t, Query{
		Sources: []Source{listed(1, 250, entries...), speed},
		GroupCheck: func(_ context.Context, recipes []int64) (map[int64]bool, error) {
			checks = append(checks, len(recipes))
			return verdicts, nil
		},
	}, 250)
	if want := []int{100, 100, 50}; !slices.Equal(lookups, want) || !slices.Equal(checks, want) || single.lookups+single.checks != 0 {
		t.Errorf("lookups of %v, checks of %v, and %+v", lookups, checks, single)
	}
}

func TestAVerdictThatAGroupFetchedEarlyIsKeptThoughItsRecipeChanges(t *testing.T) {
	for grouped, want := range map[bool][]Place{
		false: slices.Concat(certainPlaces(11, 14), certainPlaces(16, 21)),
		true:  certainPlaces(11, 20),
	} {
		unsuitable := map[int64]bool{}
		query := Query{
			Sources: []Source{numbered(100, 100)},
			Check:   func(_ context.Context, recipe int64) (bool, error) { return !unsuitable[recipe], nil },
		}
		if grouped {
			query.GroupCheck, query.CheckLimit = inGroups(query.Check), 100
		}
		search := start(t, query)
		expectPage(t, t.Context(), search, 0, 10, Page{Places: certainPlaces(1, 10), Complete: true})
		unsuitable[15] = true
		expectPage(t, t.Context(), search, 10, 10, Page{Places: want, Complete: true})
	}
}
