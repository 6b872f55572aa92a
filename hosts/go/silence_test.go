package toprank

import (
	"context"
	"errors"
	"runtime"
	"slices"
	"testing"
	"testing/synctest"
	"time"
)

func TestAHungSourceLeavesOnlyProvedPositionsCertain(t *testing.T) {
	synctest.Test(t, func(t *testing.T) {
		released := make(chan struct{})
		pantry := listed(1, 1, Entry{3, 999}, Entry{2, 1})
		hung := pantry
		hung.Scan = func(ctx context.Context, offset int) ([]Entry, bool, error) {
			<-released
			return pantry.Scan(ctx, offset)
		}
		hung.Lookup = func(ctx context.Context, recipe int64) (uint32, error) {
			<-released
			return pantry.Lookup(ctx, recipe)
		}
		rating := listed(10, 1, Entry{1, 900}, Entry{2, 500}, Entry{3, 450}, Entry{4, 0})
		search := start(t, Query{Sources: []Source{rating, hung}, Check: AnyDiet, Timeout: time.Second})

		began := time.Now()
		page, err := search.Page(t.Context(), 0, 2)
		if err != nil || page.Complete || !slices.Equal(page.Places, []Place{{1, 9000, 10000, true}, {2, 5000, 6000, false}}) {
			t.Errorf("while hung: %+v, %v", page, err)
		}
		// One scan and one lookup each had three tries.
		if time.Since(began) != 6*time.Second || len(page.Unanswered) != 2 || !errors.Is(page.Unanswered[0], context.DeadlineExceeded) {
			t.Errorf("after %v: %v", time.Since(began), page.Unanswered)
		}

		close(released)
		page, err = search.Page(t.Context(), 0, 2)
		if err != nil || !page.Complete || !slices.Equal(page.Places, []Place{{1, 9000, 9000, true}, {3, 5499, 5499, true}}) {
			t.Errorf("after recovering: %+v, %v", page, err)
		}
	})
}

func TestARecipeWithAnUnansweredCheckIsHidden(t *testing.T) {
	for name, miss := range map[string]func() (bool, error){
		"an error":   func() (bool, error) { return true, errDown },
		"a panic":    func() (bool, error) { panic("oops") },
		"an exit":    func() (bool, error) { runtime.Goexit(); return true, nil },
		"a late yes": func() (bool, error) { time.Sleep(time.Minute); return true, nil },
	} {
		synctest.Test(t, func(t *testing.T) {
			search := start(t, Query{
				Sources: []Source{listed(1, 1, Entry{1, 9}, Entry{2, 8}, Entry{3, 7})},
				Timeout: time.Second,
				Check: func(_ context.Context, recipe int64) (bool, error) {
					if recipe == 2 {
						return miss()
					}
					return true, nil
				},
			})
			for range 2 {
				page, err := search.Page(t.Context(), 0, 3)
				if err != nil || len(page.Unanswered) != 1 || !slices.Equal(page.Places, []Place{{1, 9, 9, true}, {3, 7, 7, false}}) {
					t.Errorf("%s: %+v, %v", name, page, err)
				}
				time.Sleep(time.Hour)
			}
		})
	}
}

func TestAPageThatRunsOutOfTimeCanBeResumed(t *testing.T) {
	synctest.Test(t, func(t *testing.T) {
		query, answer := randomQuery(2, 200)
		query.Timeout = time.Minute
		check := query.Check
		query.Check = func(ctx context.Context, recipe int64) (bool, error) {
			time.Sleep(2 * time.Second)
			return check(ctx, recipe)
		}
		search := start(t, query)

		for attempt := 0; ; attempt++ {
			ctx, cancel := context.WithTimeout(t.Context(), 5*time.Second)
			page, err := search.Page(ctx, 0, 10)
			cancel()
			if err != nil || attempt > 200 || (attempt == 0 && page.Complete) {
				t.Fatalf("attempt %d: %+v, %v", attempt, page, err)
			}
			for i, place := range page.Places {
				if place.Certain && place.Recipe != answer[i].Recipe {
					t.Errorf("attempt %d: position %d is wrong: %+v", attempt, i, place)
				}
			}
			if page.Complete {
				if !slices.Equal(page.Places, answer[:10]) {
					t.Errorf("got %v, want %v", page.Places, answer[:10])
				}
				break
			}
		}
		time.Sleep(time.Hour)
	})
}

func TestAnEmptyBatchIsUnansweredUnlessItIsTheLast(t *testing.T) {
	for last, tries := range map[bool]int{false: 3, true: 1} {
		source := listed(1, 1)
		source.Scan = func(context.Context, int) ([]Entry, bool, error) { return nil, last, nil }
		page, got := countCalls(t, Query{Sources: []Source{source}, Check: AnyDiet}, 1)
		reported := errors.Join(page.Unanswered...)
		if got.scans != tries || page.Complete != last || (reported == nil) != last || errors.Is(reported, errNoProgress) == last {
			t.Errorf("last %v: got %+v for %+v", last, got, page)
		}
	}
}

func TestAFailedCallIsNamedAndItsResultIsIgnored(t *testing.T) {
	pantry := listed(1, 1, Entry{2, 50}, Entry{1, 40})
	scan := pantry.Scan
	pantry.Name = "pantry"
	pantry.Scan = func(ctx context.Context, offset int) ([]Entry, bool, error) {
		if offset > 0 {
			return []Entry{{1, 7}}, true, errDown
		}
		return scan(ctx, offset)
	}
	pantry.Lookup = func(context.Context, int64) (uint32, error) { return 7, errDown }

	page, _ := countCalls(t, Query{
		Sources: []Source{listed(10, 2, Entry{1, 900}, Entry{2, 100}), pantry},
		Check: func(_ context.Context, recipe int64) (bool, error) {
			if recipe == 2 {
				return true, errDown
			}
			return true, nil
		},
	}, 2)
	if page.Complete || !slices.Equal(page.Places, []Place{{1, 9000, 9050, true}}) {
		t.Errorf("%+v", page)
	}

	var got []string
	for _, err := range page.Unanswered {
		got = append(got, err.Error())
	}
	slices.Sort(got)
	want := []string{`checking recipe 2: down`, `looking up recipe 1 in "pantry": down`, `scanning "pantry" from 1: down`}
	if !slices.Equal(got, want) {
		t.Errorf("got %q, want %q", got, want)
	}
}

func TestACallIsToldWhenThePageStopsWaitingForIt(t *testing.T) {
	// The page has a minute, which cuts a longer Timeout short.
	for timeout, want := range map[time.Duration]time.Duration{time.Second: time.Second, 0: time.Second, time.Hour: time.Minute} {
		synctest.Test(t, func(t *testing.T) {
			told := make(chan struct{})
			search := start(t, Query{
				Sources: []Source{listed(1, 1, Entry{1, 9})},
				Tries:   1,
				Timeout: timeout,
				Check: func(ctx context.Context, _ int64) (bool, error) {
					<-ctx.Done()
					close(told)
					return false, ctx.Err()
				},
			})
			ctx, cancel := context.WithTimeout(t.Context(), time.Minute)
			defer cancel()

			began := time.Now()
			page, err := search.Page(ctx, 0, 1)
			<-told
			if err != nil || page.Complete || time.Since(began) != want {
				t.Errorf("Timeout %v, after %v: %+v, %v", timeout, time.Since(began), page, err)
			}
		})
	}
}
