package toprank

import (
	"context"
	"errors"
	"slices"
	"sync"
	"testing"
	"testing/synctest"
	"time"
)

var busyPage = Page{Places: []Place{{1, 9, 9, true}}, Complete: true, Last: true}

// busySearch returns a search that another goroutine holds for the next two seconds.
func busySearch(t *testing.T, group *sync.WaitGroup) *Search {
	source := listed(1, 1, Entry{1, 9})
	scan := source.Scan
	source.Scan = func(ctx context.Context, offset int) ([]Entry, bool, error) {
		time.Sleep(2 * time.Second)
		return scan(ctx, offset)
	}
	search := start(t, Query{Sources: []Source{source}, Check: AnyDiet, Timeout: time.Minute})
	group.Go(func() { expectPage(t, t.Context(), search, 0, 1, busyPage) })
	synctest.Wait()
	return search
}

func TestAPageKeepsItsDeadlineWhileItWaitsForAnother(t *testing.T) {
	synctest.Test(t, func(t *testing.T) {
		var group sync.WaitGroup
		search := busySearch(t, &group)
		for _, limit := range []time.Duration{0, 50 * time.Millisecond, time.Second} {
			group.Go(func() {
				ctx, cancel := context.WithTimeout(t.Context(), limit)
				defer cancel()
				began := time.Now()
				page, err := search.Page(ctx, 1, 1)
				if err != nil || time.Since(began) != limit || page.Places != nil || page.Complete || page.Last {
					t.Errorf("with %v, after %v: %+v, %v", limit, time.Since(began), page, err)
				}
				if len(page.Unanswered) != 1 || !errors.Is(page.Unanswered[0], context.DeadlineExceeded) {
					t.Errorf("with %v: %v", limit, page.Unanswered)
				}
			})
		}

		// Those that gave up spoil neither the page that was under way nor one that waits longer.
		expectPage(t, t.Context(), search, 0, 1, busyPage)
		group.Wait()
	})
}

func TestAFreeSearchGivesWhatItKnowsToACallerWithNoTimeLeft(t *testing.T) {
	search := start(t, Query{Sources: []Source{listed(1, 2, Entry{1, 9}, Entry{2, 8})}, Check: AnyDiet})
	known := Page{Places: []Place{{1, 9, 9, true}}, Complete: true}
	expectPage(t, t.Context(), search, 0, 1, known)

	ctx, cancel := context.WithCancel(t.Context())
	cancel()
	// A select chooses at random, so one try could pass by luck.
	for range 100 {
		expectPage(t, ctx, search, 0, 1, known)
		page, err := search.Page(ctx, 0, 2)
		if err != nil || page.Complete || !slices.Equal(page.Places, known.Places) ||
			!slices.Equal(page.Unanswered, []error{context.Canceled}) {
			t.Fatalf("%+v, %v", page, err)
		}
	}
}
