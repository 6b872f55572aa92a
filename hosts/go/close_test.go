package toprank

import (
	"context"
	"math/rand/v2"
	"reflect"
	"slices"
	"sync"
	"sync/atomic"
	"testing"
	"testing/synctest"
	"time"
)

func expectClosed(t *testing.T, ctx context.Context, search *Search) {
	t.Helper()
	if page, err := search.Page(ctx, 0, 10); err != ErrClosed || !reflect.DeepEqual(page, Page{}) {
		t.Errorf("%+v, %v", page, err)
	}
}

func TestCloseEndsAHungPageAndOneThatIsWaiting(t *testing.T) {
	synctest.Test(t, func(t *testing.T) {
		query, tries := example(), make(chan context.Context, 100)
		query.Timeout = time.Minute
		query.Sources[1].Scan = func(ctx context.Context, _ int) ([]Entry, bool, error) {
			tries <- ctx
			time.Sleep(time.Hour)
			return nil, false, errDown
		}
		search := start(t, query)
		var group sync.WaitGroup
		for range 2 {
			group.Go(func() { expectClosed(t, t.Context(), search) })
		}
		synctest.Wait()

		hung, began := <-tries, time.Now()
		search.Close()
		if hung.Err() == nil {
			t.Error("the scan's context hasn't ended")
		}
		group.Wait()
		took := time.Since(began)
		time.Sleep(2 * time.Hour)
		if took != 0 || len(tries) != 0 {
			t.Errorf("closing took %v, and %d more tries", took, len(tries))
		}
	})
}

func TestClosingAtAnyMomentEndsEveryPageAtOnceAndStartsNoMoreTries(t *testing.T) {
	forDrawnQueries(t, func(t *testing.T, rng *rand.Rand, query Query) {
		var isClosed atomic.Bool
		drawTries(rng, &query)
		pages, closers := 1+rng.IntN(4), 1+rng.IntN(3)
		// Tries begin and end on whole tenths of a second, so each is plainly before or after this.
		closing := time.Now().Add(time.Duration(50+100*rng.IntN(100)) * time.Millisecond)
		flaky := &network{latency: 100 * time.Millisecond, choose: func(asked request, _ int) fate {
			if isClosed.Load() {
				t.Errorf("%+v began after Close", asked)
			}
			if rng.IntN(3) == 0 {
				return drawMiss(rng, asked)
			}
			return nil
		}}
		search := start(t, flaky.connect(query))

		var group sync.WaitGroup
		for number := range pages {
			group.Go(func() {
				page, err := search.Page(t.Context(), number*5, 5)
				wasEnded := err == ErrClosed && reflect.DeepEqual(page, Page{})
				if wasEnded != isClosed.Load() || !wasEnded && err != nil {
					t.Errorf("%v after Close: %+v, %v", time.Since(closing), page, err)
				}
			})
		}
		time.Sleep(time.Until(closing))
		isClosed.Store(true)

		left, leave := context.WithCancel(t.Context())
		leave()
		for range closers {
			group.Go(func() {
				search.Close()
				expectClosed(t, left, search)
				expectClosed(t, t.Context(), search)
			})
		}
		group.Wait()
		if time.Now().After(closing) {
			t.Errorf("closing took %v", time.Since(closing))
		}
	})
}

// This runs in real time, so that Close also comes while a page is inside the library.
func TestAPageThatRacesCloseIsEitherRightOrClosed(t *testing.T) {
	query, answer := randomQuery(1, 200)
	for round := range 200 {
		search := start(t, query)
		var group sync.WaitGroup
		for number := range 4 {
			group.Go(func() {
				page, err := search.Page(t.Context(), number*5, 5)
				isRight := err == nil && page.Complete && slices.Equal(page.Places, answer[number*5:][:5])
				if !isRight && (err != ErrClosed || page.Places != nil) {
					t.Errorf("%+v, %v", page, err)
				}
			})
			group.Go(func() {
				time.Sleep(time.Duration(round) * 10 * time.Microsecond)
				search.Close()
			})
		}
		group.Wait()
	}
}

// A closingContext closes a search when it's asked for its Done channel, as it is while a try's own
// context is being made.
type closingContext struct {
	context.Context
	search *Search
}

func (c closingContext) Done() <-chan struct{} {
	go c.search.Close()
	synctest.Wait()
	return nil
}

func TestATryThatIsAboutToBeginIsStoppedByClose(t *testing.T) {
	synctest.Test(t, func(t *testing.T) {
		sound := &network{}
		search := start(t, sound.connect(example()))
		expectClosed(t, closingContext{context.Background(), search}, search)
		synctest.Wait()
		if tries := sound.tries(); tries != nil {
			t.Errorf("%+v began after Close", tries)
		}
	})
}
