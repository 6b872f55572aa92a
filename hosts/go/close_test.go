package toprank

import (
	"context"
	"reflect"
	"sync"
	"testing"
	"testing/synctest"
	"time"
)

func expectClosed(t *testing.T, ctx context.Context, search *Search) {
	t.Helper()
	if page, err := search.Page(ctx, 0, 10); err != ErrClosed || !reflect.DeepEqual(page, Page{}) {
		t.Errorf("%+v, %v", page, err)
	}
}

func TestCloseEndsAHungPageAndOneThatIsWaiting(t *testing.T) {
	synctest.Test(t, func(t *testing.T) {
		query, tries := example(), make(chan context.Context, 100)
		query.Timeout = time.Minute
		query.Sources[1].Scan = func(ctx context.Context, _ int) ([]Entry, bool, error) {
			tries <- ctx
			time.Sleep(time.Hour)
			return nil, false, errDown
		}
		search := start(t, query)
		var group sync.WaitGroup
		for range 2 {
			group.Go(func() { expectClosed(t, t.Context(), search) })
		}
		synctest.Wait()

		hung, began := <-tries, time.Now()
		search.Close()
		if hung.Err() == nil {
			t.Error("the scan's context hasn't ended")
		}
		group.Wait()
		took := time.Since(began)
		time.Sleep(2 * time.Hour)
		if took != 0 || len(tries) != 0 {
			t.Errorf("closing took %v, and %d more tries", took, len(tries))
		}
	})
}
