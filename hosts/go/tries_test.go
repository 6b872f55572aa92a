package toprank

import (
	"context"
	"errors"
	"fmt"
	"maps"
	"math"
	"slices"
	"sync/atomic"
	"testing"
	"testing/synctest"
	"time"
)

func expectRecipe2Hidden(t *testing.T, search *Search) {
	t.Helper()
	page, err := search.Page(t.Context(), 0, 10)
	if err != nil || page.Complete || !slices.Equal(page.Places, []Place{{3, 99, 99, false}}) ||
		len(page.Unanswered) != 1 || !errors.Is(page.Unanswered[0], errDown) {
		t.Errorf("%+v, %v", page, err)
	}
}

func TestACheckThatFailsAndThenPanicsStillGetsThrough(t *testing.T) {
	query, tries := example(), map[int64]int{}
	query.Check = func(_ context.Context, recipe int64) (bool, error) {
		tries[recipe]++
		switch {
		case recipe == 2 && tries[2] == 1:
			return false, errDown
		case recipe == 2 && tries[2] == 2:
			panic("oops")
		}
		return recipe != 1, nil
	}
	expectPage(t, t.Context(), start(t, query), 0, 10, examplePage)
	if !maps.Equal(tries, map[int64]int{1: 1, 2: 3, 3: 1}) {
		t.Error(tries)
	}
}

func TestWithOneTryAMissedCheckWaitsForThePageToBeAskedForAgain(t *testing.T) {
	query, failed := example(), false
	query.Tries = 1
	query.Check = func(_ context.Context, recipe int64) (bool, error) {
		if recipe == 2 && !failed {
			failed = true
			return false, errDown
		}
		return recipe != 1, nil
	}
	search := start(t, query)
	expectRecipe2Hidden(t, search)
	expectPage(t, t.Context(), search, 0, 10, examplePage)
}

func TestACheckThatMissesEveryTryIsOneUnansweredCall(t *testing.T) {
	query, tries := example(), 0
	query.Check = func(_ context.Context, recipe int64) (bool, error) {
		if recipe == 2 {
			tries++
			return true, errDown
		}
		return recipe != 1, nil
	}
	expectRecipe2Hidden(t, start(t, query))
	if tries != 3 {
		t.Errorf("%d tries", tries)
	}
}

func TestALateYesDoesNotOverruleTheNextTrysNo(t *testing.T) {
	synctest.Test(t, func(t *testing.T) {
		var tries atomic.Int64
		query := example()
		query.Timeout = 50 * time.Millisecond
		query.Check = func(_ context.Context, recipe int64) (bool, error) {
			if recipe == 1 && tries.Add(1) == 1 {
				time.Sleep(200 * time.Millisecond)
				return true, nil
			}
			return recipe != 1, nil
		}
		search := start(t, query)
		expectPage(t, t.Context(), search, 0, 10, examplePage)
		time.Sleep(time.Second)
		expectPage(t, t.Context(), search, 0, 10, examplePage)
		if tries.Load() != 2 {
			t.Errorf("%d tries", tries.Load())
		}
	})
}

func TestAYesThatComesAsItsTimeRunsOutIsIgnored(t *testing.T) {
	// The answer races the timeout, so one run could pass by luck.
	for range 1000 {
		synctest.Test(t, func(t *testing.T) {
			query := example()
			query.Timeout = time.Second
			query.Check = func(ctx context.Context, _ int64) (bool, error) {
				outlast(ctx)
				return true, nil
			}
			page, err := start(t, query).Page(t.Context(), 0, 10)
			if err != nil || page.Places != nil {
				t.Errorf("%+v, %v", page, err)
			}
			time.Sleep(time.Hour)
		})
	}
}

func TestAScanThatCancelsItsPageIsNotTriedAgain(t *testing.T) {
	synctest.Test(t, func(t *testing.T) {
		ctx, cancel := context.WithCancel(t.Context())
		defer cancel()
		query, tries := example(), 0
		query.Sources[1].Scan = func(context.Context, int) ([]Entry, bool, error) {
			tries++
			cancel()
			return nil, false, errDown
		}
		page, err := start(t, query).Page(ctx, 0, 10)
		synctest.Wait()
		if err != nil || page.Complete || tries != 1 {
			t.Errorf("after %d tries: %+v, %v", tries, page, err)
		}
	})
}

func TestWithNoTimeoutAHungScanIsTriedAgainAfterASecond(t *testing.T) {
	synctest.Test(t, func(t *testing.T) {
		var tries atomic.Int64
		query := example()
		scan := query.Sources[1].Scan
		query.Sources[1].Scan = func(ctx context.Context, offset int) ([]Entry, bool, error) {
			if tries.Add(1) == 1 {
				<-ctx.Done()
				return nil, false, ctx.Err()
			}
			return scan(ctx, offset)
		}
		began := time.Now()
		expectPage(t, t.Context(), start(t, query), 0, 10, examplePage)
		if time.Since(began) != time.Second || tries.Load() != 2 {
			t.Errorf("%d tries in %v", tries.Load(), time.Since(began))
		}
	})
}

func TestAPagesDeadlineEndsACallHoweverManyTriesItHasLeft(t *testing.T) {
	// The last try races the deadline, so one run could pass by luck.
	for range 1000 {
		synctest.Test(t, func(t *testing.T) {
			query := example()
			query.Tries = math.MaxUint32
			query.Sources[0].Scan = func(ctx context.Context, _ int) ([]Entry, bool, error) {
				outlast(ctx)
				return nil, false, errDown
			}
			ctx, cancel := context.WithTimeout(t.Context(), 4500*time.Millisecond)
			defer cancel()
			page, err := start(t, query).Page(ctx, 0, 10)
			want := `[scanning "rating" from 0: context deadline exceeded context deadline exceeded]`
			if err != nil || page.Complete || fmt.Sprint(page.Unanswered) != want {
				t.Errorf("%+v, %v", page, err)
			}
			time.Sleep(time.Hour)
		})
	}
}
