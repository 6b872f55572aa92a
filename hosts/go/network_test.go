package toprank

// These tests draw queries, and put an unreliable network between each and its sources.

import (
	"context"
	"errors"
	"math/rand/v2"
	"reflect"
	"slices"
	"testing"
	"testing/synctest"
	"time"
)

func TestCallsThatGetThroughInTheEndChangeNothingButTheirOwnTries(t *testing.T) {
	forDrawnQueries(t, func(t *testing.T, rng *rand.Rand, query Query) {
		sound := &network{}
		want := threePages(t, sound.connect(query))

		// An answer takes most of a Timeout, so each try needs a fresh one.
		var answered []request
		tries := drawTries(rng, &query)
		flaky := &network{latency: 900 * time.Millisecond, choose: func(asked request, earlier int) fate {
			if earlier < tries-1 && rng.IntN(2) == 0 {
				return drawMiss(rng, asked)
			}
			answered = append(answered, asked)
			return nil
		}}
		if got := threePages(t, flaky.connect(query)); !reflect.DeepEqual(got, want) {
			t.Fatalf("got %+v, want %+v", got, want)
		}
		if !slices.Equal(answered, sound.tries()) || !slices.Equal(slices.Compact(flaky.tries()), sound.tries()) {
			t.Errorf("tried %v in place of %v", flaky.tries(), sound.tries())
		}
	})
}

func TestACallThatMissesAllItsTriesIsLikeOneThatMissesItsOnlyTry(t *testing.T) {
	errLast := errors.New("the last try")
	forDrawnQueries(t, func(t *testing.T, rng *rand.Rand, query Query) {
		tries := drawTries(rng, &query)
		var wantTries []request
		isLost, lostCalls := map[request]bool{}, 0
		plain := &network{choose: func(asked request, _ int) fate {
			if isLost[asked] || rng.IntN(8) == 0 {
				isLost[asked] = true
				lostCalls++
				wantTries = append(wantTries, slices.Repeat([]request{asked}, tries)...)
				return func(context.Context) error { return errLast }
			}
			wantTries = append(wantTries, asked)
			return nil
		}}
		once := plain.connect(query)
		once.Tries = 1
		want := threePages(t, once)

		// The next page may begin with the call that this one ended on.
		flaky := &network{choose: func(asked request, earlier int) fate {
			switch {
			case !isLost[asked]:
				return nil
			case earlier%tries < tries-1:
				return drawMiss(rng, asked)
			}
			return func(context.Context) error { return errLast }
		}}
		got := threePages(t, flaky.connect(query))
		if !reflect.DeepEqual(got, want) || !slices.Equal(flaky.tries(), wantTries) {
			t.Fatalf("got %+v after %v, want %+v after %v", got, flaky.tries(), want, wantTries)
		}

		reported := slices.Concat(got[0].Unanswered, got[1].Unanswered, got[2].Unanswered)
		isOther := func(err error) bool { return !errors.Is(err, errLast) }
		if len(reported) != lostCalls || slices.ContainsFunc(reported, isOther) {
			t.Errorf("%d calls were lost, but got %v", lostCalls, reported)
		}
	})
}

func TestAPageThatEndsAtAnyMomentNeitherStartsNorBelievesAnotherTry(t *testing.T) {
	forDrawnQueries(t, func(t *testing.T, rng *rand.Rand, query Query) {
		want := threePages(t, query)[0]
		var deadline time.Time
		flaky := &network{latency: 100 * time.Millisecond, choose: func(asked request, _ int) fate {
			if !time.Now().Before(deadline) {
				t.Errorf("%+v began after its page's deadline", asked)
			}
			if rng.IntN(2) == 0 {
				return drawMiss(rng, asked)
			}
			return nil
		}}
		search := start(t, flaky.connect(query))

		// Every miss is a lie, so one that was believed would show when the page is at last complete.
		for range 1000 {
			flaky.lock.Lock()
			deadline = time.Now().Add(time.Duration(rng.IntN(20)) * 100 * time.Millisecond)
			flaky.lock.Unlock()
			ctx, cancel := context.WithDeadline(t.Context(), deadline)
			page, err := search.Page(ctx, 0, 5)
			cancel()
			if err != nil || time.Now().After(deadline) || page.Complete && !slices.Equal(page.Places, want.Places) {
				t.Fatalf("%v after its deadline, got %+v, %v, want %+v", time.Since(deadline), page, err, want)
			}
			if page.Complete {
				return
			}
			synctest.Wait()
		}
		t.Error("the page was never complete")
	})
}

func TestAHungTryCostsItsPageOneTimeoutAndNothingElse(t *testing.T) {
	for timeout, cost := range map[time.Duration]time.Duration{
		0: time.Second, time.Millisecond: time.Millisecond, time.Minute: time.Minute,
	} {
		forDrawnQueries(t, func(t *testing.T, rng *rand.Rand, query Query) {
			query.Timeout = timeout
			var wantTime time.Duration
			hanging := &network{choose: func(_ request, earlier int) fate {
				if earlier < 2 && rng.IntN(4) == 0 {
					wantTime += cost
					return func(context.Context) error { time.Sleep(10 * time.Minute); return errDown }
				}
				return nil
			}}
			began := time.Now()
			got := threePages(t, hanging.connect(query))
			if time.Since(began) != wantTime || !reflect.DeepEqual(got, threePages(t, query)) {
				t.Errorf("Timeout %v: took %v in place of %v, for %+v", timeout, time.Since(began), wantTime, got)
			}
		})
	}
}
