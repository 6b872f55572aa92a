package toprank

// These tests draw queries, and put an unreliable network between each and its sources.

import (
	"context"
	"errors"
	"math/rand/v2"
	"reflect"
	"runtime"
	"slices"
	"sync"
	"testing"
	"testing/synctest"
	"time"
)

// A fate is what the network does to one try. If it returns, the try gives a false answer along
// with that error. A try with a nil fate gets through.
type fate func(context.Context) error

// drawMiss draws one of the ways in which a try can miss, given a Timeout of one second.
func drawMiss(rng *rand.Rand, asked request) fate {
	misses := []fate{
		func(context.Context) error { return errDown },
		func(context.Context) error { return context.Canceled }, // This is the source's own context.
		func(context.Context) error { panic("oops") },
		func(context.Context) error { runtime.Goexit(); return nil },
		func(ctx context.Context) error { <-ctx.Done(); return ctx.Err() },
		func(ctx context.Context) error { <-ctx.Done(); return nil },
		func(ctx context.Context) error { outlast(ctx); return errDown },
		func(ctx context.Context) error { outlast(ctx); return nil },
		func(context.Context) error { time.Sleep(1500 * time.Millisecond); return nil },
	}
	if _, isScan := asked.(scanRequest); isScan {
		misses = append(misses, func(context.Context) error { return errEmptyBatch })
	}
	return misses[rng.IntN(len(misses))]
}

// errEmptyBatch makes a scan return no entries and no error, and say that the ranking goes on.
var errEmptyBatch = errors.New("empty batch")

// These stand for requests about one recipe, and unlike those can be compared.
type singleLookup struct {
	source int
	recipe int64
}

type singleCheck struct{ recipe int64 }

// A network chooses the fate of each try, and records what was asked.
type network struct {
	// earlier is how many tries in a row have just asked the same thing.
	choose  func(asked request, earlier int) fate
	latency time.Duration

	lock  sync.Mutex
	asked []request
}

func (n *network) tries() []request {
	n.lock.Lock()
	defer n.lock.Unlock()
	return slices.Clone(n.asked)
}

func (n *network) carry(ctx context.Context, asked request) (missed bool, err error) {
	n.lock.Lock()
	earlier := 0
	for earlier < len(n.asked) && n.asked[len(n.asked)-1-earlier] == asked {
		earlier++
	}
	n.asked = append(n.asked, asked)
	miss := n.choose(asked, earlier)
	n.lock.Unlock()

	if miss != nil {
		return true, miss(ctx)
	}
	time.Sleep(n.latency)
	return false, nil
}

// connect returns the query with all of its calls going over the network.
func (n *network) connect(query Query) Query {
	remote := query
	remote.Sources = slices.Clone(query.Sources)
	for i, source := range query.Sources {
		remote.Sources[i].Scan = func(ctx context.Context, offset int) ([]Entry, bool, error) {
			if missed, err := n.carry(ctx, scanRequest{i, offset}); err == errEmptyBatch {
				return nil, false, nil
			} else if missed {
				return []Entry{{1, source.MaxScore}}, true, err
			}
			return source.Scan(ctx, offset)
		}
		remote.Sources[i].Lookup = func(ctx context.Context, recipe int64) (uint32, error) {
			if missed, err := n.carry(ctx, singleLookup{i, recipe}); missed {
				return source.MaxScore, err
			}
			return source.Lookup(ctx, recipe)
		}
	}
	remote.Check = func(ctx context.Context, recipe int64) (bool, error) {
		missed, err := n.carry(ctx, singleCheck{recipe})
		passed, _ := query.Check(ctx, recipe)
		return passed != missed, err
	}
	return remote
}

// forDrawnQueries runs a test on many queries, each in simulated time.
func forDrawnQueries(t *testing.T, test func(*testing.T, *rand.Rand, Query)) {
	for seed := range uint64(100) {
		synctest.Test(t, func(t *testing.T) {
			defer func() {
				time.Sleep(time.Hour) // This lets the abandoned tries end.
				if t.Failed() {
					t.Logf("with seed %d", seed)
				}
			}()
			query, _ := randomQuery(seed, 40)
			query.Timeout = time.Second
			test(t, rand.New(rand.NewPCG(seed, 1)), query)
		})
	}
}

// drawTries sets a query's Tries, and returns how many that means.
func drawTries(rng *rand.Rand, query *Query) int {
	query.Tries = rng.Uint32N(6)
	return []int{3, 1, 2, 3, 4, 5}[query.Tries]
}

func threePages(t *testing.T, query Query) (pages []Page) {
	t.Helper()
	search := start(t, query)
	for number := range 3 {
		page, err := search.Page(t.Context(), number*5, 5)
		if err != nil {
			t.Fatal(err)
		}
		pages = append(pages, page)
	}
	return pages
}

func TestCallsThatGetThroughInTheEndChangeNothingButTheirOwnTries(t *testing.T) {
	forDrawnQueries(t, func(t *testing.T, rng *rand.Rand, query Query) {
		sound := &network{choose: func(request, int) fate { return nil }}
		want := threePages(t, sound.connect(query))

		// An answer takes most of a Timeout, so each try needs a fresh one.
		var answered []request
		tries := drawTries(rng, &query)
		flaky := &network{latency: 900 * time.Millisecond, choose: func(asked request, earlier int) fate {
			if earlier < tries-1 && rng.IntN(2) == 0 {
				return drawMiss(rng, asked)
			}
			answered = append(answered, asked)
			return nil
		}}
		if got := threePages(t, flaky.connect(query)); !reflect.DeepEqual(got, want) {
			t.Fatalf("got %+v, want %+v", got, want)
		}
		if !slices.Equal(answered, sound.tries()) || !slices.Equal(slices.Compact(flaky.tries()), sound.tries()) {
			t.Errorf("tried %v in place of %v", flaky.tries(), sound.tries())
		}
	})
}

func TestACallThatMissesAllItsTriesIsLikeOneThatMissesItsOnlyTry(t *testing.T) {
	errLast := errors.New("the last try")
	forDrawnQueries(t, func(t *testing.T, rng *rand.Rand, query Query) {
		tries := drawTries(rng, &query)
		var wantTries []request
		isLost, lostCalls := map[request]bool{}, 0
		plain := &network{choose: func(asked request, _ int) fate {
			if isLost[asked] || rng.IntN(8) == 0 {
				isLost[asked] = true
				lostCalls++
				wantTries = append(wantTries, slices.Repeat([]request{asked}, tries)...)
				return func(context.Context) error { return errLast }
			}
			wantTries = append(wantTries, asked)
			return nil
		}}
		once := plain.connect(query)
		once.Tries = 1
		want := threePages(t, once)

		// The next page may begin with the call that this one ended on.
		flaky := &network{choose: func(asked request, earlier int) fate {
			switch {
			case !isLost[asked]:
				return nil
			case earlier%tries < tries-1:
				return drawMiss(rng, asked)
			}
			return func(context.Context) error { return errLast }
		}}
		got := threePages(t, flaky.connect(query))
		if !reflect.DeepEqual(got, want) || !slices.Equal(flaky.tries(), wantTries) {
			t.Fatalf("got %+v after %v, want %+v after %v", got, flaky.tries(), want, wantTries)
		}

		reported := slices.Concat(got[0].Unanswered, got[1].Unanswered, got[2].Unanswered)
		isOther := func(err error) bool { return !errors.Is(err, errLast) }
		if len(reported) != lostCalls || slices.ContainsFunc(reported, isOther) {
			t.Errorf("%d calls were lost, but got %v", lostCalls, reported)
		}
	})
}

func TestAPageThatEndsAtAnyMomentNeitherStartsNorBelievesAnotherTry(t *testing.T) {
	forDrawnQueries(t, func(t *testing.T, rng *rand.Rand, query Query) {
		want := threePages(t, query)[0]
		var deadline time.Time
		flaky := &network{latency: 100 * time.Millisecond, choose: func(asked request, _ int) fate {
			if !time.Now().Before(deadline) {
				t.Errorf("%+v began after its page's deadline", asked)
			}
			if rng.IntN(2) == 0 {
				return drawMiss(rng, asked)
			}
			return nil
		}}
		search := start(t, flaky.connect(query))

		// Every miss is a lie, so one that was believed would show when the page is at last complete.
		for range 1000 {
			flaky.lock.Lock()
			deadline = time.Now().Add(time.Duration(rng.IntN(20)) * 100 * time.Millisecond)
			flaky.lock.Unlock()
			ctx, cancel := context.WithDeadline(t.Context(), deadline)
			page, err := search.Page(ctx, 0, 5)
			cancel()
			if err != nil || time.Now().After(deadline) || page.Complete && !slices.Equal(page.Places, want.Places) {
				t.Fatalf("%v after its deadline, got %+v, %v, want %+v", time.Since(deadline), page, err, want)
			}
			if page.Complete {
				return
			}
			synctest.Wait()
		}
		t.Error("the page was never complete")
	})
}

func TestAHungTryCostsItsPageOneTimeoutAndNothingElse(t *testing.T) {
	for timeout, cost := range map[time.Duration]time.Duration{
		0: time.Second, time.Millisecond: time.Millisecond, time.Minute: time.Minute,
	} {
		forDrawnQueries(t, func(t *testing.T, rng *rand.Rand, query Query) {
			query.Timeout = timeout
			var wantTime time.Duration
			hanging := &network{choose: func(_ request, earlier int) fate {
				if earlier < 2 && rng.IntN(4) == 0 {
					wantTime += cost
					return func(context.Context) error { time.Sleep(10 * time.Minute); return errDown }
				}
				return nil
			}}
			began := time.Now()
			got := threePages(t, hanging.connect(query))
			if time.Since(began) != wantTime || !reflect.DeepEqual(got, threePages(t, query)) {
				t.Errorf("Timeout %v: took %v in place of %v, for %+v", timeout, time.Since(began), wantTime, got)
			}
		})
	}
}
