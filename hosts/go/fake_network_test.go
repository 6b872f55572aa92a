package toprank

// This file has the ways in which a try can miss, and a network that deals them out.

import (
	"context"
	"errors"
	"math/rand/v2"
	"runtime"
	"slices"
	"sync"
	"time"
)

var errDown = errors.New("down")

// A fate is what the network does to one try. If it returns, the try gives a false answer along
// with that error. A try with a nil fate gets through.
type fate func(context.Context) error

func fail(context.Context) error { return errDown }

func hang(ctx context.Context) error {
	<-ctx.Done()
	return ctx.Err()
}

// outlast returns at ctx's deadline by a timer of its own, as a read from a socket would. That may be
// just before ctx is cancelled.
func outlast(ctx context.Context) {
	deadline, _ := ctx.Deadline()
	time.Sleep(time.Until(deadline))
}

// drawMiss draws one of the ways in which a try can miss, given a Timeout of one second.
func drawMiss(rng *rand.Rand, asked request) fate {
	misses := []fate{
		fail,
		func(context.Context) error { return context.Canceled }, // This is the source's own context.
		func(context.Context) error { panic("oops") },
		func(context.Context) error { runtime.Goexit(); return nil },
		hang,
		func(ctx context.Context) error { <-ctx.Done(); return nil },
		func(ctx context.Context) error { outlast(ctx); return errDown },
		func(ctx context.Context) error { outlast(ctx); return nil },
		func(context.Context) error { time.Sleep(1500 * time.Millisecond); return nil },
	}
	if _, isScan := asked.(scanRequest); isScan {
		misses = append(misses, func(context.Context) error { return errEmptyBatch })
	}
	return misses[rng.IntN(len(misses))]
}

// errEmptyBatch makes a scan return no entries and no error, and say that the ranking goes on.
var errEmptyBatch = errors.New("empty batch")

// These stand for requests about one recipe, and unlike those can be compared.
type singleLookup struct {
	source int
	recipe int64
}

type singleCheck struct{ recipe int64 }

// isForSource says whether the request is one of this source's scans or lookups.
func isForSource(asked request, source int) bool {
	scan, isScan := asked.(scanRequest)
	lookup, isLookup := asked.(singleLookup)
	return isScan && scan.source == source || isLookup && lookup.source == source
}

// A network chooses the fate of each try, and records what was asked.
type network struct {
	// earlier is how many tries in a row have just asked the same thing. With no choose, the network
	// never fails.
	choose  func(asked request, earlier int) fate
	latency time.Duration

	lock  sync.Mutex
	asked []request
}

func (n *network) tries() []request {
	n.lock.Lock()
	defer n.lock.Unlock()
	return slices.Clone(n.asked)
}

func (n *network) carry(ctx context.Context, asked request) (missed bool, err error) {
	n.lock.Lock()
	earlier := 0
	for earlier < len(n.asked) && n.asked[len(n.asked)-1-earlier] == asked {
		earlier++
	}
	n.asked = append(n.asked, asked)
	var miss fate
	if n.choose != nil {
		miss = n.choose(asked, earlier)
	}
	n.lock.Unlock()

	if miss != nil {
		return true, miss(ctx)
	}
	time.Sleep(n.latency)
	return false, nil
}

// connect returns the query with all of its calls going over the network.
func (n *network) connect(query Query) Query {
	remote := query
	remote.Sources = slices.Clone(query.Sources)
	for i, source := range query.Sources {
		remote.Sources[i].Scan = func(ctx context.Context, offset int) ([]Entry, bool, error) {
			if missed, err := n.carry(ctx, scanRequest{i, offset}); err == errEmptyBatch {
				return nil, false, nil
			} else if missed {
				return []Entry{{1, source.MaxScore}}, true, err
			}
			return source.Scan(ctx, offset)
		}
		remote.Sources[i].Lookup = func(ctx context.Context, recipe int64) (uint32, error) {
			if missed, err := n.carry(ctx, singleLookup{i, recipe}); missed {
				return source.MaxScore, err
			}
			return source.Lookup(ctx, recipe)
		}
	}
	remote.Check = func(ctx context.Context, recipe int64) (bool, error) {
		missed, err := n.carry(ctx, singleCheck{recipe})
		passed, _ := query.Check(ctx, recipe)
		return passed != missed, err
	}
	return remote
}
