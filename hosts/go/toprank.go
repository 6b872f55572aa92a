// Package toprank finds the recipes with the highest weighted total over several rankings, reading
// each ranking only as far as it has to.
package toprank

import (
	"cmp"
	"context"
	"errors"
	"fmt"
	"runtime"
	"slices"
	"sync"
	"time"
)

// An Entry is one row of a ranking.
type Entry struct {
	Recipe int64
	Score  uint32
}

// A Source is one ranking, which must not change while a Search is using it.
type Source struct {
	// Name appears in errors.
	Name string

	// A recipe's total is the sum of Weight × score over all the sources.
	Weight uint32

	// No score is above MaxScore.
	MaxScore uint32

	// TiesByID promises that equal scores are listed by rising id, so that a search can stop
	// partway through them.
	TiesByID bool

	// The price of one call of each kind, however many recipes it names, in any unit that the whole
	// Query shares. If a Query has no prices, all calls count the same.
	ScanCost, LookupCost uint32

	// Scan returns as many entries as it likes after the first offset, highest score first, and
	// says whether they are the last. It can't leave out a recipe that a lookup scores above 0.
	Scan func(ctx context.Context, offset int) (entries []Entry, last bool, err error)

	// Lookup returns one recipe's score, or 0 if the ranking leaves that recipe out.
	Lookup func(ctx context.Context, recipe int64) (uint32, error)

	// GroupLookup returns several recipes' scores by id. If it's set, Lookup is never called, and may
	// be nil. A recipe that isn't in the map got no answer, so a score of 0 has to be given as 0.
	GroupLookup func(ctx context.Context, recipes []int64) (map[int64]uint32, error)

	// LookupLimit is the most recipes that one GroupLookup may name. Zero means 100.
	LookupLimit uint32
}

// A Query is what one reader is looking for.
type Query struct {
	Sources []Source

	// A recipe whose total is below Minimum isn't among the results, and takes up no position. It
	// can't be negative.
	Minimum int64

	// Check says whether a recipe suits the reader's diet. Use AnyDiet if they have none.
	Check     func(ctx context.Context, recipe int64) (bool, error)
	CheckCost uint32

	// GroupCheck returns several recipes' verdicts by id. If it's set, Check is never called, and may
	// be nil. A recipe that isn't in the map got no answer, so an unsuitable one has to be given as false.
	GroupCheck func(ctx context.Context, recipes []int64) (map[int64]bool, error)

	// CheckLimit is the most recipes that one GroupCheck may name. Zero means 100.
	CheckLimit uint32

	// Tries is how many times in all each scan, lookup or check may be tried. Zero means 3. A try
	// misses if it fails, panics or times out, or is a scan with no entries that isn't the last, and
	// is then made again at once. A call is unanswered only if all of its tries missed.
	//
	// If a group's try leaves recipes out, what it gave is kept, and the next try names only the rest.
	Tries uint32

	// Patience is how many checks in a row may go unanswered, each after all its tries, before a page
	// makes no new ones. Retries of checks that an earlier page missed are counted apart. Zero means 3.
	Patience uint32

	// Timeout is how long each try may take. Zero means one second, so slower sources need more.
	// A try that ignores its context is left running, and may overlap later ones.
	Timeout time.Duration
}

// AnyDiet is a Check that passes every recipe.
func AnyDiet(context.Context, int64) (bool, error) { return true, nil }

// A Place is one recipe on a page. It has passed its dietary check.
type Place struct {
	Recipe int64

	// The recipe's total lies between these two, which are equal on a complete page.
	MinTotal, MaxTotal int64

	// Certain says that the bounds prove this position. Otherwise it's a guess, whose MinTotal may
	// be below the Query's Minimum.
	Certain bool
}

// A Page is a run of positions. Higher totals come first, and then smaller ids.
type Page struct {
	Places []Place

	// Complete says that this is exactly the page that scoring every recipe would give.
	Complete bool

	// Last says that it's certain that no recipe follows this page.
	Last bool

	// Unanswered has an error for each call that got no answer, which wraps that of its last try.
	// A group call has one if any of its recipes got no answer, and it names those. The page may
	// still be complete.
	Unanswered []error
}

var (
	// ErrContradiction means that a source said something that can't be true of an unchanging
	// ranking. The Search gives no more pages, so start another.
	ErrContradiction = errors.New("toprank: a source contradicted itself")

	// ErrClosed means that the Search has been closed.
	ErrClosed = errors.New("toprank: the search is closed")

	errNoProgress = errors.New("no entries, though the ranking hasn't ended")
	errLeftOut    = errors.New("left out of the answer")
)

// A Search remembers all that it has read, so that later pages cost less. Goroutines may share
// one, but it reads one page at a time, so a Query's functions must not call their own Search.
type Search struct {
	query   Query
	lock    chan struct{} // Unlike a mutex, this can be waited for with a deadline.
	closed  chan struct{} // Close closes this first, to end the page that has the lock.
	closing sync.Once
	engine  *engine // This is nil once Close has freed it.
	cleanup runtime.Cleanup
}

// New starts a search. It calls none of the query's functions yet.
func New(query Query) (*Search, error) {
	if err := query.validate(); err != nil {
		return nil, err
	}
	query = query.withDefaults()
	created, err := newEngine(query)
	if err != nil {
		return nil, err
	}
	search := &Search{query: query, lock: make(chan struct{}, 1), closed: make(chan struct{}), engine: created}
	search.cleanup = runtime.AddCleanup(search, (*engine).free, created)
	return search, nil
}

func (query Query) validate() error {
	if query.Check == nil && query.GroupCheck == nil {
		return errors.New("toprank: a Query needs a Check, which may be AnyDiet, or a GroupCheck")
	}
	if query.Timeout < 0 {
		return errors.New("toprank: a Timeout can't be negative")
	}
	for _, source := range query.Sources {
		if source.Scan == nil || source.Lookup == nil && source.GroupLookup == nil {
			return fmt.Errorf("toprank: source %q needs a Scan and a Lookup or GroupLookup", source.Name)
		}
	}
	return nil
}

// withDefaults returns a copy that has its own list of sources, and every default filled in.
func (query Query) withDefaults() Query {
	query.Sources = slices.Clone(query.Sources)
	for i, source := range query.Sources {
		query.Sources[i].LookupLimit = limitOf(source.GroupLookup, source.LookupLimit)
	}
	query.CheckLimit = limitOf(query.GroupCheck, query.CheckLimit)
	query.Tries = cmp.Or(query.Tries, 3)
	query.Patience = cmp.Or(query.Patience, 3)
	query.Timeout = cmp.Or(query.Timeout, time.Second)
	return query
}

// To the library, a single lookup or check is a group with a limit of 1.
func limitOf[T any](group groupFunc[T], limit uint32) uint32 {
	if group == nil {
		return 1
	}
	return cmp.Or(limit, 100)
}

// Close ends any page that's under way or waiting for another, and frees the search's memory. It
// cancels the running try's context, and doesn't wait for that try to return. Closing twice, or from
// several goroutines, is harmless.
func (s *Search) Close() {
	s.closing.Do(func() { close(s.closed) })
	s.lock <- struct{}{}
	defer s.unlock()
	if s.engine != nil {
		s.cleanup.Stop()
		s.engine.free()
		s.engine = nil
	}
}

func (s *Search) isClosed() bool {
	select {
	case <-s.closed:
		return true
	default:
		return false
	}
}

// Page returns up to size recipes that follow the best offset.
//
// If calls go unanswered, or ctx ends, it returns what it knows with no error, so look at Complete
// and Certain. Asking for the same page again retries what was missed, though retries take turns if
// there are more than Patience or the deadline allows. If ctx ends while another goroutine has the
// Search, the page is empty and isn't Complete. If the Search is closed, even meanwhile, it returns
// ErrClosed.
func (s *Search) Page(ctx context.Context, offset, size int) (Page, error) {
	page, err := s.readPage(ctx, offset, size)
	if s.isClosed() {
		return Page{}, ErrClosed
	}
	return page, err
}

func (s *Search) readPage(ctx context.Context, offset, size int) (Page, error) {
	if err := s.awaitLock(ctx); err != nil {
		return Page{Unanswered: []error{fmt.Errorf("waiting for another page: %w", err)}}, nil
	}
	defer s.unlock()
	if s.isClosed() {
		return Page{}, ErrClosed
	}
	if err := s.engine.startPage(offset, size); err != nil {
		return Page{}, err
	}

	var unanswered []error
	previous := time.Now()
	for {
		next, err := s.engine.nextRequest()
		if err != nil {
			return Page{}, err
		}
		if next == nil {
			break
		}
		if err := s.ended(ctx); err != nil {
			unanswered = append(unanswered, err)
			break
		}

		got, missed := s.call(ctx, next)
		if missed != nil {
			unanswered = append(unanswered, missed)
		}
		now := time.Now()
		if err := s.engine.send(got, now.Sub(previous)); err != nil {
			return Page{}, err
		}
		previous = now
	}

	// Close shouldn't have to wait while a large page is put together.
	if s.isClosed() {
		return Page{}, ErrClosed
	}
	page, err := s.engine.page()
	page.Unanswered = unanswered
	return page, err
}

// awaitLock takes the lock, unless ctx ends first. A free lock is taken even if ctx has ended, so
// that a caller with no time left still gets what's known.
func (s *Search) awaitLock(ctx context.Context) error {
	select {
	case s.lock <- struct{}{}:
		return nil
	default:
	}

	select {
	case s.lock <- struct{}{}:
		return nil
	case <-ctx.Done():
		return ctx.Err()
	}
}

func (s *Search) unlock() { <-s.lock }
