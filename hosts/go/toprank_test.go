package toprank

import (
	"context"
	"errors"
	"math"
	"slices"
	"strings"
	"sync"
	"testing"
)

func TestPagesMatchScoringEveryRecipe(t *testing.T) {
	for seed := range uint64(200) {
		query, answer := randomQuery(seed, 200)
		search := start(t, query)
		var shown []Place
		for last := false; !last; {
			page, err := search.Page(t.Context(), len(shown), 7)
			if err != nil || !page.Complete {
				t.Fatalf("seed %d: %+v, %v", seed, page, err)
			}
			shown, last = append(shown, page.Places...), page.Last
		}
		if !slices.Equal(shown, answer) {
			t.Fatalf("seed %d: got %v, want %v", seed, shown, answer)
		}
	}
}

func TestAPageThatSkipsAheadPaysForWhatItSkipped(t *testing.T) {
	counted, made := withCounts(Query{Sources: []Source{numbered(100, 10)}, Check: AnyDiet})
	search, want := start(t, counted), calls{scans: 3, checks: 25}
	expectPage(t, t.Context(), search, 25, 0, Page{Complete: true})
	if *made != want {
		t.Errorf("the empty page took %+v", *made)
	}

	expectPage(t, t.Context(), search, 0, 25, Page{Places: certainPlaces(1, 25), Complete: true})
	if *made != want {
		t.Errorf("both pages took %+v", *made)
	}
}

func TestGoroutinesShareASearchOrHaveTheirOwn(t *testing.T) {
	query, answer := randomQuery(1, 1000)
	shared := start(t, query)
	var group sync.WaitGroup
	for i := range 32 {
		search := shared
		if i%2 == 0 {
			search = start(t, query)
		}
		group.Add(1)
		go func() {
			defer group.Done()
			page, err := search.Page(t.Context(), i*10, 10)
			if err != nil || !slices.Equal(page.Places, answer[i*10:i*10+10]) {
				t.Errorf("page %d: %+v, %v", i, page, err)
			}
		}()
	}
	group.Wait()
}

func TestTheLargestValuesAreExact(t *testing.T) {
	large := listed(1<<31, 1, Entry{math.MaxInt64, math.MaxUint32}, Entry{math.MinInt64, math.MaxUint32})
	small := listed(1, 1, Entry{math.MaxInt64, 1<<31 - 1}, Entry{math.MinInt64, 1<<31 - 2})
	large.MaxScore, small.MaxScore = math.MaxUint32, 1<<31-1
	page, err := start(t, Query{Sources: []Source{large, small}, Check: AnyDiet}).Page(t.Context(), 0, 1<<56)
	want := []Place{
		{math.MaxInt64, math.MaxInt64, math.MaxInt64, true},
		{math.MinInt64, math.MaxInt64 - 1, math.MaxInt64 - 1, true},
	}
	if err != nil || !slices.Equal(page.Places, want) || !page.Last {
		t.Errorf("%+v, %v", page, err)
	}

	small.MaxScore++
	if _, err := New(Query{Sources: []Source{large, small}, Check: AnyDiet}); err == nil {
		t.Error("a total that overflows was allowed")
	}
}

func TestAContradictionEndsTheSearch(t *testing.T) {
	search := start(t, Query{Sources: []Source{listed(1, 1, Entry{7, 5}, Entry{7, 5})}, Check: AnyDiet})
	for range 2 {
		_, err := search.Page(t.Context(), 0, 1)
		if !errors.Is(err, ErrContradiction) || !strings.HasSuffix(err.Error(), `in "listed", recipe 7 is listed twice`) {
			t.Error(err)
		}
	}
}

func TestAContradictionNamesItsSourceAndItsKind(t *testing.T) {
	for score, want := range map[uint32]string{
		1001: `in "speed", recipe 1 is out of order, or above MaxScore`,
		6:    `in "speed", recipe 1 has two different scores`,
		10:   `in "speed", recipe 1 has a score by Lookup, but Scan skipped it`,
	} {
		sources := oneMissingScore(1000, 1)
		sources[1].Name = "speed"
		sources[1].Lookup = func(_ context.Context, recipe int64) (uint32, error) {
			return map[int64]uint32{1: score, 2: 8}[recipe], nil
		}
		_, err := start(t, Query{Sources: sources, Check: AnyDiet}).Page(t.Context(), 0, 10)
		if !errors.Is(err, ErrContradiction) || !strings.HasSuffix(err.Error(), want) {
			t.Errorf("got %v, want %s", err, want)
		}
	}
}

func TestMisuseIsAnError(t *testing.T) {
	if _, err := New(Query{}); err == nil {
		t.Error("a query with no dietary check was allowed")
	}
	if _, err := New(Query{Sources: []Source{{}}, Check: AnyDiet}); err == nil {
		t.Error("a source with no functions was allowed")
	}

	if _, err := New(Query{Check: AnyDiet, Timeout: -1}); err == nil {
		t.Error("a negative timeout was allowed")
	}

	search := start(t, Query{Check: AnyDiet})
	if _, err := search.Page(t.Context(), -1, 1); err == nil {
		t.Error("a negative offset was allowed")
	}
	if page, err := search.Page(t.Context(), 0, 1); err != nil || !page.Complete || !page.Last {
		t.Errorf("with no sources: %+v, %v", page, err)
	}
	search.Close()
	if _, err := search.Page(t.Context(), 0, 1); err != ErrClosed {
		t.Errorf("after Close: %v", err)
	}
}
