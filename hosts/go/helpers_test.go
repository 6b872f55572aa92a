package toprank

// This file has the shared ways to ask for a page, and to check it.

import (
	"context"
	"reflect"
	"slices"
	"testing"
	"testing/synctest"
	"time"
)

func start(t *testing.T, query Query) *Search {
	t.Helper()
	search, err := New(query)
	if err != nil {
		t.Fatal(err)
	}
	t.Cleanup(search.Close)
	return search
}

func pageWithin(t *testing.T, deadline time.Duration, search *Search, offset, size int) Page {
	t.Helper()
	ctx, cancel := context.WithTimeout(t.Context(), deadline)
	defer cancel()
	page, err := search.Page(ctx, offset, size)
	if err != nil {
		t.Fatal(err)
	}
	synctest.Wait()
	return page
}

func threePages(t *testing.T, query Query) (pages []Page) {
	t.Helper()
	search := start(t, query)
	for number := range 3 {
		page, err := search.Page(t.Context(), number*5, 5)
		if err != nil {
			t.Fatal(err)
		}
		pages = append(pages, page)
	}
	return pages
}

// expectPage asks for a page, and checks all of it. Its Unanswered errors are compared by their texts.
func expectPage(t *testing.T, ctx context.Context, search *Search, offset, size int, want Page, unanswered ...string) {
	t.Helper()
	page, err := search.Page(ctx, offset, size)
	hasText := func(err error, text string) bool { return err.Error() == text }
	if unanswered != nil {
		want.Unanswered = page.Unanswered
	}
	if err != nil || !reflect.DeepEqual(page, want) || !slices.EqualFunc(page.Unanswered, unanswered, hasText) {
		t.Errorf("%+v, %v", page, err)
	}
}

type calls struct{ scans, lookups, checks int }

// withCounts returns the query with its scans, single lookups and single checks counted in made.
func withCounts(query Query) (counted Query, made *calls) {
	counted, made = query, &calls{}
	counted.Sources = slices.Clone(query.Sources)
	for i, source := range query.Sources {
		counted.Sources[i].Scan = func(ctx context.Context, offset int) ([]Entry, bool, error) {
			made.scans++
			return source.Scan(ctx, offset)
		}
		counted.Sources[i].Lookup = func(ctx context.Context, recipe int64) (uint32, error) {
			made.lookups++
			return source.Lookup(ctx, recipe)
		}
	}
	counted.Check = func(ctx context.Context, recipe int64) (bool, error) {
		made.checks++
		return query.Check(ctx, recipe)
	}
	return counted, made
}

// countCalls returns the query's first page, and the calls that it took.
func countCalls(t *testing.T, query Query, size int) (Page, calls) {
	t.Helper()
	counted, made := withCounts(query)
	page, err := start(t, counted).Page(t.Context(), 0, size)
	if err != nil {
		t.Fatal(err)
	}
	return page, *made
}
