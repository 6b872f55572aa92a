package toprank

import (
	"context"
	"runtime"
	"testing"
	"weak"
)

// A session is what a server might keep for a reader, whose methods are its search's functions.
type session struct{ search *Search }

func (*session) scan(context.Context, int) ([]Entry, bool, error) { return []Entry{{1, 9}}, true, nil }

// isCollected says whether a search is collected once its session is dropped without a Close.
func isCollected(t *testing.T, connect func(*session, *Query)) bool {
	t.Helper()
	owner, query := &session{}, Query{Sources: []Source{listed(1, 1, Entry{1, 9})}, Check: AnyDiet}
	connect(owner, &query)
	search, err := New(query)
	if err != nil {
		t.Fatal(err)
	}
	owner.search = search

	dropped := weak.Make(search)
	runtime.GC()
	return dropped.Value() == nil
}

func TestASearchWhoseScanRefersToItIsCollected(t *testing.T) {
	if !isCollected(t, func(s *session, q *Query) { q.Sources[0].Scan = s.scan }) {
		t.Error("it's still in memory")
	}
}
