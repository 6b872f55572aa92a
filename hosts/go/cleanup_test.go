package toprank

import (
	"context"
	"runtime"
	"testing"
	"weak"
)

// A session is what a server might keep for a reader, whose methods are its search's functions.
type session struct{ search *Search }

func (*session) scan(context.Context, int) ([]Entry, bool, error) { return []Entry{{1, 9}}, true, nil }
func (*session) lookup(context.Context, int64) (uint32, error)    { return 9, nil }
func (*session) check(context.Context, int64) (bool, error)       { return true, nil }

// isCollected says whether a search is collected once its session is dropped without a Close.
func isCollected(t *testing.T, connect func(*session, *Query)) bool {
	t.Helper()
	owner, query := &session{}, Query{Sources: []Source{listed(1, 1, Entry{1, 9})}, Check: AnyDiet}
	connect(owner, &query)
	search, err := New(query)
	if err != nil {
		t.Fatal(err)
	}
	owner.search = search

	dropped := weak.Make(search)
	runtime.GC()
	return dropped.Value() == nil
}

func TestADroppedSearchIsCollectedWhateverItsQueryRefersTo(t *testing.T) {
	for name, connect := range map[string]func(*session, *Query){
		"nothing": func(*session, *Query) {},
		"Scan":    func(s *session, q *Query) { q.Sources[0].Scan = s.scan },
		"Lookup":  func(s *session, q *Query) { q.Sources[0].Lookup = s.lookup },
		"Check":   func(s *session, q *Query) { q.Check = s.check },
	} {
		if !isCollected(t, connect) {
			t.Errorf("a search that %s refers to is still in memory", name)
		}
	}
}
