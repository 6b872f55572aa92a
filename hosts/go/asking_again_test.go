package toprank

// These tests ask for pages again and again, while some calls keep missing.

import (
	"context"
	"slices"
	"testing"
	"testing/synctest"
	"time"
)

func TestAskingAgainGetsPastARowThatBreaksAGroupCheck(t *testing.T) {
	for badRow, want := range map[int64][]Place{
		77: {placeOf(1, true), placeOf(2, true), placeOf(3, true)},
		2:  {placeOf(1, true), placeOf(3, false), placeOf(4, false)},
	} {
		search := start(t, Query{
			Sources:    []Source{numbered(1000, 100)},
			CheckLimit: 100,
			GroupCheck: inGroups(func(_ context.Context, recipe int64) (bool, error) {
				if recipe == badRow {
					return false, errDown
				}
				return true, nil
			}),
		})
		for asking := 1; asking <= 50; asking++ {
			page, err := search.Page(t.Context(), 0, 3)
			if err != nil || asking >= 2 && (!slices.Equal(page.Places, want) || page.Complete != (badRow == 77)) {
				t.Fatalf("bad row %d, asking %d: %+v, %v", badRow, asking, page.Places, err)
			}
		}
	}
}

func TestACheckThatMissedOnceIsMadeAgainWhateverPageComesInBetween(t *testing.T) {
	ended, cancel := context.WithCancel(t.Context())
	cancel()
	for name, between := range map[string]func(*Search){
		"the first page":           func(search *Search) { search.Page(t.Context(), 0, 10) },
		"a context that has ended": func(search *Search) { search.Page(ended, 10, 10) },
	} {
		failing := []int64{2, 5, 8, 17}
		search := start(t, Query{
			Sources: []Source{numbered(100, 10)},
			Check: func(_ context.Context, recipe int64) (bool, error) {
				if slices.Contains(failing, recipe) {
					return false, errDown
				}
				return true, nil
			},
		})
		search.Page(t.Context(), 0, 10)
		search.Page(t.Context(), 10, 10)

		failing = failing[:3]
		for round := 1; round <= 10; round++ {
			between(search)
			page, err := search.Page(t.Context(), 10, 10)
			if err != nil || round >= 5 && !slices.Equal(page.Places, guesses(14, 23)) {
				t.Errorf("with %s in between, round %d: %+v, %v", name, round, page.Places, err)
				break
			}
		}
	}
}

func TestAHungSourceLeavesTimeToFillThePageAndIsNoticedWhenItRecovers(t *testing.T) {
	synctest.Test(t, func(t *testing.T) {
		second, isHung := unpriced(10, Entry{50, 500}), true
		net := &network{choose: func(asked request, _ int) fate {
			if isHung && isForSource(asked, 1) {
				return hang
			}
			return nil
		}}
		search := start(t, net.connect(Query{
			Sources: []Source{numbered(100, 10), second}, Check: AnyDiet, Timeout: 50 * time.Millisecond,
		}))

		want := guesses(1, 10)
		for i := range want {
			want[i].MaxTotal += 1000
		}
		for asking := 1; asking <= 10; asking++ {
			if page := pageWithin(t, 250*time.Millisecond, search, 0, 10); asking >= 3 && !slices.Equal(page.Places, want) {
				t.Fatalf("asking %d: %+v", asking, page)
			}
		}

		isHung, want = false, append([]Place{{50, 1451, 1451, true}}, certainPlaces(1, 9)...)
		if page := pageWithin(t, 250*time.Millisecond, search, 0, 10); !page.Complete || !slices.Equal(page.Places, want) {
			t.Errorf("after recovering: %+v", page)
		}
	})
}

func TestHungChecksLeaveTimeToFillThePage(t *testing.T) {
	synctest.Test(t, func(t *testing.T) {
		hung := []int64{2, 5, 8, 11}
		search := start(t, Query{
			Sources: []Source{numbered(100, 10)},
			Timeout: 50 * time.Millisecond,
			Check: func(ctx context.Context, recipe int64) (bool, error) {
				if slices.Contains(hung, recipe) {
					return false, hang(ctx)
				}
				return true, nil
			},
		})

		want := slices.DeleteFunc(guesses(1, 24), func(place Place) bool { return slices.Contains(hung, place.Recipe) })
		want[0].Certain = true
		for asking := 1; asking <= 10; asking++ {
			if page := pageWithin(t, 400*time.Millisecond, search, 0, 20); asking >= 5 && !slices.Equal(page.Places, want) {
				t.Fatalf("asking %d: %+v", asking, page)
			}
		}
	})
}

func TestWhileScansAreDownAskingAgainDoesNotGetPastALookupThatAlwaysFails(t *testing.T) {
	failing := []request{scanRequest{1, 0}, singleLookup{1, 2}}
	net := &network{choose: func(asked request, _ int) fate {
		if slices.Contains(failing, asked) {
			return fail
		}
		return nil
	}}
	second := unpriced(10, Entry{3, 30}, Entry{2, 20}, Entry{1, 10})
	search := start(t, net.connect(Query{Sources: []Source{numbered(3, 10), second}, Check: AnyDiet}))
	for range 10 {
		expectPage(t, t.Context(), search, 0, 3,
			Page{Places: []Place{{2, 999, 1999, false}, {3, 998, 1998, false}, {1, 1010, 1010, false}}},
			`scanning "listed" from 0: down`, `looking up recipe 2 in "listed": down`)
	}

	failing = failing[:1]
	expectPage(t, t.Context(), search, 0, 3,
		Page{Places: []Place{{3, 1028, 1028, true}, {2, 1019, 1019, true}, {1, 1010, 1010, true}}, Complete: true},
		`scanning "listed" from 0: down`)
}

func TestOnceOneRetryIsAnsweredTheOthersStopWaiting(t *testing.T) {
	synctest.Test(t, func(t *testing.T) {
		hung, isHung := []request{scanRequest{0, 10}, singleCheck{1}}, true
		net := &network{latency: 100 * time.Millisecond, choose: func(asked request, _ int) fate {
			if isHung && slices.Contains(hung, asked) {
				return hang
			}
			return nil
		}}
		search := start(t, net.connect(Query{Sources: []Source{numbered(100, 10)}, Check: AnyDiet}))
		for range 3 {
			pageWithin(t, 3950*time.Millisecond, search, 0, 50)
		}

		isHung = false
		before := len(net.tries())
		page := pageWithin(t, 950*time.Millisecond, search, 0, 50)
		if made := net.tries()[before:]; !slices.Equal(page.Places, certainPlaces(1, 17)) || !slices.Equal(made[:2], hung) {
			t.Errorf("got %+v after %v", page.Places, made)
		}
		time.Sleep(time.Hour)
	})
}
