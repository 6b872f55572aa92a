package main

import (
	"cmp"
	"context"
	"errors"
	"fmt"
	"reflect"
	"slices"
	"strings"
	"testing"
	"time"

	"toprank"
)

func scoreEverything(s *site, rating, speed, pantry uint32) []toprank.Place {
	var places []toprank.Place
	for id, r := range s.recipes {
		if r.vegetarian {
			total := int64(rating*r.stars*2 + speed*(100-r.minutes) + pantry*r.onHand)
			places = append(places, toprank.Place{Recipe: int64(id), MinTotal: total, MaxTotal: total, Certain: true})
		}
	}
	slices.SortStableFunc(places, func(a, b toprank.Place) int { return cmp.Compare(b.MinTotal, a.MinTotal) })
	return places
}

func TestAMillionRecipesAreRankedFromAFewOfTheirScores(t *testing.T) {
	site := newSite(1_000_000)
	sources := site.sources(0, 0, 0)
	for _, weights := range [][3]uint32{{3, 2, 1}, {1, 1, 10}, {0, 0, 1}} {
		for i, weight := range weights {
			sources[i].Weight = weight
		}
		search, err := toprank.New(toprank.Query{Sources: sources, Check: site.isVegetarian, CheckCost: 2})
		if err != nil {
			t.Fatal(err)
		}
		defer search.Close()

		answer := scoreEverything(site, weights[0], weights[1], weights[2])
		for offset := 0; offset < 60; offset += 20 {
			began := time.Now()
			page, err := search.Page(t.Context(), offset, 20)
			if err != nil || !page.Complete || !slices.Equal(page.Places, answer[offset:offset+20]) {
				t.Fatalf("weights %v, offset %d: %+v, %v", weights, offset, page, err)
			}
			t.Logf("weights %v, offset %d: %v", weights, offset, time.Since(began))
		}

		read := site.scans.Swap(0)*batchSize + site.lookups.Swap(0)
		t.Logf("weights %v: read %d scores", weights, read)
		// README.md says that three pages read under 6% of the scores.
		if read >= 3_000_000*6/100 {
			t.Errorf("weights %v: read %d of 3,000,000 scores", weights, read)
		}
	}
}

// firstPage returns a page of 20, and the number of calls that reached the site.
func firstPage(t *testing.T, s *site, query toprank.Query) (toprank.Page, int64) {
	t.Helper()
	search, err := toprank.New(query)
	if err != nil {
		t.Fatal(err)
	}
	defer search.Close()
	page, err := search.Page(t.Context(), 0, 20)
	if err != nil {
		t.Fatal(err)
	}
	return page, s.scans.Swap(0) + s.lookups.Swap(0) + s.checks.Swap(0)
}

// These are all of the counts in README.md's table of calls. If a change moves one, update both.
func TestAFirstPageTakesTheCallsThatTheReadmeGives(t *testing.T) {
	site := newSite(1_000_000)
	query := toprank.Query{Sources: site.sources(3, 2, 1), Check: site.isVegetarian, CheckCost: 2}
	expectCalls := func(want toprank.Page, singly, inGroups int64) {
		t.Helper()
		if page, calls := firstPage(t, site, query); !reflect.DeepEqual(page, want) || calls != singly {
			t.Errorf("after %d single calls in place of %d: %+v", calls, singly, page)
		}
		if page, calls := firstPage(t, site, site.withGroups(query, 100)); !reflect.DeepEqual(page, want) || calls != inGroups {
			t.Errorf("after %d calls with groups in place of %d: %+v", calls, inGroups, page)
		}
	}
	bestTwenty := func() toprank.Page {
		return toprank.Page{Places: scoreEverything(site, 3, 2, 1)[:20], Complete: true}
	}
	expectCalls(bestTwenty(), 8_656, 829)

	// From here on, the diet suits one recipe in 32.
	for id := range site.recipes {
		site.recipes[id].vegetarian = id%32 == 0
	}
	expectCalls(bestTwenty(), 72_947, 2_569)

	query.Minimum = 540
	bestTwo := toprank.Page{Complete: true, Last: true, Places: []toprank.Place{
		{Recipe: 590752, MinTotal: 544, MaxTotal: 544, Certain: true},
		{Recipe: 534656, MinTotal: 541, MaxTotal: 541, Certain: true},
	}}
	expectCalls(bestTwo, 43_580, 1_427)
}

func TestTheOutputSaysWhenNoMoreRecipesReachTheMinimum(t *testing.T) {
	minimum := scoreEverything(newSite(1000), 3, 2, 1)[6].MinTotal
	o := options{recipes: 1000, pages: 3, size: 5, rating: 3, speed: 2, pantry: 1, minimum: minimum}
	var out strings.Builder
	err := run(&out, o)
	text, ending := out.String(), fmt.Sprintf("No more recipes reach a total of %d.\n", minimum)
	if err != nil || strings.Count(text, "stars") != 7 || strings.Count(text, "Page") != 2 || !strings.HasSuffix(text, ending) {
		t.Errorf("%v\n%s", err, text)
	}

	o.minimum = -1
	if run(&out, o) == nil {
		t.Error("a negative minimum was allowed")
	}
}

func TestOneDroppedScanCostsOneMoreCall(t *testing.T) {
	site := newSite(1_000_000)
	sources := site.sources(3, 2, 1)
	query := toprank.Query{Sources: sources, Check: site.isVegetarian, CheckCost: 2}
	want, usual := firstPage(t, site, query)

	scan, dropped := sources[0].Scan, false
	sources[0].Scan = func(ctx context.Context, offset int) ([]toprank.Entry, bool, error) {
		if !dropped {
			dropped = true
			site.scans.Add(1)
			return nil, false, errors.New("dropped")
		}
		return scan(ctx, offset)
	}
	page, calls := firstPage(t, site, query)
	if !reflect.DeepEqual(page, want) || !page.Complete || page.Unanswered != nil || calls != usual+1 {
		t.Errorf("after %d calls in place of %d: %+v", calls, usual, page)
	}
}

func TestTheOutputSaysWhatIsAGuess(t *testing.T) {
	for down, guesses := range map[string]int{"": 0, "pantry": 10} {
		var out strings.Builder
		err := run(&out, options{recipes: 1000, pages: 2, size: 5, rating: 3, speed: 2, pantry: 1, down: down})
		text := out.String()
		if err != nil || strings.Count(text, "total") != 10 || strings.Count(text, "a guess") != guesses {
			t.Errorf("with %q down: %v\n%s", down, err, text)
		}
	}
}

func TestGroupCallsPrintTheSameRecipesAfterFewerCalls(t *testing.T) {
	for _, down := range []string{"", "pantry"} {
		var recipes [2][]string
		var checks [2]int
		for i, group := range []uint{0, 100} {
			var out strings.Builder
			if err := run(&out, options{recipes: 1000, pages: 1, size: 5, rating: 3, speed: 2, pantry: 1, down: down, group: group}); err != nil {
				t.Fatal(err)
			}
			lines := strings.Split(out.String(), "\n")
			if _, err := fmt.Sscanf(lines[0], "Page 1 (scans %d, lookups %d, checks %d)", new(int), new(int), &checks[i]); err != nil {
				t.Fatal(err)
			}
			recipes[i] = lines[1:6]
		}
		if !slices.Equal(recipes[0], recipes[1]) || checks[1] >= checks[0] {
			t.Errorf("with %q down, %v checks gave %q", down, checks, recipes)
		}
	}
}
