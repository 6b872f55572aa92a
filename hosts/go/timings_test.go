//go:build timings

package toprank

// These tests compare real times, so slow/timings.sh runs them alone, with no race detector.

import (
	"math/rand/v2"
	"testing"
)

func uniformSite(rng *rand.Rand, recipes, rankings int) *memorySite {
	site := &memorySite{oneIn: 1}
	for range rankings {
		site.add(1, 1, uniformColumn(rng, recipes))
	}
	return site
}

func TestWithManyRankingsGroupCallsTakeAtMostThreeTimesAsLong(t *testing.T) {
	for rankings, recipes := range map[int]int{8: 1_000_000, 16: 50_000} {
		single, grouped := uniformSite(rand.New(rand.NewPCG(1, 0)), recipes, rankings).compare(t, 100)
		if grouped.calls >= single.calls || grouped.took > 3*single.took {
			t.Errorf("with %d rankings, %v against %v", rankings, grouped.took, single.took)
		}
	}
}

func TestWithAnyNumberOfRankingsGroupCallsTakeAtMostThreeTimesAsLong(t *testing.T) {
	for seed := range uint64(10) {
		rng := rand.New(rand.NewPCG(seed, 0))
		rankings, limit := 6+rng.IntN(27), []uint32{2, 10, 100}[rng.IntN(3)]
		site := uniformSite(rng, 20_000, rankings)
		site.oneIn = 1 << rng.IntN(4)
		if single, grouped := site.compare(t, limit); grouped.took > 3*single.took {
			t.Errorf("with %d rankings and limits of %d, %v against %v", rankings, limit, grouped.took, single.took)
		}
	}
}
