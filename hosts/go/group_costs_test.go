package toprank

// These tests compare what a first page of 20 costs with group calls and with single ones.

import (
	"math/rand/v2"
	"slices"
	"testing"
)

func TestGroupCallsDoNotReadAFlatTailToItsEnd(t *testing.T) {
	const recipes = 1_000_000
	flat := slices.Concat(slices.Repeat(column{100}, 150), slices.Repeat(column{1}, recipes-150))
	for seed, weight := range []uint32{1, 1, 1, 10} {
		rng, site := rand.New(rand.NewPCG(uint64(seed), 0)), &memorySite{oneIn: 32}
		site.add(1, 5, uniformColumn(rng, recipes))
		site.add(1, 5, uniformColumn(rng, recipes))
		site.add(weight, 5, flat)
		if single, grouped := site.compare(t, 100); grouped.scans[2] > 200 || 3*grouped.cost > single.cost {
			t.Errorf("with seed %d and weight %d, that's too much", seed, weight)
		}
	}
}

func TestWhereverARankingGoesFlatTheOthersAreReadInstead(t *testing.T) {
	const recipes = 100_000
	for seed := range uint64(8) {
		// The head falls evenly or all at once, to a tail at any level.
		rng := rand.New(rand.NewPCG(seed, 0))
		head, tail, steps := rng.IntN(2000), 1+rng.Uint32N(50), 1+rng.IntN(20)
		flat := slices.Repeat(column{tail}, recipes)
		for id := range head {
			flat[id] = 100 - (100-tail)*uint32(id*steps/head)/uint32(steps)
		}

		site := &memorySite{oneIn: 256}
		site.add(1, 5, uniformColumn(rng, recipes))
		site.add(1, 5, uniformColumn(rng, recipes))
		site.add(1+rng.Uint32N(10), 5, flat)
		single, grouped := site.compare(t, 100)
		if scans := grouped.scans; scans[2] > max(scans[0], scans[1]) || grouped.cost > single.cost {
			t.Errorf("with seed %d, a head of %d and a tail at %d, that's too much", seed, head, tail)
		}
	}
}
