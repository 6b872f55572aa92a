// Finds the contender with the highest best case, as the bounds fall.
//
// One scan lowers the best case of every recipe that lacks that ranking's score, so a single heap
// would need constant repair. But recipes that lack the same scores all fall by the same amount. So
// each such cohort has a heap of its own, ordered by worst case, and a scan never reorders it.
// Many rankings make many cohorts, so those are in a heap too, which is only repaired at its top.

import ./evidence { Evidence, Standing, outranks, same_gaps_same_doubt }
import ./reading { RecipeId }

part proofs/queue

// Whether each ranking's score is known.
type Pattern = List<Bool>

type Cohort {
  // A recipe that joins a new cohort stays in its old one too, until it reaches the top there.
  members: Heap<Standing> = Heap(),
  // No member's best case is above this. It may be out of date, and so too high.
  bound: Standing? = none,
}

// A cohort's bound. It lapses when the cohort gets a different one.
data Bid { bound: Standing, cohort: Size }

pub type Queue {
  cohorts: Map<Pattern, Cohort>,
  bids: Heap<Bid>,
  pub readonly removed: Set<RecipeId>,
}

// Whether the queue has each seen recipe that hasn't been removed, in its right place. It allows
// for one `stale` recipe, which is waiting for its `update`.
pub spec fn Queue.tracks(self, evidence: Evidence, stale: RecipeId?) -> Bool {
  @has_sound_bids() and @has_sound_cohorts(evidence) and every recipe: RecipeId {
    if @is_waiting(evidence, recipe) and recipe != stale {
      any index in 0..@cohorts.size { @holds(evidence, index, recipe) }
    }
  }
}

pub spec fn Queue.is_waiting(self, evidence: Evidence, recipe: RecipeId) -> Bool {
  evidence.seen.has(recipe) and not @removed.has(recipe)
}

// Whether this is the highest best case of any recipe that's waiting, or none if none is.
pub spec fn Queue.is_led_by(self, evidence: Evidence, leader: Standing?) -> Bool {
  best = leader else return every recipe: RecipeId { not @is_waiting(evidence, recipe) }
  @is_waiting(evidence, best.recipe) and evidence.is_best_case(best) and every recipe: RecipeId {
    if @is_waiting(evidence, recipe) { is_within(evidence, recipe, best) }
  }
}

pub fn Queue.new() -> Queue {
  claim result.removed.is_empty()
  claim every evidence: Evidence {
    if evidence.seen.is_empty() { result.tracks(evidence, none) }
  }

  Queue { cohorts: Map(), bids: Heap(), removed: Set() }
}

pub fn Queue.has(self, evidence: Evidence, recipe: RecipeId) -> Bool {
  claim result == @is_waiting(evidence, recipe)

  evidence.seen.has(recipe) and not @removed.has(recipe)
}

// Call this each time that the evidence gains one of the recipe's scores.
pub fn Queue.update(edit self, evidence: Evidence, recipe: RecipeId) {
  claim if (old self).tracks(evidence, recipe) and evidence.seen.has(recipe) {
    @tracks(evidence, none)
  }

  if @removed.has(recipe) { return }
  pattern = evidence.readings.map(reading => reading.knows(recipe))
  index = @cohorts.position_or_insert(pattern, Cohort {})
  edit cohort = @cohorts.value_at(index)
  cohort.members.push(evidence.worst_case(recipe), outranks)

  best = evidence.best_case(recipe)
  if cohort.bound is some(bound) and not outranks(best, bound) { return }
  @set_bound(index, best)
}

pub fn Queue.remove(edit self, recipe: RecipeId) {
  claim every evidence: Evidence {
    if (old self).tracks(evidence, none) { @tracks(evidence, none) }
  }

  @removed.add(recipe)
}

pub fn Queue.restore(edit self, evidence: Evidence, recipe: RecipeId) {
  claim if (old self).tracks(evidence, none) and evidence.seen.has(recipe) {
    @tracks(evidence, none)
  }

  claim every other: RecipeId {
    @removed.has(other) == (other != recipe and (old @removed).has(other))
  }

  @removed.swap_remove(recipe)
  @update(evidence, recipe)
}

// Returns the highest best case of any recipe in the queue.
pub fn Queue.leader(edit self, evidence: Evidence) -> Standing? {
  claim terminates
  claim if result is some(leader) {
    not @removed.has(leader.recipe) and evidence.is_best_case(leader)
  }

  claim if (old self).tracks(evidence, none) {
    @tracks(evidence, none) and @is_led_by(evidence, result)
  }

  loop {
    decreases (@stale_cohorts(evidence), @bids.size)
    invariant if (old self).tracks(evidence, none) { @tracks(evidence, none) }

    spec before = self
    Bid { bound, cohort } = try @bids.peek()
    if @cohorts.value_at(cohort).bound != bound {
      @bids.pop(outbids)
      proof lapsed_bid_is_needless(evidence, before, self)
      continue
    }

    best = @top_of_cohort(cohort, evidence).map(recipe => evidence.best_case(recipe))
    proof top_member_is_best(evidence, self, cohort, best)
    proof top_bid_is_best(evidence, self)
    if best == bound { return bound }
    @set_bound(cohort, best)
    proof one_less_is_stale(evidence, before, self, cohort)
  }
}

fn Queue.set_bound(edit self, cohort: Size, bound: Standing?) {
  claim @differs_only_in_cohort(old self, cohort)
  claim @cohorts.value_at(cohort).bound == bound
  claim identical(@cohorts.value_at(cohort).members, (old @cohorts).value_at(cohort).members)
  claim if (old self).has_sound_bids() { @has_sound_bids() }
  claim every evidence: Evidence {
    if (old self).tracks(evidence, none) and (old self).could_bound(evidence, cohort, bound) {
      @tracks(evidence, none)
    }
  }

  @cohorts.value_at(cohort).bound = bound
  if bound is some(standing) { @bids.push(Bid { bound: standing, cohort }, outbids) }
}

fn outbids(a: Bid, b: Bid) -> Bool { outranks(a.bound, b.bound) }

fn Queue.top_of_cohort(edit self, index: Size, evidence: Evidence) -> RecipeId? {
  claim @differs_only_in_members(old self, index)
  claim result == @cohorts.value_at(index).members.items().first()?.recipe
  claim if (old self).tracks(evidence, none) { @tracks(evidence, none) }
  claim @has_live_top(evidence, index)
  claim if (old self).has_live_top(evidence, index) { identical(self, old self) }

  loop {
    decreases @cohorts.value_at(index).members.size
    invariant @differs_only_in_members(old self, index)
    invariant if (old self).tracks(evidence, none) { @tracks(evidence, none) }
    invariant if (old self).has_live_top(evidence, index) { identical(self, old self) }

    recipe = (try @cohorts.value_at(index).members.peek()).recipe
    if not @removed.has(recipe) and fits(@cohorts.key_at(index), evidence, recipe) { return recipe }
    @cohorts.value_at(index).members.pop(outranks)
  }
}

fn fits(pattern: [Bool], evidence: Evidence, recipe: RecipeId) -> Bool {
  claim result == has_pattern(evidence, recipe, pattern)

  for source, is_known in pattern {
    if evidence.readings[source].knows(recipe) != is_known { return false }
  }

  true
}
