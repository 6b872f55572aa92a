// Why the search for the leader ends, and finds the right recipe.

part of queue

spec fn has_pattern(evidence: Evidence, recipe: RecipeId, pattern: [Bool]) -> Bool {
  every source, is_known in pattern {
    evidence.readings.get(source) is some(reading) and reading.knows(recipe) == is_known
  }
}

// Whether the cohort is empty, or the recipe at its top still belongs there.
spec fn Queue.has_live_top(self, evidence: Evidence, index: Int) -> Bool {
  0 <= index < @cohorts.size
    and if @cohorts.value_at(index).members.items().first() is some(top) {
      not @removed.has(top.recipe)
        and has_pattern(evidence, top.recipe, @cohorts.entry_list()[index].key)
    }
}

// Whether the cohort's bound is up to date.
spec fn Queue.is_fresh(self, evidence: Evidence, index: Int) -> Bool {
  if not @has_live_top(evidence, index) { return false }
  Cohort { members, bound } = @cohorts.value_at(index)
  bound?.recipe == members.items().first()?.recipe
    and if bound is some(standing) { evidence.is_best_case(standing) }
}

spec fn Queue.stale_cohorts(self, evidence: Evidence) -> Int {
  range_list(0, @cohorts.size).count(index => not @is_fresh(evidence, index))
}

spec fn Queue.differs_only_in_cohort(self, other: Queue, index: Int) -> Bool {
  identical(@removed, other.removed)
    and @cohorts.size == other.cohorts.size
    and every at in 0..@cohorts.size {
      @cohorts.entry_list()[at].key == other.cohorts.entry_list()[at].key
        and (at == index or identical(@cohorts.value_at(at), other.cohorts.value_at(at)))
    }
}

spec fn Queue.differs_only_in_members(self, other: Queue, index: Int) -> Bool {
  @differs_only_in_cohort(other, index)
    and identical(@bids, other.bids)
    and if 0 <= index < @cohorts.size {
      @cohorts.value_at(index).bound == other.cohorts.value_at(index).bound
    }
}

proof fn one_less_is_stale(evidence: Evidence, before: Queue, after: Queue, index: Int) {
  require after.differs_only_in_cohort(before, index)
  require after.is_fresh(evidence, index), not before.is_fresh(evidence, index)

  claim after.stale_cohorts(evidence) == before.stale_cohorts(evidence) - 1

  count_differs_at(
    range_list(0, after.cohorts.size),
    index,
    at => not before.is_fresh(evidence, at),
    at => not after.is_fresh(evidence, at),
  )
}

spec fn is_within(evidence: Evidence, recipe: RecipeId, bound: Standing?) -> Bool {
  bound is some(limit)
    and (evidence.highest(recipe) < limit.total
      or (evidence.highest(recipe) == limit.total and limit.recipe <= recipe))
}

// Each cohort that has a bound has bid it.
spec fn Queue.has_sound_bids(self) -> Bool {
  is_heap(@bids.items(), outbids) and every index in 0..@cohorts.size {
    if @cohorts.value_at(index).bound is some(bound) {
      any bid in @bids.items() { bid.cohort == index and bid.bound == bound }
    }
  }
}

spec fn Queue.has_sound_cohorts(self, evidence: Evidence) -> Bool {
  every index in 0..@cohorts.size {
    @cohorts.entry_list()[index].key.size == evidence.readings.size
      and is_heap(@cohorts.value_at(index).members.items(), outranks)
      and every member in @cohorts.value_at(index).members.items() {
        is_sound_member(evidence, @cohorts.entry_list()[index].key, member)
      }
  }
}

// A member has at least its cohort's scores. Until it gains another, its worst case is up to date.
spec fn is_sound_member(evidence: Evidence, pattern: [Bool], member: Standing) -> Bool {
  evidence.seen.has(member.recipe)
    and (every source, is_known in pattern {
      if is_known {
        evidence.readings.get(source) is some(reading) and reading.knows(member.recipe)
      }
    })
    and if has_pattern(evidence, member.recipe, pattern) {
      member.total == evidence.lowest(member.recipe)
    }
}

spec fn Queue.holds(self, evidence: Evidence, index: Int, recipe: RecipeId) -> Bool {
  0 <= index < @cohorts.size
    and has_pattern(evidence, recipe, @cohorts.entry_list()[index].key)
    and (any member in @cohorts.value_at(index).members.items() { member.recipe == recipe })
    and is_within(evidence, recipe, @cohorts.value_at(index).bound)
}

spec fn Queue.could_bound(self, evidence: Evidence, index: Int, bound: Standing?) -> Bool {
  every recipe: RecipeId {
    if @is_waiting(evidence, recipe) and @holds(evidence, index, recipe) {
      is_within(evidence, recipe, bound)
    }
  }
}

proof fn lapsed_bid_is_needless(evidence: Evidence, before: Queue, after: Queue) {
  require identical(after.cohorts, before.cohorts), identical(after.removed, before.removed)
  require if before.has_sound_bids() { after.has_sound_bids() }

  claim if before.tracks(evidence, none) { after.tracks(evidence, none) }
}

// A cohort is ordered by worst cases, but that's the order of its best cases too.
proof fn top_member_is_best(evidence: Evidence, queue: Queue, index: Int, best: Standing?) {
  require queue.has_live_top(evidence, index)
  require best?.recipe == queue.cohorts.value_at(index).members.items().first()?.recipe
  require if best is some(standing) { evidence.is_best_case(standing) }

  claim if queue.has_sound_cohorts(evidence) { queue.could_bound(evidence, index, best) }

  if best is some(top) and queue.has_sound_cohorts(evidence) {
    // The top member has the highest worst case, and all of them have the same doubt.
    heap_root_is_minimum(queue.cohorts.value_at(index).members.items(), outranks)
    prove every recipe: RecipeId {
      if queue.holds(evidence, index, recipe) { is_within(evidence, recipe, best) }
    } by {
      same_gaps_same_doubt(evidence, top.recipe, recipe)
    }
  }
}

proof fn top_bid_is_best(evidence: Evidence, queue: Queue) {
  claim every recipe: RecipeId {
    if queue.tracks(evidence, none) and queue.is_waiting(evidence, recipe) {
      is_within(evidence, recipe, queue.bids.items().first()?.bound)
    }
  }
}

// Bounds only fall, so new evidence misplaces no recipe but the one that it's about.
pub proof fn news_leaves_one_stale(
  queue: Queue,
  before: Evidence,
  after: Evidence,
  changed: RecipeId?,
) {
  require queue.tracks(before, none), after.narrows(before, changed)

  claim queue.tracks(after, changed)

  prove queue.has_sound_cohorts(after)
}
