// Why the search for the leader ends.

part of queue

spec fn has_pattern(evidence: Evidence, recipe: RecipeId, pattern: [Bool]) -> Bool {
  every source, is_known in pattern {
    evidence.readings.get(source) is some(reading) and reading.knows(recipe) == is_known
  }
}

// Whether the group is empty, or the recipe at its top still belongs there.
spec fn Queue.has_live_top(self, evidence: Evidence, index: Int) -> Bool {
  0 <= index < @groups.size
    and if @groups.value_at(index).members.items().first() is some(top) {
      not @removed.has(top.recipe) and has_pattern(evidence, top.recipe, @groups.key_at(index))
    }
}

// Whether the group's bound is up to date.
spec fn Queue.is_fresh(self, evidence: Evidence, index: Int) -> Bool {
  if not @has_live_top(evidence, index) { return false }
  Group { members, bound } = @groups.value_at(index)
  bound?.recipe == members.items().first()?.recipe
    and if bound is some(standing) { evidence.is_best_case(standing) }
}

spec fn Queue.stale_groups(self, evidence: Evidence) -> Int {
  range_list(0, @groups.size).count(index => not @is_fresh(evidence, index))
}

spec fn Queue.differs_only_in_group(self, other: Queue, index: Int) -> Bool {
  identical(@removed, other.removed)
    and @groups.size == other.groups.size
    and every at in 0..@groups.size {
      @groups.key_at(at) == other.groups.key_at(at)
        and (at == index or identical(@groups.value_at(at), other.groups.value_at(at)))
    }
}

spec fn Queue.differs_only_in_members(self, other: Queue, index: Int) -> Bool {
  @differs_only_in_group(other, index)
    and identical(@bids, other.bids)
    and if 0 <= index < @groups.size {
      @groups.value_at(index).bound == other.groups.value_at(index).bound
    }
}

proof fn one_less_is_stale(evidence: Evidence, before: Queue, after: Queue, index: Int) {
  require after.differs_only_in_group(before, index)
  require after.is_fresh(evidence, index), not before.is_fresh(evidence, index)

  claim after.stale_groups(evidence) == before.stale_groups(evidence) - 1

  count_differs_at(
    range_list(0, after.groups.size),
    index,
    at => not before.is_fresh(evidence, at),
    at => not after.is_fresh(evidence, at),
  )
}
