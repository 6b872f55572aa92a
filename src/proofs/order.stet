// Why a position that the bounds have proved stays proved.

part of evidence

proof fn headroom_falls(before: Evidence, after: Evidence, count: Int) {
  require after.narrows_scores(before), 0 <= count <= after.readings.size

  claim after.total_headroom(count) <= before.total_headroom(count)
  claim if after.total_headroom(count) == before.total_headroom(count) {
    every source in 0..count {
      after.criteria[source].weight == 0
        or after.readings[source].ceiling == before.readings[source].ceiling
    }
  }

  if count > 0 { headroom_falls(before, after, count - 1) }
}

proof fn threshold_stays_cleared(before: Evidence, after: Evidence) {
  require after.narrows_scores(before), after.narrows_totals(before)

  claim every recipe: RecipeId {
    if before.clears_threshold(recipe, before.lowest(recipe)) {
      after.clears_threshold(recipe, after.lowest(recipe))
    }
  }

  headroom_falls(before, after, after.readings.size)
}

proof fn order_is_kept(before: Evidence, after: Evidence) {
  require after.narrows_scores(before), after.narrows_totals(before)

  spec has_no_upset = every recipe: RecipeId {
    (after.has_passed(recipe) or not before.has_passed(recipe))
      and (before.is_contender(recipe) or not after.is_contender(recipe))
  }

  claim if has_no_upset { after.keeps_order(before) }

  threshold_stays_cleared(before, after)
}

proof fn unseen_is_at_threshold(evidence: Evidence, recipe: RecipeId, count: Int) {
  require not evidence.seen.has(recipe)

  claim evidence.highest_subtotal(recipe, count) == evidence.total_headroom(count)
}

// A new recipe starts at the threshold. If that's a leader's total, then the entry either lowers it
// or has a larger id.
proof fn entry_keeps_order(before: Evidence, after: Evidence, source: Size, entry: Entry) {
  require after.narrows_scores(before),
    after.narrows_totals(before),
    after.has_same_verdicts(before)
  require every recipe: RecipeId {
    recipe == entry.recipe or after.seen.has(recipe) == before.seen.has(recipe)
  }

  require source < after.readings.size

  spec earlier = before.readings[source]
  spec reading = after.readings[source]

  require reading.ceiling == entry.score, reading.max_score(entry.recipe) == entry.score
  require reading.is_finished == earlier.is_finished
  require entry.score < earlier.ceiling or not earlier.is_past(entry.recipe)

  claim every leaders: List<RecipeId> {
    if before.proves_order(leaders) and before.is_safe_to_scan(source, leaders) {
      after.proves_order(leaders) and after.is_safe_to_scan(source, leaders)
    }
  }

  threshold_stays_cleared(before, after)
  headroom_falls(before, after, after.readings.size)
  if not before.seen.has(entry.recipe) {
    unseen_is_at_threshold(before, entry.recipe, before.readings.size)
    subtotal_falls(before, after, entry.recipe, source, after.readings.size)
  }
}

proof fn subtotal_falls(
  before: Evidence,
  after: Evidence,
  recipe: RecipeId,
  source: Size,
  count: Int,
) {
  require after.narrows_scores(before), source < count <= after.readings.size

  claim if after.criteria[source].weight > 0
      and after.readings[source].max_score(recipe) < before.readings[source].max_score(recipe) {
    after.highest_subtotal(recipe, count) < before.highest_subtotal(recipe, count)
  }

  subtotals_narrow(before, after, recipe, count - 1)
  if source < count - 1 { subtotal_falls(before, after, recipe, source, count - 1) }
}

pub proof fn proved_orders_agree(
  evidence: Evidence,
  one: [RecipeId],
  other: [RecipeId],
  count: Int,
) {
  require evidence.proves_order(one),
    evidence.proves_order(other),
    0 <= count <= min(one.size, other.size)

  claim every at in 0..count { one[at] == other[at] }

  if count > 0 {
    spec last = count - 1
    proved_orders_agree(evidence, one, other, last)

    // If the two differed here, each would have to beat the other.
    prove one[last] == other[last] or evidence.surely_beats(one[last], other[last])
    prove one[last] == other[last] or evidence.surely_beats(other[last], one[last])
  }
}
