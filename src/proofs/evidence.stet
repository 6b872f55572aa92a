// Why the threshold bounds the recipes that no ranking has listed yet, and why bounds never widen.

part of evidence

spec fn Evidence.total_headroom(self, count: Int) -> Int {
  claim result >= 0

  if not 0 < count <= @readings.size { return 0 }
  last = count - 1
  @total_headroom(last) + Int(@criteria[last].weight) * Int(@readings[last].ceiling)
}

spec fn Evidence.lowest_subtotal(self, recipe: RecipeId, count: Int) -> Int {
  if not 0 < count <= @readings.size { return 0 }
  last = count - 1
  @lowest_subtotal(recipe, last)
    + Int(@criteria[last].weight) * Int(@readings[last].min_score(recipe))
}

spec fn Evidence.highest_subtotal(self, recipe: RecipeId, count: Int) -> Int {
  if not 0 < count <= @readings.size { return 0 }
  last = count - 1
  @highest_subtotal(recipe, last)
    + Int(@criteria[last].weight) * Int(@readings[last].max_score(recipe))
}

spec fn Evidence.has_read_past(self, recipe: RecipeId) -> Bool {
  every source, reading in @readings {
    @criteria[source].weight == 0 or reading.ceiling == 0 or reading.is_past(recipe)
  }
}

// Whether an unseen recipe would need a larger id than this one to reach the threshold.
spec fn Evidence.wins_unseen_ties(self, recipe: RecipeId) -> Bool {
  if @highest_unseen() > 0 { return @has_read_past(recipe) }
  every reading in @readings { reading.has_listed_up_to(recipe) }
}

// An unseen recipe can't pass the threshold, and can't even reach it if the rankings are past its
// id.
proof fn unseen_subtotal(evidence: Evidence, catalog: Catalog, recipe: RecipeId, count: Int) {
  require evidence.agrees_with(catalog), not evidence.seen.has(recipe)
  require 0 <= count <= evidence.readings.size

  spec limit = evidence.total_headroom(count)
  claim catalog.subtotal(recipe, count) <= limit
  claim if limit > 0 and evidence.has_read_past(recipe) { catalog.subtotal(recipe, count) < limit }

  if count > 0 {
    unseen_subtotal(evidence, catalog, recipe, count - 1)

    // Each ranking adds at most its headroom.
    bounds_hold(evidence.readings[count - 1], catalog.rankings[count - 1], recipe)
  }
}

pub proof fn eligible_means_seen(evidence: Evidence, catalog: Catalog, recipe: RecipeId) {
  require evidence.agrees_with(catalog), evidence.rules_out_unseen()

  claim if catalog.is_eligible(recipe) { evidence.seen.has(recipe) }

  if not evidence.seen.has(recipe) {
    unseen_subtotal(evidence, catalog, recipe, evidence.readings.size)
  }
}

proof fn subtotal_is_bounded(evidence: Evidence, catalog: Catalog, recipe: RecipeId, count: Int) {
  require evidence.agrees_with(catalog), 0 <= count <= evidence.readings.size

  claim catalog.subtotal(recipe, count) <= evidence.highest_subtotal(recipe, count)

  if count > 0 {
    subtotal_is_bounded(evidence, catalog, recipe, count - 1)
    bounds_hold(evidence.readings[count - 1], catalog.rankings[count - 1], recipe)
  }
}

pub proof fn short_means_ineligible(evidence: Evidence) {
  claim every catalog: Catalog {
    every recipe: RecipeId {
      if evidence.agrees_with(catalog) and evidence.falls_short(recipe) {
        not catalog.is_eligible(recipe)
      }
    }
  } by {
    subtotal_is_bounded(evidence, catalog, recipe, evidence.readings.size)
  }
}

proof fn unseen_are_outranked(evidence: Evidence, standing: Standing) {
  spec threshold = evidence.total_headroom(evidence.readings.size)
  spec wins = evidence.has_seen_all()
    or standing.total > threshold
    or (standing.total == threshold and evidence.wins_unseen_ties(standing.recipe))

  claim if wins { evidence.is_safe_from_unseen(standing) }

  prove every catalog: Catalog {
    every other: RecipeId {
      if wins
          and evidence.agrees_with(catalog)
          and catalog.lists(other)
          and not evidence.seen.has(other) {
        catalog.total(other) < standing.total
          or (catalog.total(other) == standing.total and standing.recipe < other)
      }
    }
  } by {
    unseen_subtotal(evidence, catalog, other, evidence.readings.size)
  }
}

proof fn subtotals_are_in_order(evidence: Evidence, recipe: RecipeId, count: Int) {
  claim 0 <= evidence.lowest_subtotal(recipe, count) <= evidence.highest_subtotal(recipe, count)
}

spec fn Evidence.narrows_scores(self, earlier: Evidence) -> Bool {
  @criteria == earlier.criteria
    and @minimum == earlier.minimum
    and every source, reading in @readings { reading.narrows(earlier.readings[source]) }
}

spec fn Evidence.knows_same_scores(self, other: Evidence, recipe: RecipeId) -> Bool {
  @readings.size == other.readings.size and every source, reading in @readings {
    reading.knows(recipe) == other.readings[source].knows(recipe)
  }
}

spec fn Evidence.narrows_totals(self, earlier: Evidence) -> Bool {
  every recipe: RecipeId {
    earlier.lowest(recipe) <= @lowest(recipe)
      and @highest(recipe) <= earlier.highest(recipe)
      and if @knows_same_scores(earlier, recipe) { @lowest(recipe) == earlier.lowest(recipe) }
  }
}

proof fn subtotals_narrow(before: Evidence, after: Evidence, recipe: RecipeId, count: Int) {
  require after.narrows_scores(before), 0 <= count <= after.readings.size

  claim before.lowest_subtotal(recipe, count) <= after.lowest_subtotal(recipe, count)
  claim after.highest_subtotal(recipe, count) <= before.highest_subtotal(recipe, count)
  claim if after.knows_same_scores(before, recipe) {
    before.lowest_subtotal(recipe, count) == after.lowest_subtotal(recipe, count)
  }

  if count > 0 { subtotals_narrow(before, after, recipe, count - 1) }
}

proof fn totals_narrow(before: Evidence, after: Evidence) {
  require after.narrows_scores(before)

  claim after.narrows_totals(before)

  prove every recipe: RecipeId {
    before.lowest(recipe) <= after.lowest(recipe)
      and after.highest(recipe) <= before.highest(recipe)
      and if after.knows_same_scores(before, recipe) {
        after.lowest(recipe) == before.lowest(recipe)
      }
  } by {
    subtotals_narrow(before, after, recipe, after.readings.size)
  }
}

// Recipes that lack the same scores have bounds that are the same distance apart.
pub proof fn same_gaps_same_doubt(evidence: Evidence, first: RecipeId, second: RecipeId) {
  require every reading in evidence.readings { reading.knows(first) == reading.knows(second) }

  claim evidence.highest(first) - evidence.lowest(first)
    == evidence.highest(second) - evidence.lowest(second)
}

pub proof fn exact_means_no_gaps(evidence: Evidence, recipe: RecipeId) {
  claim evidence.is_exact(recipe) == every source, reading in evidence.readings {
    reading.knows(recipe) or not evidence.has_headroom(source)
  }
}

pub proof fn threshold_needs_headroom(evidence: Evidence) {
  claim evidence.highest_unseen() == 0
    or any source in 0..evidence.readings.size { evidence.has_headroom(source) }
}
