// Why a recipe that holds up the next position goes on doing so, until something is asked that
// bears on it.

part of evidence

// Whether the recipe has the highest best case after the leaders, but can't yet take that position.
pub spec fn Evidence.is_held_up_by(self, recipe: RecipeId, leaders: [RecipeId]) -> Bool {
  opaque

  @is_contender(recipe)
    and not leaders.has(recipe)
    and not @falls_short(recipe)
    and not (@has_passed(recipe) and @is_exact(recipe) and @could_clear_threshold(recipe))
    and every other: RecipeId {
      if @is_contender(other) and not leaders.has(other) { @is_no_better(other, recipe) }
    }
}

// Whether reading on in this ranking could neither move the recipe's bounds, nor bring the
// threshold below it.
pub spec fn Evidence.is_no_help(self, source: Int, recipe: RecipeId) -> Bool {
  opaque

  reading = @readings.get(source) else return true
  if @has_headroom(source) {
    reading.knows(recipe) and @could_clear_threshold(recipe)
  } else {
    @could_clear_threshold(recipe) or @highest_unseen() > 0 or reading.has_listed_up_to(recipe)
  }
}

// This is `is_safe_to_scan`, for a recipe at its best.
pub spec fn Evidence.lists_no_rival(self, source: Int, recipe: RecipeId) -> Bool {
  @has_headroom(source) or @highest_unseen() == 0 or @highest(recipe) > @highest_unseen()
}

spec fn Evidence.could_clear_threshold(self, recipe: RecipeId) -> Bool {
  @clears_threshold(recipe, @highest(recipe))
}

spec fn Evidence.is_no_better(self, other: RecipeId, recipe: RecipeId) -> Bool {
  @highest(other) < @highest(recipe) or (@highest(other) == @highest(recipe) and recipe <= other)
}

// Whether the recipe still holds up the next position, and no ranking has become a help.
pub spec fn Evidence.keeps_holdup(
  self,
  earlier: Evidence,
  recipe: RecipeId,
  leaders: [RecipeId],
) -> Bool {
  @is_held_up_by(recipe, leaders) and every source: Size {
    if earlier.is_no_help(source, recipe) { @is_no_help(source, recipe) }
  }
}

// Whether no ranking has been read any further, except perhaps one.
pub spec fn Evidence.has_only_scanned(self, earlier: Evidence, scanned: Size?) -> Bool {
  @readings.size == earlier.readings.size and every source, reading in @readings {
    source == scanned or reading.is_level_with(earlier.readings[source])
  }
}

// Whichever recipe took the next position would have to be sure of beating this one.
pub proof fn holdup_means_unsettled(
  evidence: Evidence,
  recipe: RecipeId,
  leaders: [RecipeId],
  wanted: Int,
) {
  require evidence.is_held_up_by(recipe, leaders)
  require evidence.proves_order(leaders), leaders.size < wanted

  claim not evidence.is_settled(wanted)

  prove every longer: List<RecipeId> { not evidence.settles(longer, wanted) } by {
    if evidence.settles(longer, wanted) {
      proved_orders_agree(evidence, leaders, longer, min(leaders.size, longer.size))
    }
  }
}

spec fn Evidence.has_same_bounds(self, earlier: Evidence, recipe: RecipeId) -> Bool {
  @narrows_scores(earlier) and every source, reading in @readings {
    @criteria[source].weight == 0
      or (reading.min_score(recipe) == earlier.readings[source].min_score(recipe)
        and reading.max_score(recipe) == earlier.readings[source].max_score(recipe))
  }
}

proof fn subtotals_stay(before: Evidence, after: Evidence, recipe: RecipeId, count: Int) {
  require after.has_same_bounds(before, recipe), 0 <= count <= after.readings.size

  claim after.lowest_subtotal(recipe, count) == before.lowest_subtotal(recipe, count)
  claim after.highest_subtotal(recipe, count) == before.highest_subtotal(recipe, count)

  if count > 0 { subtotals_stay(before, after, recipe, count - 1) }
}

proof fn headroom_stays(before: Evidence, after: Evidence, count: Int) {
  require after.narrows_scores(before), after.has_only_scanned(before, none)
  require 0 <= count <= after.readings.size

  claim after.total_headroom(count) == before.total_headroom(count)

  if count > 0 { headroom_stays(before, after, count - 1) }
}

// Whether the only news is a score or a verdict for this recipe, which was a contender.
pub spec fn Evidence.only_adds_to(self, earlier: Evidence, recipe: RecipeId) -> Bool {
  @narrows(earlier, recipe)
    and @has_only_scanned(earlier, none)
    and earlier.is_contender(recipe)
    and every other: RecipeId {
      other == recipe or @seen.get(other) == earlier.seen.get(other)
    }
}

pub proof fn answer_keeps_holdup(
  before: Evidence,
  after: Evidence,
  asked: RecipeId,
  recipe: RecipeId,
  leaders: [RecipeId],
) {
  require before.is_held_up_by(recipe, leaders), after.only_adds_to(before, asked), asked != recipe

  claim after.keeps_holdup(before, recipe, leaders)

  subtotals_stay(before, after, recipe, after.readings.size)
  headroom_stays(before, after, after.readings.size)
  prove after.could_clear_threshold(recipe) == before.could_clear_threshold(recipe)
}

// Whether the only news is this ranking's next entry, or its end if there's no entry.
pub spec fn Evidence.only_reads_on(self, earlier: Evidence, source: Size, next: Entry?) -> Bool {
  @narrows_scores(earlier)
    and @narrows_totals(earlier)
    and @has_same_verdicts(earlier)
    and source < @readings.size
    and not earlier.readings[source].is_finished
    and (every other, reading in @readings {
      other == source or identical(reading, earlier.readings[other])
    })
    and (every recipe: RecipeId {
      @seen.has(recipe) == (earlier.seen.has(recipe) or recipe == next?.recipe)
    })
    and if next is some(entry) {
      @readings[source].max_score(entry.recipe) < earlier.readings[source].ceiling
        or not earlier.readings[source].is_past(entry.recipe)
    }
}

pub proof fn scan_keeps_holdup(
  before: Evidence,
  after: Evidence,
  source: Size,
  next: Entry?,
  recipe: RecipeId,
  leaders: [RecipeId],
) {
  require before.is_held_up_by(recipe, leaders), after.only_reads_on(before, source, next)
  require before.is_no_help(source, recipe), before.lists_no_rival(source, recipe)

  claim after.keeps_holdup(before, recipe, leaders) and after.lists_no_rival(source, recipe)

  spec count = after.readings.size
  subtotals_stay(before, after, recipe, count)
  headroom_falls(before, after, count)
  prove if before.could_clear_threshold(recipe) { after.could_clear_threshold(recipe) }
  prove if after.could_clear_threshold(recipe) { before.could_clear_threshold(recipe) }

  // A new recipe starts at the threshold, and its entry either lowers it or has a larger id.
  if next is some(entry) and not before.seen.has(entry.recipe) {
    unseen_is_at_threshold(before, entry.recipe, count)
    subtotal_falls(before, after, entry.recipe, source, count)
    prove after.is_no_better(entry.recipe, recipe)
  }
}
