// All that the sources have said so far, and the bounds which that puts on each recipe's total.

import ./catalog { Catalog, score_in }
import ./protocol { GroupLookup, Question, Request }
import ./reading { Conflict, Entry, Reading, RecipeId, Score, bounds_hold }

part proofs/evidence, proofs/holdup, proofs/order

pub type Weight = u32

// How one ranking counts toward a total.
pub data Criterion {
  weight: Weight,
  max_score: Score,
  // Whether the ranking lists equal scores by rising id. If so, a search can stop inside a tie.
  ties_by_id: Bool = false,
}

pub type Diet = unchecked | passed | failed

// A recipe with a total, or with a bound on its total.
pub data Standing { recipe: RecipeId, total: Int }

// The order of the results: the higher total first, and then the smaller id.
pub fn outranks(a: Standing, b: Standing) -> Bool {
  a.total > b.total or (a.total == b.total and a.recipe < b.recipe)
}

pub type Evidence {
  pub readonly criteria: List<Criterion>,
  // A recipe whose total is below this isn't among the results.
  pub readonly minimum: Int,
  pub readonly readings: List<Reading>,
  // The recipes that some ranking has listed so far. All others are called unseen.
  pub readonly seen: Map<RecipeId, Diet>,
} where readings.size == criteria.size
  claim every reading in @readings {
    every recipe: RecipeId {
      if reading.knows(recipe) { @seen.has(recipe) }
    }
  }

pub fn Evidence.new(criteria: [Criterion], minimum: Int = 0) -> Evidence {
  claim result.seen.is_empty()
  claim every catalog: Catalog {
    if catalog.is_described_by(criteria) and catalog.minimum == minimum {
      result.agrees_with(catalog)
    }
  }

  readings = criteria.map(criterion => Reading.new(criterion.max_score, criterion.ties_by_id))
  Evidence { criteria, minimum, readings, seen: Map() }
}

pub fn Evidence.add_entry(edit self, source: Size, entry: Entry) fails Conflict {
  claim every catalog: Catalog {
    if (old self).agrees_with(catalog)
        and catalog.rankings[source].get(old @readings[source].depth) == entry {
      succeeds and @agrees_with(catalog)
    }
  }

  claim if succeeds { @readings[source].depth == old @readings[source].depth + 1 }
  claim every recipe: RecipeId { @has_passed(recipe) == (old self).has_passed(recipe) }

  claim every question: Question {
    if (old self).answers(question) { @answers(question) }
  }

  claim if fails { identical(self, old self) }
  claim if succeeds {
    @narrows(old self, if old @readings[source].knows(entry.recipe) { none } else { entry.recipe })
  }

  claim @has_same_verdicts(old self)
  claim every leaders: List<RecipeId> {
    if (old self).proves_order(leaders) and (old self).is_safe_to_scan(source, leaders) {
      @proves_order(leaders) and @is_safe_to_scan(source, leaders)
    }
  }

  @readings[source].add_entry(entry)
  if not @seen.has(entry.recipe) { @seen[entry.recipe] = :unchecked }
  proof totals_narrow(old self, self)
  proof entry_keeps_order(old self, self, source, entry)
}

pub fn Evidence.finish(edit self, source: Size) fails Conflict {
  claim every catalog: Catalog {
    if (old self).agrees_with(catalog)
        and catalog.rankings[source].size == old @readings[source].depth {
      succeeds and @agrees_with(catalog)
    }
  }

  claim if succeeds { @narrows(old self, none) } else { identical(self, old self) }

  claim @keeps_order(old self)

  @readings[source].finish()
  proof order_is_kept(old self, self)
}

pub fn Evidence.add_score(edit self, source: Size, recipe: RecipeId, score: Score) fails Conflict {
  require @seen.has(recipe)

  claim every catalog: Catalog {
    if (old self).agrees_with(catalog) and score == score_in(catalog.rankings[source], recipe) {
      succeeds and @agrees_with(catalog)
    }
  }

  claim if succeeds { @narrows(old self, recipe) } else { identical(self, old self) }

  claim @keeps_order(old self)

  @readings[source].add_score(recipe, score)
  proof totals_narrow(old self, self)
  proof order_is_kept(old self, self)
}

pub fn Evidence.add_check(edit self, recipe: RecipeId, has_passed: Bool) {
  require @seen.has(recipe)

  claim every catalog: Catalog {
    if (old self).agrees_with(catalog) and has_passed == catalog.allowed.has(recipe) {
      @agrees_with(catalog)
    }
  }

  claim every other: RecipeId {
    @has_passed(other) == if other == recipe { has_passed } else { (old self).has_passed(other) }
  }

  claim @narrows(old self, none)

  claim if (old @seen).get(recipe) == :unchecked { @keeps_order(old self) }

  @seen[recipe] = if has_passed { :passed } else { :failed }
}

// The lowest that the recipe's total can be.
pub fn Evidence.worst_case(self, recipe: RecipeId) -> Standing {
  claim result.recipe == recipe and result.total == @lowest(recipe)
  claim every catalog: Catalog {
    if @agrees_with(catalog) { result.total <= catalog.total(recipe) }
  }

  var total = 0
  for source, reading in @readings {
    invariant every catalog: Catalog {
      if @agrees_with(catalog) { total <= catalog.subtotal(recipe, source) }
    }

    total += @points(source, reading.min_score(recipe))
  }

  Standing { recipe, total }
}

// The highest that the recipe's total can be.
pub fn Evidence.best_case(self, recipe: RecipeId) -> Standing {
  claim result.recipe == recipe and result.total == @highest(recipe)
  claim every catalog: Catalog {
    if @agrees_with(catalog) { result.total >= catalog.total(recipe) }
  }

  var total = 0
  for source, reading in @readings {
    invariant every catalog: Catalog {
      if @agrees_with(catalog) { total >= catalog.subtotal(recipe, source) }
    }

    total += @points(source, reading.max_score(recipe))
  }

  Standing { recipe, total }
}

// The highest that an unseen recipe's total can be.
pub fn Evidence.threshold(self) -> Int {
  claim result == @highest_unseen()

  var total = 0
  for source in 0..@readings.size { total += @headroom(source) }

  total
}

// The most that a score which isn't known yet can add to a total.
pub fn Evidence.headroom(self, source: Size) -> Int { @points(source, @readings[source].ceiling) }

fn Evidence.points(self, source: Size, score: Score) -> Int {
  Int(@criteria[source].weight) * Int(score)
}

pub fn Evidence.has_seen_all(self) -> Bool { @readings.all(reading => reading.is_finished) }

// Whether no unseen recipe can be among the results.
pub fn Evidence.has_seen_enough(self) -> Bool {
  claim result == @rules_out_unseen()

  @has_seen_all() or @threshold() < @minimum
}

pub fn Evidence.outranks_unseen(self, standing: Standing) -> Bool {
  claim if result { @is_safe_from_unseen(standing) }
  claim result == @clears_threshold(standing.recipe, standing.total)

  threshold = @threshold()
  proof unseen_are_outranked(self, standing)
  if @has_seen_all() or standing.total > threshold { return true }
  if standing.total < threshold { return false }

  // Any ranking, even one with no weight, could still list a recipe whose total is 0.
  if threshold == 0 {
    return @readings.all(reading => reading.has_listed_up_to(standing.recipe))
  }

  // An unseen recipe might tie and have a smaller id, unless the rankings are past such ids. One of
  // them would be proof enough. But another could then list a smaller id, whose best case would tie
  // and put a position that was certain back in doubt.
  @is_past(standing.recipe)
}

fn Evidence.is_past(self, recipe: RecipeId) -> Bool {
  claim result == @has_read_past(recipe)

  for source, reading in @readings {
    if @headroom(source) > 0 and not reading.is_past(recipe) { return false }
  }

  true
}

pub spec fn Evidence.has_passed(self, recipe: RecipeId) -> Bool { @seen.get(recipe) == :passed }

// A recipe's total if each score that isn't known is 0.
pub spec fn Evidence.lowest(self, recipe: RecipeId) -> Int {
  @lowest_subtotal(recipe, @readings.size)
}

// A recipe's total if each score that isn't known is at its ranking's ceiling.
pub spec fn Evidence.highest(self, recipe: RecipeId) -> Int {
  claim result >= @lowest(recipe) by { subtotals_are_in_order(self, recipe, @readings.size) }

  @highest_subtotal(recipe, @readings.size)
}

pub spec fn Evidence.highest_unseen(self) -> Int { @total_headroom(@readings.size) }

pub spec fn Evidence.is_best_case(self, standing: Standing) -> Bool {
  standing.total == @highest(standing.recipe)
}

pub spec fn Evidence.is_exact(self, recipe: RecipeId) -> Bool {
  @lowest(recipe) == @highest(recipe)
}

// Whether the recipe has been seen, and hasn't failed its dietary check.
pub spec fn Evidence.is_contender(self, recipe: RecipeId) -> Bool {
  @seen.get(recipe) is some(diet) and diet != :failed
}

// Whether the recipe is below the minimum even at its best.
pub spec fn Evidence.falls_short(self, recipe: RecipeId) -> Bool { @highest(recipe) < @minimum }

// Whether every unseen recipe falls short, if there can be any.
pub spec fn Evidence.rules_out_unseen(self) -> Bool {
  (every reading in @readings { reading.is_finished }) or @highest_unseen() < @minimum
}

// Whether every recipe that could reach the minimum has been seen and checked.
pub spec fn Evidence.has_found_all(self) -> Bool {
  @rules_out_unseen() and every recipe, diet in @seen { diet != :unchecked or @falls_short(recipe) }
}

// Whether the answer could be about a recipe that may yet reach the minimum.
pub spec fn Evidence.could_use(self, question: Question) -> Bool {
  match question {
    :scan(scan) => not @rules_out_unseen() or any recipe: RecipeId {
      @is_contender(recipe)
        and not @falls_short(recipe)
        and @readings.get(scan.source) is some(reading)
        and not reading.knows(recipe)
    }
    :look_up(lookup) => not @falls_short(lookup.recipe)
    :check(recipe) => not @falls_short(recipe)
  }
}

pub spec fn Evidence.could_use_all(self, request: Request) -> Bool {
  match request {
    :scan(scan) => @could_use(:scan(scan))
    :look_up(GroupLookup { recipes, .. }) | :check(recipes) => every recipe in recipes {
      not @falls_short(recipe)
    }
  }
}

// Whether the first recipe at its worst ranks above the second at its best.
pub spec fn Evidence.surely_beats(self, first: RecipeId, second: RecipeId) -> Bool {
  @lowest(first) > @highest(second) or (@lowest(first) == @highest(second) and first < second)
}

// Whether the rankings have been read far enough to put this total above every unseen recipe.
pub spec fn Evidence.clears_threshold(self, recipe: RecipeId, total: Int) -> Bool {
  threshold = @highest_unseen()
  (every reading in @readings { reading.is_finished })
    or total > threshold
    or (total == threshold and @wins_unseen_ties(recipe))
}

// Whether the bounds show that the answer begins with these recipes, in this order.
pub spec fn Evidence.proves_order(self, leaders: [RecipeId]) -> Bool {
  (every leader in leaders {
    @has_passed(leader)
      and @lowest(leader) >= @minimum
      and @clears_threshold(leader, @lowest(leader))
  })
    and (every later in 0..leaders.size {
      every earlier in 0..later { @surely_beats(leaders[earlier], leaders[later]) }
    })
    and every leader in leaders {
      every other: RecipeId {
        if @is_contender(other) and not leaders.has(other) { @surely_beats(leader, other) }
      }
    }
}

// Whether these recipes' positions and totals are all known, and they either fill the first
// `wanted` positions or are all that there is.
pub spec fn Evidence.settles(self, leaders: [RecipeId], wanted: Int) -> Bool {
  is_everything = @rules_out_unseen() and every other: RecipeId {
    if @is_contender(other) and not @falls_short(other) { leaders.has(other) }
  }

  @proves_order(leaders)
    and (every leader in leaders { @is_exact(leader) })
    and (leaders.size >= wanted or is_everything)
}

pub spec fn Evidence.is_settled(self, wanted: Int) -> Bool {
  any leaders: List<RecipeId> { @settles(leaders, wanted) }
}

// Whether every position that was proved earlier still is.
pub spec fn Evidence.keeps_order(self, earlier: Evidence) -> Bool {
  every leaders: List<RecipeId> {
    if earlier.proves_order(leaders) { @proves_order(leaders) }
  }
}

// A ranking with no headroom could list a new recipe whose best case is the threshold, which would
// put a leader with that total back in doubt. At 0, each ranking is already past the leaders' ids.
pub spec fn Evidence.is_safe_to_scan(self, source: Size, leaders: [RecipeId]) -> Bool {
  @readings.get(source) is some(reading)
    and not reading.is_finished
    and (@has_headroom(source)
      or @highest_unseen() == 0
      or every leader in leaders { @lowest(leader) > @highest_unseen() })
}

pub spec fn Evidence.has_headroom(self, source: Int) -> Bool {
  0 <= source < @readings.size and @criteria[source].weight > 0 and @readings[source].ceiling > 0
}

pub spec fn Evidence.has_same_verdicts(self, other: Evidence) -> Bool {
  every recipe: RecipeId {
    (@seen.get(recipe) else :unchecked) == (other.seen.get(recipe) else :unchecked)
  }
}

// Whether no total's bounds have widened, and no recipe but `changed` has gained a score.
pub spec fn Evidence.narrows(self, earlier: Evidence, changed: RecipeId?) -> Bool {
  @narrows_scores(earlier) and @narrows_totals(earlier) and every recipe: RecipeId {
    if recipe == changed {
      @seen.has(recipe)
    } else {
      @seen.has(recipe) == earlier.seen.has(recipe) and @knows_same_scores(earlier, recipe)
    }
  }
}

// Whether the question is for something that a source has already said. A ranking that has ended
// has given every score.
pub spec fn Evidence.answers(self, question: Question) -> Bool {
  match question {
    :scan(scan) => @readings.get(scan.source) is some(reading)
      and (reading.is_finished or scan.offset < reading.depth)
    :look_up(lookup) => @readings.get(lookup.source) is some(reading)
      and (reading.is_finished or reading.knows(lookup.recipe))
    :check(recipe) => @seen.get(recipe) is some(diet) and diet != :unchecked
  }
}

// Whether all that has been taken in is true of this catalog.
pub spec fn Evidence.agrees_with(self, catalog: Catalog) -> Bool {
  catalog.criteria == @criteria
    and catalog.minimum == @minimum
    and catalog.rankings.size == @readings.size
    and (every source, reading in @readings { reading.agrees_with(catalog.rankings[source]) })
    and every recipe, diet in @seen {
      catalog.lists(recipe)
        and (diet == :unchecked or (diet == :passed) == catalog.allowed.has(recipe))
    }
}

// Whether the standing beats every unseen recipe, in any catalog that the evidence leaves possible.
pub spec fn Evidence.is_safe_from_unseen(self, standing: Standing) -> Bool {
  every catalog: Catalog {
    every other: RecipeId {
      if @agrees_with(catalog) and catalog.lists(other) and not @seen.has(other) {
        catalog.total(other) < standing.total
          or (catalog.total(other) == standing.total and standing.recipe < other)
      }
    }
  }
}
