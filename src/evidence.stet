// All that the sources have said so far, and the bounds which that puts on each recipe's total.

import ./reading { Entry, Flaw, Reading, RecipeId, Score }

pub type Weight = u32

// How one ranking counts toward a total.
pub data Criterion {
  weight: Weight,
  max_score: Score,
  // Whether the ranking lists equal scores by rising id. If so, a search can stop inside a tie.
  ties_by_id: Bool = false,
}

pub type Diet = unchecked | passed | failed

// A recipe with a total, or with a bound on its total.
pub data Standing { recipe: RecipeId, total: Int }

// The order of the results: the higher total first, and then the smaller id.
pub fn outranks(a: Standing, b: Standing) -> Bool {
  a.total > b.total or (a.total == b.total and a.recipe < b.recipe)
}

pub type Evidence {
  pub readonly criteria: List<Criterion>,
  pub readonly readings: List<Reading>,
  // The recipes that some ranking has listed so far. All others are called unseen.
  pub readonly seen: Map<RecipeId, Diet>,
} where readings.size == criteria.size

pub fn Evidence.new(criteria: [Criterion]) -> Evidence {
  readings = criteria.map(criterion => Reading.new(criterion.max_score, criterion.ties_by_id))
  Evidence { criteria, readings, seen: Map() }
}

pub fn Evidence.add_entry(edit self, source: Size, entry: Entry) fails Flaw {
  @readings[source].add_entry(entry)
  if not @seen.has(entry.recipe) { @seen[entry.recipe] = :unchecked }
}

pub fn Evidence.finish(edit self, source: Size) { @readings[source].finish() }

pub fn Evidence.add_score(edit self, source: Size, recipe: RecipeId, score: Score) fails Flaw {
  require @seen.has(recipe)

  @readings[source].add_score(recipe, score)
}

pub fn Evidence.add_check(edit self, recipe: RecipeId, has_passed: Bool) {
  require @seen.has(recipe)

  @seen[recipe] = if has_passed { :passed } else { :failed }
}

// The lowest that the recipe's total can be.
pub fn Evidence.worst_case(self, recipe: RecipeId) -> Standing {
  var total = 0
  for source, reading in @readings { total += @points(source, reading.min_score(recipe)) }
  Standing { recipe, total }
}

// The highest that the recipe's total can be.
pub fn Evidence.best_case(self, recipe: RecipeId) -> Standing {
  var total = 0
  for source, reading in @readings { total += @points(source, reading.max_score(recipe)) }
  Standing { recipe, total }
}

// The highest that an unseen recipe's total can be.
pub fn Evidence.threshold(self) -> Int {
  var total = 0
  for source in 0..@readings.size { total += @headroom(source) }
  total
}

// The most that a score which isn't known yet can add to a total.
pub fn Evidence.headroom(self, source: Size) -> Int { @points(source, @readings[source].ceiling) }

fn Evidence.points(self, source: Size, score: Score) -> Int {
  Int(@criteria[source].weight) * Int(score)
}

pub fn Evidence.has_seen_all(self) -> Bool { @readings.all(reading => reading.is_finished) }

pub fn Evidence.outranks_unseen(self, standing: Standing) -> Bool {
  threshold = @threshold()
  if @has_seen_all() or standing.total > threshold { return true }

  // An unseen recipe might tie and have a smaller id, unless the rankings are past such ids. One of
  // them would be proof enough. But another could then list a smaller id, whose best case would tie
  // and put a position that was certain back in doubt.
  standing.total == threshold and threshold > 0 and @is_past(standing.recipe)
}

fn Evidence.is_past(self, recipe: RecipeId) -> Bool {
  for source, reading in @readings {
    if @headroom(source) > 0 and not reading.is_past(recipe) { return false }
  }

  true
}
