// What has been read from one ranking, and the bounds which that puts on each recipe's score there.

pub type RecipeId = Int
pub type Score = u32

pub data Entry { recipe: RecipeId, score: Score }

// Something that a source said, which can't be true of a ranking that keeps still.
pub type Flaw =
  // A score is above the source's maximum, or a recipe belongs before one that was listed first.
  | out_of_order
  // The ranking listed a recipe twice.
  | repeated
  // A lookup and the ranking gave a recipe different scores.
  | changed

type Known { score: Score, is_listed: Bool }

pub type Reading {
  // How many entries have been read from the top of the ranking.
  pub readonly depth: Size,
  // No entry that's still unread scores more than this.
  pub readonly ceiling: Score,
  pub readonly is_finished: Bool,
  known: Map<RecipeId, Known>,
  ties_by_id: Bool,
  last_recipe: RecipeId? = none,
}

pub fn Reading.new(max_score: Score, ties_by_id: Bool) -> Reading {
  Reading { depth: 0, ceiling: max_score, is_finished: false, known: Map(), ties_by_id }
}

pub fn Reading.knows(self, recipe: RecipeId) -> Bool { @known.has(recipe) }

// A recipe that the ranking leaves out scores 0.
pub fn Reading.min_score(self, recipe: RecipeId) -> Score { @known.get(recipe)?.score else 0 }

pub fn Reading.max_score(self, recipe: RecipeId) -> Score {
  @known.get(recipe)?.score else @ceiling
}

// Whether every unread entry that scores as much as the ceiling has a larger id than this recipe.
pub fn Reading.is_past(self, recipe: RecipeId) -> Bool {
  @ties_by_id and @last_recipe is some(last) and recipe <= last
}

// Takes in the ranking's next entry.
pub fn Reading.add_entry(edit self, entry: Entry) fails Flaw {
  if @known.get(entry.recipe) is some(known) {
    if known.is_listed { fail :repeated }
    if known.score != entry.score { fail :changed }
  }

  if entry.score > @ceiling { fail :out_of_order }
  if entry.score == @ceiling and @is_past(entry.recipe) { fail :out_of_order }

  @known[entry.recipe] = Known { score: entry.score, is_listed: true }
  @depth += 1
  @ceiling = entry.score
  @last_recipe = entry.recipe
}

// Takes in the news that the ranking has no more entries.
pub fn Reading.finish(edit self) {
  @is_finished = true
  @ceiling = 0
}

// Takes in the answer to a lookup.
pub fn Reading.add_score(edit self, recipe: RecipeId, score: Score) fails Flaw {
  if @known.get(recipe) is some(known) {
    if known.score != score { fail :changed }
    return
  }

  if score > @ceiling { fail :out_of_order }
  @known[recipe] = Known { score, is_listed: false }
}
