// What has been read from one ranking, and the bounds which that puts on each recipe's score there.

import ./catalog { is_in_order, is_ranking, score_in }

pub type RecipeId = Int
pub type Score = u32

pub data Entry { recipe: RecipeId, score: Score }

// Something that a source said, which can't be true of a ranking that keeps still.
pub type Flaw =
  // A score is above the source's maximum, or a recipe belongs before one that was listed first.
  | out_of_order
  // The ranking listed a recipe twice.
  | repeated
  // A lookup and the ranking gave a recipe different scores.
  | changed
  // The ranking went past the score that a lookup gave, or ended, without listing that recipe.
  | skipped

pub data Conflict { recipe: RecipeId, flaw: Flaw }

type Known { score: Score, is_listed: Bool }

pub type Reading {
  // How many entries have been read from the top of the ranking.
  pub readonly depth: Size,
  // No entry that's still unread scores more than this.
  pub readonly ceiling: Score,
  pub readonly is_finished: Bool,
  known: Map<RecipeId, Known>,
  ties_by_id: Bool,
  last_recipe: RecipeId? = none,
  // The entries that lookups have said are still to come, with the one that's due first on top.
  promised: Heap<Entry> = Heap(),
}
  claim if @is_finished { @ceiling == 0 }
  // No score counts toward a total unless the ranking has listed it, or still could.
  claim every recipe, known in @known {
    known.is_listed or known.score == 0 or @may_come_later(Entry { recipe, score: known.score })
  }
  claim holds_promises(@promised, @known)
  claim if @promised.peek() is some(due) { @known.get(due.recipe)?.is_listed == false }

pub fn Reading.new(max_score: Score, ties_by_id: Bool) -> Reading {
  claim every ranking: List<Entry> {
    if is_ranking(ranking, max_score, ties_by_id) { result.agrees_with(ranking) }
  }

  claim every recipe: RecipeId { not result.knows(recipe) }

  Reading { depth: 0, ceiling: max_score, is_finished: false, known: Map(), ties_by_id }
}

pub fn Reading.knows(self, recipe: RecipeId) -> Bool { @known.has(recipe) }

// A recipe that the ranking leaves out scores 0.
pub fn Reading.min_score(self, recipe: RecipeId) -> Score { @known.get(recipe)?.score else 0 }

pub fn Reading.max_score(self, recipe: RecipeId) -> Score {
  @known.get(recipe)?.score else @ceiling
}

// Whether every unread entry that scores as much as the ceiling has a larger id than this recipe.
pub fn Reading.is_past(self, recipe: RecipeId) -> Bool {
  @ties_by_id and @last_recipe is some(last) and recipe <= last
}

// Whether every unread entry has a larger id than this recipe, whatever its score.
pub fn Reading.has_listed_up_to(self, recipe: RecipeId) -> Bool {
  @is_finished or (@ceiling == 0 and @is_past(recipe))
}

// Takes in the ranking's next entry.
pub fn Reading.add_entry(edit self, entry: Entry) fails Conflict {
  claim every ranking: List<Entry> {
    if (old self).agrees_with(ranking) and ranking.get(old @depth) == entry {
      succeeds and @agrees_with(ranking)
    }
  }

  claim @narrows(old self)
  claim if succeeds { @depth == old @depth + 1 }
  claim every recipe: RecipeId {
    @knows(recipe) == ((old self).knows(recipe) or (succeeds and recipe == entry.recipe))
  }

  Entry { recipe, score } = entry
  if @known.get(recipe) is some(known) {
    if known.is_listed { fail Conflict { recipe, flaw: :repeated } }
    if known.score != score { fail Conflict { recipe, flaw: :changed } }
  }

  if @is_too_late_for(entry) { fail Conflict { recipe, flaw: :out_of_order } }
  if @promised.peek() is some(due) and comes_before(due, entry) {
    if due.score > score or @ties_by_id { fail Conflict { recipe: due.recipe, flaw: :skipped } }
  }

  @known[recipe] = Known { score, is_listed: true }
  @depth += 1
  @ceiling = score
  @last_recipe = recipe
  drop_kept_promises(edit @promised, @known)
}

// Takes in the news that the ranking has no more entries.
pub fn Reading.finish(edit self) fails Conflict {
  claim every ranking: List<Entry> {
    if (old self).agrees_with(ranking) and ranking.size == old @depth {
      succeeds and @agrees_with(ranking)
    }
  }

  claim if succeeds { @is_finished }

  if @promised.peek() is some(due) { fail Conflict { recipe: due.recipe, flaw: :skipped } }
  @is_finished = true
  @ceiling = 0
}

// Takes in the answer to a lookup.
pub fn Reading.add_score(edit self, recipe: RecipeId, score: Score) fails Conflict {
  claim every ranking: List<Entry> {
    if (old self).agrees_with(ranking) and score == score_in(ranking, recipe) {
      succeeds and @agrees_with(ranking)
    }
  }

  claim @narrows(old self)
  claim every other: RecipeId { other == recipe or @knows(other) == (old self).knows(other) }

  if @known.get(recipe) is some(known) {
    if known.score != score { fail Conflict { recipe, flaw: :changed } }
    return
  }

  // A score of 0 promises nothing, since the ranking may leave that recipe out.
  if score > 0 {
    entry = Entry { recipe, score }
    if @is_too_late_for(entry) { fail Conflict { recipe, flaw: :out_of_order } }
    @promised.push(entry, comes_before)
  }

  @known[recipe] = Known { score, is_listed: false }
}

fn Reading.is_too_late_for(self, entry: Entry) -> Bool {
  entry.score > @ceiling or (entry.score == @ceiling and @is_past(entry.recipe))
}

fn comes_before(a: Entry, b: Entry) -> Bool {
  a.score > b.score or (a.score == b.score and a.recipe < b.recipe)
}

// A promise that has been kept stays in the heap until it reaches the top.
fn drop_kept_promises(edit promised: Heap<Entry>, known: Map<RecipeId, Known>) {
  proved require holds_promises(promised, known)

  claim holds_promises(promised, known)
  claim if promised.peek() is some(due) { known.get(due.recipe)?.is_listed == false }

  while promised.peek() is some(due) and known[due.recipe].is_listed {
    decreases promised.size

    promised.pop(comes_before)
  }
}

// Whether the heap has only known scores above 0, including each one that hasn't been listed.
spec fn holds_promises(promised: Heap<Entry>, known: Map<RecipeId, Known>) -> Bool {
  entries = promised.items()
  is_heap(entries, comes_before)
    and (every entry in entries {
      entry.score > 0 and known.get(entry.recipe)?.score == entry.score
    })
    and every recipe, each in known {
      each.is_listed or each.score == 0 or entries.has(Entry { recipe, score: each.score })
    }
}

// Whether all that was known earlier still is, so that no score's bounds have widened.
pub spec fn Reading.narrows(self, earlier: Reading) -> Bool {
  @ceiling <= earlier.ceiling
    and (@is_finished or not earlier.is_finished)
    and every recipe: RecipeId {
      earlier.min_score(recipe) <= @min_score(recipe)
        and @max_score(recipe) <= earlier.max_score(recipe)
        and (@knows(recipe) or not earlier.knows(recipe))
        and if @ceiling == earlier.ceiling and earlier.is_past(recipe) { @is_past(recipe) }
    }
}

// Whether the two have been read to the same point.
pub spec fn Reading.is_level_with(self, other: Reading) -> Bool {
  @ceiling == other.ceiling
    and @is_finished == other.is_finished
    and @ties_by_id == other.ties_by_id
    and @last_recipe == other.last_recipe
}

// Whether all that has been taken in is true of this ranking.
pub spec fn Reading.agrees_with(self, ranking: [Entry]) -> Bool {
  is_in_order(ranking, @ties_by_id)
    and @depth <= ranking.size
    and (not @is_finished or @depth == ranking.size)
    and (every at in 0..@depth { @known.get(ranking[at].recipe)?.is_listed == true })
    and (every recipe, known in @known { known.score == score_in(ranking, recipe) })
    and every at in @depth..ranking.size { @may_come_later(ranking[at]) }
}

spec fn Reading.may_come_later(self, entry: Entry) -> Bool {
  entry.score <= @ceiling
    and not (entry.score == @ceiling and @is_past(entry.recipe))
    and not (@known.get(entry.recipe) is some(known) and known.is_listed)
}

pub proof fn bounds_hold(reading: Reading, ranking: [Entry], recipe: RecipeId) {
  require reading.agrees_with(ranking)

  spec score = score_in(ranking, recipe)
  claim reading.min_score(recipe) <= score <= reading.max_score(recipe)
  claim if not reading.knows(recipe) and reading.is_past(recipe) and reading.ceiling > 0 {
    score < reading.ceiling
  }

  claim if reading.has_listed_up_to(recipe) and ranking.any(entry => entry.recipe == recipe) {
    reading.knows(recipe)
  }
}
