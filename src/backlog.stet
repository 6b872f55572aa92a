// Fills a group call with the recipes that are likeliest to need the same answer soon, which are
// those with the highest best cases. Each source's lookups have a backlog, and so do the checks.

import ./evidence { Evidence, Standing }
import ./protocol { Limit, is_group }
import ./queue { Queue }
import ./reading { RecipeId }

pub type Backlog {
  limit: Limit,
  queue: Queue,
  // The recipes that this page has taken from the queue, whether or not they got an answer.
  taken: List<RecipeId> = [],
}

pub fn Backlog.new(limit: Limit) -> Backlog { Backlog { limit, queue: Queue.new() } }

// Single calls have no room to fill, so their backlog needn't be kept up.
pub fn Backlog.is_used(self) -> Bool { @limit > 1 }

// Call this each time that a recipe which lacks this backlog's answer gains a score.
pub fn Backlog.update(edit self, evidence: Evidence, recipe: RecipeId) {
  @queue.update(evidence, recipe)
}

pub fn Backlog.restore(edit self, evidence: Evidence, lacks_answer: pure fn(RecipeId) -> Bool) {
  for recipe in @taken {
    if lacks_answer(recipe) { @queue.restore(evidence, recipe) }
  }

  @taken.clear()
}

pub fn Backlog.group_with(
  edit self,
  evidence: Evidence,
  first: RecipeId,
  may_name: pure fn(RecipeId) -> Bool,
) -> List<RecipeId> {
  claim is_group(result) and result.size <= @limit and result[0] == first
  claim every recipe in result {
    recipe == first or (may_name(recipe) and not evidence.falls_short(recipe))
  }

  var group: List<RecipeId> = [first]
  for _ in 0..evidence.seen.size {
    invariant every named in group {
      named == first
        or (may_name(named) and not evidence.falls_short(named) and @queue.removed.has(named))
    }

    if group.size == @limit { break }
    Standing { recipe, total } = @queue.leader(evidence) else break
    if total < evidence.minimum { break }
    @queue.remove(recipe)
    @taken.push(recipe)
    if recipe != first and may_name(recipe) { group.push(recipe) }
  }

  group
}
