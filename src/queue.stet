// Finds the contender with the highest best case, as the bounds fall.
//
// One scan lowers the best case of every recipe that lacks that ranking's score, so a single heap
// would need constant repair. But recipes that lack the same scores all fall by the same amount. So
// each such group has a heap of its own, ordered by worst case, and a scan never reorders it.

import ./evidence { Evidence, Standing, outranks }
import ./reading { RecipeId }

// Whether each ranking's score is known.
type Pattern = List<Bool>

pub type Queue {
  // A recipe that joins a new group stays in its old one too, until it reaches the top there.
  groups: Map<Pattern, Heap<Standing>>,
  removed: Set<RecipeId>,
}

pub fn Queue.new() -> Queue { Queue { groups: Map(), removed: Set() } }

// Call this each time that the evidence gains one of the recipe's scores.
pub fn Queue.update(edit self, evidence: Evidence, recipe: RecipeId) {
  if @removed.has(recipe) { return }
  pattern = evidence.readings.map(reading => reading.knows(recipe))
  @groups.get_or_insert(pattern, Heap()).push(evidence.worst_case(recipe), outranks)
}

pub fn Queue.remove(edit self, recipe: RecipeId) { @removed.add(recipe) }

pub fn Queue.restore(edit self, evidence: Evidence, recipe: RecipeId) {
  @removed.swap_remove(recipe)
  @update(evidence, recipe)
}

// Returns the highest best case of any recipe in the queue.
pub fn Queue.leader(edit self, evidence: Evidence) -> Standing? {
  var leader: Standing? = none
  for index in reverse 0..@groups.size {
    recipe = @top_of_group(index, evidence) else {
      _ = @groups.swap_remove(copy @groups.key_at(index))
      continue
    }

    standing = evidence.best_case(recipe)
    if leader is some(other) and outranks(other, standing) { continue }
    leader = standing
  }

  leader
}

fn Queue.top_of_group(edit self, index: Size, evidence: Evidence) -> RecipeId? {
  loop {
    recipe = (try @groups.value_at(index).peek()).recipe
    if not @removed.has(recipe) and fits(@groups.key_at(index), evidence, recipe) { return recipe }
    @groups.value_at(index).pop(outranks)
  }
}

fn fits(pattern: [Bool], evidence: Evidence, recipe: RecipeId) -> Bool {
  for source, is_known in pattern {
    if evidence.readings[source].knows(recipe) != is_known { return false }
  }

  true
}
