import ./evidence { Criterion }
import ./reading { Conflict, Entry }

type Source = Int where 0 <= it < 3
type Recipe = Int where 0 <= it < 6
type Drop = u32 where it <= 3

// A drop is how far a score lies below its ranking's ceiling.
type Step =
  | scan(Source, Recipe, Drop)
  | look_up(Source, Recipe, Drop)
  | remove(Recipe)
  | restore(Recipe)

test "the leader is the one that a search of every recipe finds" (steps: List<Step>) {
  var evidence = Evidence.new([u32(1), 2, 3].map(weight => Criterion { weight, max_score: 20 }))
  var queue = Queue.new(), removed = Set<RecipeId>()
  for step in steps {
    match step {
      :scan(source, recipe, drop) | :look_up(source, recipe, drop) => {
        if evidence.readings[source].knows(recipe) { continue }
        score = evidence.readings[source].ceiling.saturating_sub(drop)
        if step is :look_up(_, _, _) and evidence.seen.has(recipe) {
          evidence.add_score(source, recipe, score)
        } else {
          // An entry that skips a recipe is refused, so it never reaches the queue.
          entry = Entry { recipe, score }
          evidence.add_entry(source, entry) catch Conflict { flaw: :skipped, .. } { continue }
        }

        queue.update(evidence, recipe)
      }
      :remove(recipe) => {
        queue.remove(recipe)
        removed.add(recipe)
      }
      :restore(recipe) => if evidence.seen.has(recipe) {
        queue.restore(evidence, recipe)
        removed.swap_remove(recipe)
      }
    }

    contenders = evidence.seen.keys().filter(recipe => not removed.has(recipe))
    standings = contenders.map(recipe => evidence.best_case(recipe))
    best = standings.sorted_by(standing => (-standing.total, standing.recipe)).first()
    expect queue.leader(evidence) == best
  }
}
