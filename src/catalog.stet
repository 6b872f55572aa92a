// The whole truth about a site, which a search never sees. The claims are stated against it, and
// nothing here is compiled.

import ./reading { Entry, RecipeId }

// Scores never rise or pass the maximum, no recipe comes twice, and any promise about ties is kept.
pub spec fn is_ranking(ranking: [Entry], max_score: Int, ties_by_id: Bool) -> Bool {
  (every entry in ranking { entry.score <= max_score }) and is_in_order(ranking, ties_by_id)
}

pub spec fn is_in_order(ranking: [Entry], ties_by_id: Bool) -> Bool {
  every later in 0..ranking.size {
    every earlier in 0..later {
      ranking[earlier].score >= ranking[later].score
        and ranking[earlier].recipe != ranking[later].recipe
        and if ties_by_id and ranking[earlier].score == ranking[later].score {
          ranking[earlier].recipe < ranking[later].recipe
        }
    }
  }
}

pub spec fn score_in(ranking: [Entry], recipe: RecipeId) -> Int {
  at = ranking.find_where(entry => entry.recipe == recipe) else return 0
  ranking[at].score
}
