// The whole truth about a site, which a search never sees. The claims are stated against it, and
// nothing here is compiled.

import ./evidence { Criterion }
import ./protocol { Batch, GroupLookup, Lookup, Question, Reply, Request, Scan }
import ./reading { Entry, RecipeId, Score }

part proofs/catalog

pub spec data Catalog {
  criteria: List<Criterion>,
  // Each source's ranking, from top to bottom.
  rankings: List<List<Entry>>,
  // The recipes that suit the reader's diet.
  allowed: List<RecipeId>,
  // The lowest total that the reader will accept.
  minimum: Int,
}

pub spec fn Catalog.is_described_by(self, criteria: [Criterion]) -> Bool {
  @criteria == criteria
    and @rankings.size == criteria.size
    and every source, criterion in criteria {
      is_ranking(@rankings[source], criterion.max_score, criterion.ties_by_id)
    }
}

pub spec fn Catalog.lists(self, recipe: RecipeId) -> Bool {
  any ranking in @rankings { ranking.any(entry => entry.recipe == recipe) }
}

pub spec fn Catalog.total(self, recipe: RecipeId) -> Int { @subtotal(recipe, @criteria.size) }

pub spec fn Catalog.is_suitable(self, recipe: RecipeId) -> Bool {
  @lists(recipe) and @allowed.has(recipe)
}

pub spec fn Catalog.is_eligible(self, recipe: RecipeId) -> Bool {
  @is_suitable(recipe) and @total(recipe) >= @minimum
}

pub spec fn Catalog.prefers(self, first: RecipeId, second: RecipeId) -> Bool {
  @total(first) > @total(second) or (@total(first) == @total(second) and first < second)
}

// Whether this list is what scoring every recipe gives.
pub spec fn Catalog.has_answer(self, answer: [RecipeId]) -> Bool {
  (every recipe in answer { @is_eligible(recipe) })
    and (every recipe: RecipeId {
      if @is_eligible(recipe) { answer.has(recipe) }
    })
    and every later in 0..answer.size {
      every earlier in 0..later { @prefers(answer[earlier], answer[later]) }
    }
}

// Whether the site could give this reply. It may stay silent or leave out any recipes, and its
// batches may be of any size.
pub spec fn Catalog.may_reply(self, request: Request, reply: Reply) -> Bool {
  match (request, reply) {
    (_, :silence | :interrupted) => true
    (:scan(scan), :batch(batch)) =>
      @rankings.get(scan.source) is some(ranking) and is_part_of(batch, ranking, scan.offset)
    (:look_up(group), :scores(scores)) => @may_score(group, scores)
    (:check(recipes), :verdicts(verdicts)) => @may_judge(recipes, verdicts)
    else => false
  }
}

pub spec fn Catalog.may_score(self, group: GroupLookup, scores: [Score?]) -> Bool {
  @rankings.get(group.source) is some(ranking)
    and scores.size == group.recipes.size
    and every at, score in scores {
      score is none or score == score_in(ranking, group.recipes[at])
    }
}

pub spec fn Catalog.may_judge(self, recipes: [RecipeId], verdicts: [Bool?]) -> Bool {
  verdicts.size == recipes.size
    and every at, verdict in verdicts { verdict is none or verdict == @allowed.has(recipes[at]) }
}

// Whether the question is about a source, a position or a recipe that the site has.
pub spec fn Catalog.covers(self, question: Question) -> Bool {
  match question {
    :scan(scan) => @rankings.get(scan.source) is some(ranking) and scan.offset <= ranking.size
    :look_up(lookup) => lookup.source < @rankings.size and @lists(lookup.recipe)
    :check(recipe) => @lists(recipe)
  }
}

pub spec fn Catalog.covers_all(self, request: Request) -> Bool {
  match request {
    :scan(scan) => @covers(:scan(scan))
    :look_up(GroupLookup { source, recipes }) => source < @rankings.size
      and every recipe in recipes { @covers(:look_up(Lookup { source, recipe })) }
    :check(recipes) => every recipe in recipes { @covers(:check(recipe)) }
  }
}

// There are only so many things to ask of a site.
pub spec fn Catalog.questions(self) -> [Question] {
  opaque

  claim every question: Question {
    if @covers(question) { result.has(question) }
  }

  @scans_below(@rankings.size) + @rankings.flat_map(ranking => @questions_about(ranking))
}

pub spec fn is_part_of(batch: Batch, ranking: [Entry], offset: Int) -> Bool {
  (every at, entry in batch.entries { ranking.get(offset + at) == entry })
    and (not batch.is_last or ranking.size == offset + batch.entries.size)
}

// The weighted sum of a recipe's scores in the first `count` rankings.
pub spec fn Catalog.subtotal(self, recipe: RecipeId, count: Int) -> Int {
  claim result >= 0

  if not 0 < count <= min(@criteria.size, @rankings.size) { return 0 }
  last = count - 1
  @subtotal(recipe, last) + Int(@criteria[last].weight) * score_in(@rankings[last], recipe)
}

pub spec fn highest_total(criteria: [Criterion]) -> Int {
  criteria.sum(criterion => Int(criterion.weight) * Int(criterion.max_score))
}

// Scores never rise or pass the maximum, no recipe comes twice, and any promise about ties is kept.
pub spec fn is_ranking(ranking: [Entry], max_score: Int, ties_by_id: Bool) -> Bool {
  (every entry in ranking { entry.score <= max_score }) and is_in_order(ranking, ties_by_id)
}

pub spec fn is_in_order(ranking: [Entry], ties_by_id: Bool) -> Bool {
  every later in 0..ranking.size {
    every earlier in 0..later {
      ranking[earlier].score >= ranking[later].score
        and ranking[earlier].recipe != ranking[later].recipe
        and if ties_by_id and ranking[earlier].score == ranking[later].score {
          ranking[earlier].recipe < ranking[later].recipe
        }
    }
  }
}

pub spec fn score_in(ranking: [Entry], recipe: RecipeId) -> Int {
  at = ranking.find_where(entry => entry.recipe == recipe) else return 0
  ranking[at].score
}
