// What a search asks of its caller, and what the caller replies. Sources are numbered from 0.

import ./reading { Entry, RecipeId, Score }

// Asks for the entries of a ranking that follow its first `offset`. The source chooses how many.
pub data Scan { source: Size, offset: Size }

// Asks for one recipe's score, which is 0 if the ranking leaves it out.
pub data Lookup { source: Size, recipe: RecipeId }

// One thing that a search may need to know.
pub type Question = scan(Scan) | look_up(Lookup) | check(RecipeId)

// What a lookup or a check asks of each recipe that it names.
pub type Topic = score_in(Size) | verdict

pub fn Topic.about(self, recipe: RecipeId) -> Question {
  match self {
    :score_in(source) => :look_up(Lookup { source, recipe })
    :verdict => :check(recipe)
  }
}

// Asks one source for the scores of these recipes.
pub data GroupLookup { source: Size, recipes: List<RecipeId> }

// One call to a source. A single lookup or check is a group of one.
pub type Request = scan(Scan) | look_up(GroupLookup) | check(List<RecipeId>)

pub spec fn Request.asks(self, question: Question) -> Bool {
  match self {
    :scan(scan) => question == :scan(scan)
    :look_up(GroupLookup { source, recipes }) =>
      question is :look_up(lookup) and lookup.source == source and recipes.has(lookup.recipe)
    :check(recipes) => question is :check(recipe) and recipes.has(recipe)
  }
}

// The most recipes that one lookup or check may name.
pub type Limit = u32 where it >= 1

// Whether there's at least one recipe, and none twice.
pub spec fn is_group(recipes: [RecipeId]) -> Bool {
  recipes.size > 0 and every later in 0..recipes.size {
    every earlier in 0..later { recipes[earlier] != recipes[later] }
  }
}

// `is_last` says that the ranking ends with these entries.
pub data Batch { entries: List<Entry>, is_last: Bool }

// Scores and verdicts are in the order of the request's recipes, with none for each that was left
// out. Any request can be answered with `silence`, for a call that failed or took too long.
pub type Reply =
  | batch(Batch)
  | scores(List<Score?>)
  | verdicts(List<Bool?>)
  | silence
  // This is silence too, but the page ended before the call had a fair chance.
  | interrupted

// A length of time, in any unit, so long as a search uses the same one throughout.
pub type Elapsed = Int where it >= 0

// Whether it's of the right kind for the request, with one item for each recipe.
pub fn Reply.fits(self, request: Request) -> Bool {
  match self {
    :batch(_) => request is :scan(_)
    :scores(scores) => request is :look_up(group) and scores.size == group.recipes.size
    :verdicts(verdicts) => request is :check(recipes) and verdicts.size == recipes.size
    :silence | :interrupted => true
  }
}

// Whether it gives nothing that was asked, which makes its call unanswered. That includes a batch
// that makes no progress, since asking again after each of those could go on forever.
pub fn Reply.is_blank(self) -> Bool {
  match self {
    :batch(batch) => batch.entries.is_empty() and not batch.is_last
    :scores(scores) => scores.all(score => score is none)
    :verdicts(verdicts) => verdicts.all(verdict => verdict is none)
    :silence | :interrupted => true
  }
}

// Whether it gives all that was asked. A batch that has nothing in it, though its ranking goes on,
// is no better than silence.
pub spec fn Reply.is_answer(self) -> Bool {
  match self {
    :batch(batch) => batch.is_last or batch.entries.size > 0
    :scores(scores) => every score in scores { score is not none }
    :verdicts(verdicts) => every verdict in verdicts { verdict is not none }
    :silence | :interrupted => false
  }
}

// Whether the request asked this question, and the reply didn't leave it out.
pub spec fn Reply.answers(self, request: Request, question: Question) -> Bool {
  match (request, self, question) {
    (:scan(asked), :batch(_), :scan(scan)) => scan == asked and @is_answer()
    (:look_up(group), :scores(scores), :look_up(lookup)) => lookup.source == group.source
      and any at, score in scores { group.recipes.get(at) == lookup.recipe and score is not none }
    (:check(recipes), :verdicts(verdicts), :check(recipe)) => any at, verdict in verdicts {
      recipes.get(at) == recipe and verdict is not none
    }
    else => false
  }
}
