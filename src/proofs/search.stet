// Why a page can't go on asking forever, and what a group's reply changes.

part of toprank

spec fn first_question(request: Request) -> Question {
  require if request is :look_up(GroupLookup { recipes, .. }) | :check(recipes) { recipes.size > 0 }

  match request {
    :scan(scan) => :scan(scan)
    :look_up(GroupLookup { source, recipes }) => :look_up(Lookup { source, recipe: recipes[0] })
    :check(recipes) => :check(recipes[0])
  }
}

proof fn fewer_questions_are_left(before: Search, after: Search, request: Request) {
  require before.planner.may_send(before.evidence, request)

  spec asked = first_question(request)
  spec is_progress = (after.was_told(asked) or after.has_missed(asked)) and every other: Question {
    if before.was_told(other) or before.has_missed(other) {
      after.was_told(other) or after.has_missed(other)
    }
  }

  claim every catalog: Catalog {
    if is_progress and before.agrees_with(catalog) {
      after.questions_left(catalog) < before.questions_left(catalog)
    }
  }
}

// Whether the first `done` scores are each recorded as given or missed, and nothing else is new.
spec fn Search.has_taken_scores(
  self,
  before: Search,
  group: GroupLookup,
  scores: [Score?],
  done: Int,
) -> Bool {
  opaque

  identical(@evidence.seen, before.evidence.seen)
    and done <= scores.size
    and scores.size == group.recipes.size
    and (if before.has_missed_nothing() and every at in 0..done { scores[at] is not none } {
      @has_missed_nothing()
    })
    and every question: Question {
      if question is :look_up(lookup) and lookup.source == group.source {
        @was_told(question)
            == (before.was_told(question) or any at in 0..done {
              group.recipes[at] == lookup.recipe and scores[at] is not none
            })
          and @has_missed(question)
            == (before.has_missed(question)
              or any at in 0..done { group.recipes[at] == lookup.recipe and scores[at] is none })
      } else {
        @was_told(question) == before.was_told(question)
          and @has_missed(question) == before.has_missed(question)
      }
    }
}

// The same for verdicts, of which only a yes is a pass.
spec fn Search.has_taken_verdicts(
  self,
  before: Search,
  recipes: [RecipeId],
  verdicts: [Bool?],
  done: Int,
) -> Bool {
  done <= verdicts.size
    and verdicts.size == recipes.size
    and (if before.has_missed_nothing() and every at in 0..done { verdicts[at] is not none } {
      @has_missed_nothing()
    })
    and (every recipe: RecipeId {
      @has_passed(recipe)
        == (before.has_passed(recipe)
          or any at in 0..done { recipes[at] == recipe and verdicts[at] == true })
    })
    and every question: Question {
      if question is :check(recipe) {
        @was_told(question)
            == (before.was_told(question)
              or any at in 0..done { recipes[at] == recipe and verdicts[at] is not none })
          and @has_missed(question)
            == (before.has_missed(question)
              or any at in 0..done { recipes[at] == recipe and verdicts[at] is none })
      } else {
        @was_told(question) == before.was_told(question)
          and @has_missed(question) == before.has_missed(question)
      }
    }
}
