// What the library's claims add up to, and an example that shows that they aren't empty.

import ./src/catalog { Catalog, answers_begin_alike, score_in }
import ./src/evidence { Criterion }
import ./src/page { Page }
import ./src/protocol { Batch, GroupLookup, Lookup, Question, Reply, Request, Scan }
import ./src/reading { Entry, RecipeId, Score }
import ./toprank { Search }

// What a site would say to one page. A page asks no question twice, so these tables can stand for
// any site. A question that they leave out goes unanswered.
pub data Replies {
  batches: Map<Scan, Batch>,
  scores: Map<Lookup, Score>,
  verdicts: Map<RecipeId, Bool>,
}

fn Replies.to(self, request: Request) -> Reply {
  claim every catalog: Catalog {
    if @are_true_of(catalog) and catalog.covers_all(request) {
      catalog.may_reply(request, result) and if @cover(catalog) { result.is_answer() }
    }
  }

  match request {
    :scan(scan) => :batch(@batches.get(scan) else return :silence)
    :look_up(GroupLookup { source, recipes }) =>
      :scores(recipes.map(recipe => @scores.get(Lookup { source, recipe })))
    :check(recipes) => :verdicts(recipes.map(recipe => @verdicts.get(recipe)))
  }
}

spec fn Replies.are_true_of(self, catalog: Catalog) -> Bool {
  (every scan, batch in @batches { catalog.may_reply(:scan(scan), :batch(batch)) })
    and (every lookup, score in @scores {
      catalog.rankings.get(lookup.source) is some(ranking)
        and score == score_in(ranking, lookup.recipe)
    })
    and every recipe, has_passed in @verdicts { has_passed == catalog.allowed.has(recipe) }
}

spec fn Replies.answer(self, question: Question) -> Bool {
  match question {
    :scan(scan) => @batches.get(scan) is some(batch) and Reply.batch(batch).is_answer()
    :look_up(lookup) => @scores.has(lookup)
    :check(recipe) => @verdicts.has(recipe)
  }
}

spec fn Replies.cover(self, catalog: Catalog) -> Bool {
  every question: Question {
    if catalog.covers(question) { @answer(question) }
  }
}

// The loop that a caller runs for each page.
pub fn serve_page(
  edit search: Search,
  offset: Size,
  size: Size,
  replies: Replies,
  catalog: ProofOnly<Catalog>,
  answer: ProofOnly<List<RecipeId>>,
) -> Page {
  proved require search.agrees_with(catalog)
    and catalog.has_answer(answer)
    and answer.size <= Size.max_items()
  proved require replies.are_true_of(catalog)

  // Whatever goes unanswered, it ends with a true page, and the search is ready for another.
  claim terminates
  claim succeeds and result.is_true(catalog, answer, offset, size) and search.agrees_with(catalog)

  // If the sources answer, the page is just its part of the full answer, whatever went unanswered
  // on earlier pages. So paging neither skips nor repeats a recipe.
  spec is_healthy = replies.cover(catalog)
  spec part = answer[min(offset, answer.size)..min(offset + size, answer.size)]
  claim if succeeds and is_healthy {
    result.is_complete and result.places.map(place => place.recipe) == part
  }

  search.start_page(offset, size)
  loop {
    decreases search.questions_left(catalog)
    invariant search.agrees_with(catalog)
    invariant if is_healthy { search.has_missed_nothing() }

    request = search.next_request() else return search.page()
    prove catalog.covers_all(request)
    search.reply(replies.to(request))
  }
}

// The answer with a minimum is the one with none, up to the last recipe that reaches it.
pub proof fn a_minimum_only_cuts_the_answer_short(
  catalog: Catalog,
  answer: [RecipeId],
  uncut: [RecipeId],
) {
  spec with_none = Catalog { ..catalog, minimum: 0 }

  require catalog.has_answer(answer), with_none.has_answer(uncut)

  claim answer.size <= uncut.size and answer == uncut[..answer.size]
  claim every at, recipe in uncut {
    catalog.total(recipe) == with_none.total(recipe)
      and (at < answer.size) == (catalog.total(recipe) >= catalog.minimum)
  }

  answers_begin_alike(catalog, with_none, answer, uncut, answer.size)
}

// The claims are about any catalog that fits some definitions. This shows on a small site that
// those can be met, and that they mean what they should.
pub proof fn a_small_site_has_its_answer() {
  spec criteria = [
    Criterion { weight: 2, max_score: 5, ties_by_id: true },
    Criterion { weight: 1, max_score: 9 },
  ]

  // Recipes 7 and 4 tie on 10, and recipe 1 would win but for the diet.
  spec rating = [
    Entry { recipe: 1, score: 5 },
    Entry { recipe: 7, score: 5 },
    Entry { recipe: 4, score: 1 },
  ]
  spec speed = [Entry { recipe: 4, score: 8 }, Entry { recipe: 1, score: 3 }]
  spec catalog = Catalog { criteria, rankings: [rating, speed], allowed: [4, 7], minimum: 0 }

  claim catalog.is_described_by(criteria)
  claim catalog.total(1) == 13 and catalog.total(4) == 10 and catalog.total(7) == 10
  claim catalog.has_answer([4, 7])
    and not catalog.has_answer([7, 4])
    and not catalog.has_answer([4])
  claim Catalog { ..catalog, minimum: 10 }.has_answer([4, 7])
  claim Catalog { ..catalog, minimum: 11 }.has_answer([])
}
