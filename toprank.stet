// Finds the recipes with the highest weighted total over several rankings, reading each only as far
// as it has to.
//
// A Search makes no calls itself. Its caller starts a page, answers each `next_request` with a
// `reply` until there are no more, and then reads the `page`.

// No call loops forever, whatever the sources have said.
must terminate

import ./src/budget { Budget, Cost, Prices }
import ./src/catalog { Catalog, highest_total, is_part_of }
import ./src/evidence { Criterion, Evidence }
import ./src/outages { Outages, Patience }
import ./src/page { Page, page_of }
import ./src/planner {
  Planner, scan_leaves_one_stale, score_leaves_one_stale, verdict_moves_nothing,
}
import ./src/protocol {
  Batch, Elapsed, GroupLookup, Limit, Lookup, Question, Reply, Request, is_group,
}
import ./src/reading { Conflict, Entry, Flaw, RecipeId, Score }

part src/proofs/search

pub data Source { criterion: Criterion, prices: Prices, lookup_limit: Limit = 1 }

// A source contradicted itself, so none of its bounds can be trusted.
pub data Contradiction { source: Size, recipe: RecipeId, flaw: Flaw }

fn Contradiction.new(source: Size, conflict: Conflict) -> Contradiction {
  Contradiction { source, recipe: conflict.recipe, flaw: conflict.flaw }
}

pub type Problem =
  // The weights and maximum scores allow a total that doesn't fit in 63 bits.
  | total_too_large
  // A page's offset or size is negative, or is above 2^56.
  | bad_range
  // No request is waiting for this kind of reply.
  | unexpected_reply
  | contradiction(Contradiction)
  | negative_minimum

pub type Search {
  evidence: Evidence,
  planner: Planner,
  offset: Size = 0,
  size: Size = 0,
  pending: Request? = none,
  // Once this is set, the search gives no more requests or pages.
  contradiction: Contradiction? = none,
}
  claim @planner.follows(@evidence, none) and @planner.wanted == @offset + @size
  claim if @pending is some(request) { @planner.may_send(@evidence, request) }
  claim if @pending is some(request) { @evidence.could_use_all(request) }
  claim if @planner.outages.is_clear() and @evidence.is_settled(@planner.wanted) {
    @pending is none
  }

// Whether all that the search has been told is true of this catalog. It holds for a new search, and
// after any truthful reply, so it holds whenever a page is read.
pub spec fn Search.agrees_with(self, catalog: Catalog) -> Bool {
  @evidence.agrees_with(catalog) and @contradiction is none
}

// Whether the recipe's dietary check has been answered with a pass.
pub spec fn Search.has_passed(self, recipe: RecipeId) -> Bool { @evidence.has_passed(recipe) }

// Whether a scan has listed the recipe, and it hasn't failed its dietary check.
pub spec fn Search.is_contender(self, recipe: RecipeId) -> Bool { @evidence.is_contender(recipe) }

pub spec fn Search.minimum(self) -> Int { @evidence.minimum }

// Whether the bounds put the recipe's total below the minimum.
pub spec fn Search.falls_short(self, recipe: RecipeId) -> Bool { @evidence.falls_short(recipe) }

// Whether a source has already told the search the answer to this question.
pub spec fn Search.was_told(self, question: Question) -> Bool { @evidence.answers(question) }

// Whether this page has had no answer to this question, or to a whole scan or lookup like it.
pub spec fn Search.has_missed(self, question: Question) -> Bool {
  @planner.outages.has_missed(question)
}

// Whether every request of this page has had an answer.
pub spec fn Search.has_missed_nothing(self) -> Bool { @planner.outages.is_clear() }

// Whether this page is sharing its time between retries and new calls, or has been interrupted, so
// that the next one may. It turns false again when a page starts with nothing to retry.
pub spec fn Search.may_share_time(self) -> Bool { @planner.retries.may_share_time() }

// Whether the search knows the recipe and the total at every position up to the end of this page.
pub spec fn Search.is_settled(self) -> Bool { @evidence.is_settled(@offset + @size) }

// How many of the site's questions this page could still ask. Each truthful reply lowers it, so a
// page comes to an end.
pub spec fn Search.questions_left(self, catalog: Catalog) -> Int {
  catalog.questions().count(question => not @was_told(question) and not @has_missed(question))
}

// Recipes whose totals are below `minimum` are left out of the results.
export fn Search.new(
  sources: [Source],
  check_cost: Cost,
  patience: Patience,
  check_limit: Limit = 1,
  minimum: Int = 0,
) -> Search fails Problem {
  claim succeeds
    == (minimum >= 0 and highest_total(sources.map(source => source.criterion)) < 1 << 63)
  claim if succeeds {
    result.minimum() == minimum and every recipe: RecipeId { not result.has_passed(recipe) }
  }

  claim if succeeds { not result.may_share_time() }
  claim every catalog: Catalog {
    if succeeds
        and catalog.is_described_by(sources.map(source => source.criterion))
        and catalog.minimum == minimum {
      result.agrees_with(catalog)
    }
  }

  if minimum < 0 { fail :negative_minimum }

  criteria = sources.map(source => source.criterion)
  var highest: i128 = 0
  for at, criterion in criteria {
    invariant highest == highest_total(criteria[..at])

    highest += i128(criterion.weight) * i128(criterion.max_score)
  }

  if highest > Int.max_value() { fail :total_too_large }

  budget = Budget.new(sources.map(source => source.prices), check_cost)
  lookup_limits = sources.map(source => source.lookup_limit)
  planner = Planner.new(budget, Outages.new(patience), lookup_limits, check_limit)
  Search { evidence: Evidence.new(criteria, minimum), planner }
}

// Starts work on the `size` positions that follow the best `offset`. All that was read for other
// pages is kept, and whatever went unanswered may be asked again.
export fn Search.start_page(edit self, offset: Int, size: Int) fails Problem {
  claim succeeds == (0 <= offset <= 1 << 56 and 0 <= size <= 1 << 56)
  claim if succeeds {
    @offset == offset and @size == size and @has_missed_nothing()
  }

  // Only a page that was left unfinished, or a reply of `interrupted`, starts the sharing of time.
  claim if @may_share_time() { (old self).may_share_time() or old @pending is not none }

  claim identical(@evidence, old @evidence)
  claim every catalog: Catalog {
    if (old self).agrees_with(catalog) { @agrees_with(catalog) }
  }

  (some(first), some(count)) = (Size.of(offset), Size.of(size)) else fail :bad_range
  @offset = first
  @size = count
  was_unfinished = @pending.take() is not none
  @planner.start_page(@evidence, first + count, was_unfinished)
}

// Returns the request to answer next, or none if the page is as good as it can get.
export fn Search.next_request(edit self) -> Request? fails Problem {
  claim if succeeds { result == @pending }
  claim identical(@evidence, old @evidence) and @offset == old @offset and @size == old @size
  claim every catalog: Catalog {
    if (old self).agrees_with(catalog) { succeeds and @agrees_with(catalog) }
  }

  // It never asks for what it has been told, and a page doesn't retry its own misses.
  claim if succeeds and result is some(request) {
    every question: Question {
      if request.asks(question) { not @was_told(question) and not @has_missed(question) }
    }
  }

  claim if succeeds and result is some(:look_up(GroupLookup { recipes, .. }) | :check(recipes)) {
    is_group(recipes) and every recipe in recipes { @is_contender(recipe) }
  }

  // No call names a recipe that falls short, and no scan is just for those.
  claim if succeeds and result is some(request) { @evidence.could_use_all(request) }

  // While the sources answer, it asks until the page is settled, and no longer.
  claim if succeeds and @has_missed_nothing() { (result is none) == @is_settled() }

  claim @may_share_time() == (old self).may_share_time()
  claim identical(@planner.outages, old @planner.outages)

  @check_consistent()
  if @pending is none { @pending = @planner.next_request(@evidence) }
  @pending
}

// Answers the request that `next_request` returned. `took` is the time since the page's previous
// reply or its start, by which retries and new calls share the pages that run out of time.
export fn Search.reply(edit self, reply: Reply, took: Elapsed = 0) fails Problem {
  claim @offset == old @offset and @size == old @size and @minimum() == (old self).minimum()
  claim every catalog: Catalog {
    if (old self).agrees_with(catalog)
        and old @pending is some(request)
        and catalog.may_reply(request, reply) {
      succeeds
        and @agrees_with(catalog)
        and @questions_left(catalog) < (old self).questions_left(catalog)
    }
  }

  // Nothing but a yes to its own check lets a recipe be shown, whatever else the sources say.
  claim every recipe: RecipeId {
    if @has_passed(recipe) and not (old self).has_passed(recipe) {
      old @pending is some(:check(recipes))
        and reply is :verdicts(verdicts)
        and any at, verdict in verdicts { recipes.get(at) == recipe and verdict == true }
    }
  }

  // A lookup or a check tells it nothing of a recipe that was left out, or wasn't named.
  claim if old @pending is some(asked) and asked is not :scan(_) {
    every other: Question {
      if not reply.answers(asked, other) { @was_told(other) == (old self).was_told(other) }
    }
  }

  // Every answer and every miss is recorded, and none is forgotten.
  claim if succeeds {
    old @pending is some(asked) and every question: Question {
      if asked.asks(question) {
        if reply.answers(asked, question) { @was_told(question) } else { @has_missed(question) }
      }
    }
  }

  claim if succeeds and old @pending is some(:scan(scan)) and reply is :batch(batch) {
    @has_read(scan.source, scan.offset, batch.entries)
  }

  claim every other: Question {
    (not (old self).was_told(other) or @was_told(other))
      and (not (old self).has_missed(other) or @has_missed(other))
  }

  claim if @may_share_time() { (old self).may_share_time() or reply is :interrupted }

  // An answer never counts as a miss.
  claim if reply.is_answer() and (old self).has_missed_nothing() { @has_missed_nothing() }
  claim if reply.is_answer() {
    every other: Question { @has_missed(other) == (old self).has_missed(other) }
  }

  // A call that answers anything misses only what it left out, so it doesn't shut off its source.
  claim if succeeds
      and old @pending is some(asked)
      and any given: Question { reply.answers(asked, given) } {
    every other: Question {
      if @has_missed(other) and not (old self).has_missed(other) {
        asked.asks(other) and not reply.answers(asked, other)
      }
    }
  }

  request = @pending.take() else fail :unexpected_reply
  if not reply.fits(request) {
    @pending = request
    fail :unexpected_reply
  }

  if reply.is_blank() {
    prove not reply.is_answer()
    @planner.note_miss(request, reply is :interrupted, took)
  } else {
    match (request, reply) {
      (:scan(scan), :batch(batch)) => @add_batch(scan.source, batch)
      (:look_up(group), :scores(scores)) => @add_scores(group, scores)
      (:check(recipes), :verdicts(verdicts)) => @add_verdicts(recipes, verdicts)
      else => {
        // The claims say nothing of a call that panics, so this has to be out of reach.
        prove false
        panic("the reply fits its request")
      }
    }

    @planner.note_answer(request, reply, took)
  }

  proof fewer_questions_are_left(old self, self, request)
  @check_consistent()
}

// Returns the page as far as it's known. It may be called early, as when time has run out.
export fn Search.page(self) -> Page fails Problem {
  claim if succeeds {
    every place in result.places { @has_passed(place.recipe) and not @falls_short(place.recipe) }
  }

  claim every catalog: Catalog {
    every answer: List<RecipeId> {
      if @agrees_with(catalog) and catalog.has_answer(answer) {
        succeeds and result.is_true(catalog, answer, @offset, @size)
      }
    }
  }

  // Whatever has gone unanswered, each position that the bounds prove is marked certain.
  claim every leaders: List<RecipeId> {
    if succeeds and @evidence.proves_order(leaders) {
      result.is_certain_of(leaders, @offset, @size)
    }
  }

  claim if succeeds and @is_settled() { result.is_complete }
  claim if succeeds and @evidence.has_found_all() and result.places.size < @size { result.is_last }

  @check_consistent()
  page_of(@evidence, @offset, @size)
}

fn Search.check_consistent(self) fails Problem {
  if @contradiction is some(contradiction) { fail :contradiction(contradiction) }
}

fn Search.add_batch(edit self, source: Size, batch: Batch) {
  proved require @pending is none and @planner.may_read_on(@evidence, source)

  claim every question: Question {
    if (old self).was_told(question) { @was_told(question) }
  }

  claim if @contradiction is none {
    @has_read(source, old @evidence.readings[source].depth, batch.entries)
      and if batch.is_last { @evidence.readings[source].is_finished }
  }

  claim every recipe: RecipeId { @has_passed(recipe) == (old self).has_passed(recipe) }
  claim every catalog: Catalog {
    if (old self).expects(catalog, source, batch) {
      @evidence.agrees_with(catalog) and @contradiction is none
    }
  }

  for at, entry in batch.entries {
    invariant @planner.may_read_on(@evidence, source)
    invariant @has_read(source, old @evidence.readings[source].depth, batch.entries[..at])
    invariant every question: Question {
      if (old self).was_told(question) { @was_told(question) }
    }

    invariant every catalog: Catalog {
      if (old self).expects(catalog, source, batch) {
        @evidence.agrees_with(catalog)
          and @contradiction is none
          and @evidence.readings[source].depth == old @evidence.readings[source].depth + at
      }
    }

    spec before = @evidence
    is_news = not @evidence.readings[source].knows(entry.recipe)
    @evidence.add_entry(source, entry) catch conflict {
      @contradiction = Contradiction.new(source, conflict)
      return
    }

    proof scan_leaves_one_stale(
      @planner,
      before,
      @evidence,
      source,
      entry,
      if is_news { entry.recipe } else { none },
    )
    if is_news { @planner.note_score(@evidence, entry.recipe) }
  }

  if batch.is_last {
    spec before = @evidence
    @evidence.finish(source) catch conflict {
      @contradiction = Contradiction.new(source, conflict)
      return
    }

    proof scan_leaves_one_stale(@planner, before, @evidence, source, none, none)
  }

  @planner.note_scan(@evidence, source)
}

// Whether the ranking has been read to just past these entries, and their scores are known.
spec fn Search.has_read(self, source: Size, offset: Int, entries: [Entry]) -> Bool {
  @evidence.readings.get(source) is some(reading)
    and reading.depth == offset + entries.size
    and every entry in entries { reading.knows(entry.recipe) }
}

// Whether the batch is what comes next in this catalog's ranking.
spec fn Search.expects(self, catalog: Catalog, source: Size, batch: Batch) -> Bool {
  @agrees_with(catalog)
    and source < @evidence.readings.size
    and is_part_of(batch, catalog.rankings[source], @evidence.readings[source].depth)
}

fn Search.add_scores(edit self, group: GroupLookup, scores: [Score?]) {
  proved require @pending is none and @planner.may_send(@evidence, :look_up(group))
  proved require scores.size == group.recipes.size

  claim if @contradiction is none {
    @has_taken_scores(old self, group, scores, scores.size)
  } else {
    any done: Int { @has_taken_scores(old self, group, scores, done) }
  }

  claim every catalog: Catalog {
    if (old self).agrees_with(catalog) and catalog.may_score(group, scores) {
      @agrees_with(catalog)
    }
  }

  for at, recipe in group.recipes {
    invariant @pending is none and @has_taken_scores(old self, group, scores, at)
    invariant every catalog: Catalog {
      if (old self).agrees_with(catalog) and catalog.may_score(group, scores) {
        @agrees_with(catalog)
      }
    }

    lookup = Lookup { source: group.source, recipe }
    match scores[at] {
      some(score) => @add_score(lookup, score)
      none => @planner.note_missing_score(lookup)
    }

    prove @has_taken_scores(old self, group, scores, at + 1)
      or @has_taken_scores(old self, group, scores, at)
    if @contradiction is not none { return }
  }

  @planner.note_lookup(group.source)
  prove @has_taken_scores(old self, group, scores, scores.size)
}

fn Search.add_score(edit self, lookup: Lookup, score: Score) {
  proved require @pending is none and @planner.is_waiting(@evidence, lookup.recipe)

  claim identical(@evidence.seen, old @evidence.seen)
  claim @contradiction is not none or @was_told(:look_up(lookup))
  claim every other: Question {
    @was_told(other) == (old self).was_told(other)
      or (other == :look_up(lookup) and @was_told(other))
  }

  Lookup { source, recipe } = lookup
  @evidence.add_score(source, recipe, score) catch conflict {
    @contradiction = Contradiction.new(source, conflict)
    return
  }

  proof score_leaves_one_stale(@planner, old @evidence, @evidence, recipe)
  @planner.note_score(@evidence, recipe)
}

fn Search.add_verdicts(edit self, recipes: [RecipeId], verdicts: [Bool?]) {
  proved require @pending is none and is_group(recipes) and verdicts.size == recipes.size
  proved require every recipe in recipes { @planner.may_ask(@evidence, :check(recipe)) }

  claim @has_taken_verdicts(old self, recipes, verdicts, verdicts.size)
  claim every catalog: Catalog {
    if (old self).agrees_with(catalog) and catalog.may_judge(recipes, verdicts) {
      @agrees_with(catalog)
    }
  }

  for at, recipe in recipes {
    invariant @pending is none and @has_taken_verdicts(old self, recipes, verdicts, at)
    invariant every later in at..recipes.size {
      @planner.may_ask(@evidence, :check(recipes[later]))
    }

    invariant every catalog: Catalog {
      if (old self).agrees_with(catalog) and catalog.may_judge(recipes, verdicts) {
        @agrees_with(catalog)
      }
    }

    match verdicts[at] {
      some(has_passed) => @add_verdict(recipe, has_passed)
      none => @planner.note_missing_verdict(recipe)
    }
  }
}

fn Search.add_verdict(edit self, recipe: RecipeId, has_passed: Bool) {
  proved require @pending is none and @planner.may_ask(@evidence, :check(recipe))

  @evidence.add_check(recipe, has_passed)
  proof verdict_moves_nothing(@planner, old @evidence, @evidence, recipe)
  @planner.note_verdict(recipe, has_passed)
}
