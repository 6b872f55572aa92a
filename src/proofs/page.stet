// Why the positions that are marked certain are those of the full answer, and why none that the
// bounds prove is left unmarked.

part of page

spec fn is_upper_bound(evidence: Evidence, standing: Standing) -> Bool {
  every catalog: Catalog {
    if evidence.agrees_with(catalog) { catalog.total(standing.recipe) <= standing.total }
  }
}

spec fn holds_the_passed(evidence: Evidence, passed: [Standing]) -> Bool {
  (every standing in passed {
    evidence.has_passed(standing.recipe)
      and standing.total >= evidence.minimum
      and is_upper_bound(evidence, standing)
  })
    and every recipe, diet in evidence.seen {
      diet != :passed
        or evidence.falls_short(recipe)
        or passed.any(standing => standing.recipe == recipe)
    }
}

spec fn is_descending(standings: [Standing]) -> Bool {
  every later in 0..standings.size {
    every earlier in 0..later { not outranks(standings[later], standings[earlier]) }
  }
}

spec fn has_no_repeats(standings: [Standing]) -> Bool {
  every later in 0..standings.size {
    every earlier in 0..later { standings[earlier].recipe != standings[later].recipe }
  }
}

// Whether the recipe can rank no higher than this bound.
spec fn covers(evidence: Evidence, bound: Standing?, recipe: RecipeId) -> Bool {
  bound is some(standing) and every catalog: Catalog {
    if evidence.agrees_with(catalog) {
      catalog.total(recipe) < standing.total
        or (catalog.total(recipe) == standing.total and standing.recipe <= recipe)
    }
  }
}

spec fn covers_the_unchecked(evidence: Evidence, rival: Standing?) -> Bool {
  every recipe, diet in evidence.seen {
    diet != :unchecked or evidence.falls_short(recipe) or covers(evidence, rival, recipe)
  }
}

// Whether the recipe at this position is eligible, and beats all that follow it and all eligible
// ones that are missing from the list.
spec fn leads_in(catalog: Catalog, passed: [Standing], position: Int) -> Bool {
  0 <= position < passed.size
    and catalog.is_eligible(passed[position].recipe)
    and (every later in position + 1..passed.size {
      catalog.prefers(passed[position].recipe, passed[later].recipe)
    })
    and every other: RecipeId {
      not catalog.is_eligible(other)
        or passed.any(standing => standing.recipe == other)
        or catalog.prefers(passed[position].recipe, other)
    }
}

spec fn leads(evidence: Evidence, passed: [Standing], position: Int) -> Bool {
  every catalog: Catalog {
    if evidence.agrees_with(catalog) { leads_in(catalog, passed, position) }
  }
}

proof fn bounds_show_leader(
  evidence: Evidence,
  passed: [Standing],
  rival: Standing?,
  position: Int,
  worst: Standing,
) {
  require holds_the_passed(evidence, passed), is_descending(passed)
  require covers_the_unchecked(evidence, rival)
  require 0 <= position < passed.size, worst.recipe == passed[position].recipe
  require every catalog: Catalog {
    if evidence.agrees_with(catalog) { worst.total <= catalog.total(worst.recipe) }
  }

  require worst.total >= evidence.minimum, evidence.is_safe_from_unseen(worst)
  require if rival is some(unchecked) { outranks(worst, unchecked) }
  require if position + 1 < passed.size { outranks(worst, passed[position + 1]) }

  claim leads(evidence, passed, position)

  short_means_ineligible(evidence)
}

proof fn leaders_begin_answer(
  catalog: Catalog,
  answer: [RecipeId],
  passed: [Standing],
  count: Int,
) {
  require catalog.has_answer(answer), 0 <= count <= passed.size
  require every position in 0..count { leads_in(catalog, passed, position) }

  claim count <= answer.size and every at in 0..count { answer[at] == passed[at].recipe }

  if count > 0 {
    spec last = count - 1
    leaders_begin_answer(catalog, answer, passed, last)

    // The answer's next recipe isn't an earlier leader, so it's this one or one that this one
    // beats.
    prove answer[last] == passed[last].recipe or catalog.prefers(passed[last].recipe, answer[last])
  }
}

proof fn leaders_begin_every_answer(evidence: Evidence, passed: [Standing], count: Int) {
  require holds_the_passed(evidence, passed), 0 <= count <= passed.size
  require every position in 0..count { leads(evidence, passed, position) }

  claim every catalog: Catalog {
    every answer: List<RecipeId> {
      if evidence.agrees_with(catalog) and catalog.has_answer(answer) {
        count <= answer.size and every at in 0..count { answer[at] == passed[at].recipe }
      }
    }
  } by {
    if evidence.agrees_with(catalog) and catalog.has_answer(answer) {
      leaders_begin_answer(catalog, answer, passed, count)
    }
  }
}

// If all that's unchecked or unseen falls short, the answer has no recipes but those that passed.
proof fn nothing_follows(
  evidence: Evidence,
  catalog: Catalog,
  answer: [RecipeId],
  passed: [Standing],
) {
  require evidence.agrees_with(catalog), catalog.has_answer(answer)
  require holds_the_passed(evidence, passed), covers_the_unchecked(evidence, none)
  require evidence.rules_out_unseen()

  claim answer.size <= passed.size

  spec found = passed.map(standing => standing.recipe)
  short_means_ineligible(evidence)
  prove every recipe in answer { found.has(recipe) } by {
    eligible_means_seen(evidence, catalog, recipe)
  }

  pigeonhole(answer, recipe => recipe, found)
}

spec fn is_real_rival(evidence: Evidence, rival: Standing?) -> Bool {
  if rival is some(standing) {
    evidence.seen.get(standing.recipe) == :unchecked and evidence.is_best_case(standing)
  }
}

spec fn begins_with(passed: [Standing], leaders: [RecipeId]) -> Bool {
  leaders.size <= passed.size and every at in 0..leaders.size { passed[at].recipe == leaders[at] }
}

// Sorting by best cases puts the recipes whose order is proved at the front, so none is overlooked.
proof fn leaders_come_first(
  evidence: Evidence,
  passed: [Standing],
  leaders: [RecipeId],
  count: Int,
) {
  require holds_the_passed(evidence, passed), is_descending(passed), has_no_repeats(passed)
  require every standing in passed { evidence.is_best_case(standing) }
  require evidence.proves_order(leaders), 0 <= count <= leaders.size

  claim count <= passed.size and every at in 0..count { passed[at].recipe == leaders[at] }

  if count > 0 {
    spec last = count - 1
    leaders_come_first(evidence, passed, leaders, last)
    prove any at in last..passed.size { passed[at].recipe == leaders[last] }

    // Any other recipe in this position would lose to the leader, and so be sorted after it.
    prove passed[last].recipe == leaders[last]
      or evidence.surely_beats(leaders[last], passed[last].recipe)
  }
}
