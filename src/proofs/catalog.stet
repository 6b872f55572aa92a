// Lists all that can be asked of a site, and shows that a minimum reorders nothing.

part of catalog

// The scans of the first `count` sources.
spec fn Catalog.scans_below(self, count: Int) -> [Question] {
  claim every scan: Scan {
    if scan.source < count and @covers(:scan(scan)) { result.has(:scan(scan)) }
  }

  if count <= 0 { return [] }
  @scans_below(count - 1) + scans_up_to(count - 1, @rankings.get(count - 1)?.size else 0)
}

spec fn scans_up_to(index: Int, last: Int) -> [Question] {
  claim every scan: Scan {
    if scan.source == index and scan.offset <= last { result.has(:scan(scan)) }
  }

  if last < 0 { return [] }
  earlier = scans_up_to(index, last - 1)
  (some(source), some(offset)) = (Size.of(index), Size.of(last)) else return earlier
  earlier + [Question.scan(Scan { source, offset })]
}

// The lookups and the checks of a ranking's recipes.
spec fn Catalog.questions_about(self, ranking: [Entry]) -> [Question] {
  claim every entry in ranking { result.has(:check(entry.recipe)) }
  claim every lookup: Lookup {
    if lookup.source < @rankings.size and ranking.any(entry => entry.recipe == lookup.recipe) {
      result.has(:look_up(lookup))
    }
  }

  last = ranking.last() else return []
  @questions_about(ranking[..ranking.size - 1])
    + lookups_below(@rankings.size, last)
    + [Question.check(last.recipe)]
}

spec fn lookups_below(count: Int, entry: Entry) -> [Question] {
  claim every lookup: Lookup {
    if lookup.source < count and lookup.recipe == entry.recipe { result.has(:look_up(lookup)) }
  }

  if count <= 0 { return [] }
  earlier = lookups_below(count - 1, entry)
  source = Size.of(count - 1) else return earlier
  earlier + [Question.look_up(Lookup { source, recipe: entry.recipe })]
}

pub proof fn answers_begin_alike(
  strict: Catalog,
  lax: Catalog,
  answer: [RecipeId],
  uncut: [RecipeId],
  count: Int,
) {
  require strict.has_answer(answer), lax.has_answer(uncut), 0 <= count <= answer.size
  require every recipe: RecipeId {
    strict.total(recipe) == lax.total(recipe)
      and strict.is_eligible(recipe)
        == (lax.is_eligible(recipe) and lax.total(recipe) >= strict.minimum)
  }

  claim count <= uncut.size and every at in 0..count { answer[at] == uncut[at] }

  if count > 0 {
    spec last = count - 1
    answers_begin_alike(strict, lax, answer, uncut, last)

    // The longer answer has the shorter one's next recipe, here or further on.
    prove any at in last..uncut.size { uncut[at] == answer[last] }
  }
}
