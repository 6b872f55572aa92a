// Turns the evidence into a page of results. Only this module decides what's shown and what's
// certain, so a poor choice of questions can waste calls but can't make a page wrong.

import ./catalog { Catalog }
import ./evidence { Evidence, Standing, eligible_means_seen, outranks, short_means_ineligible }
import ./reading { RecipeId }

part proofs/page

pub data Place {
  recipe: RecipeId,
  // The recipe's total lies between these two, which are equal on a complete page.
  min_total: Int,
  max_total: Int,
  // Whether the bounds prove that the recipe has this position. Otherwise it's a guess.
  is_certain: Bool,
}

pub data Page {
  places: List<Place>,
  // Whether this is exactly the page that scoring every recipe would give.
  is_complete: Bool,
  // Whether it's certain that no recipe follows this page.
  is_last: Bool,
}

// Whether all that the page says is so, where `answer` is the result of scoring every recipe.
pub spec fn Page.is_true(
  self,
  catalog: Catalog,
  answer: [RecipeId],
  offset: Int,
  size: Int,
) -> Bool {
  @places.size <= size
    and (every later in 0..@places.size {
      every earlier in 0..later { may_follow(@places[later], @places[earlier]) }
    })
    and (every index, place in @places {
      catalog.is_suitable(place.recipe)
        and place.max_total >= catalog.minimum
        and place.min_total <= catalog.total(place.recipe) <= place.max_total
        and (not place.is_certain or answer.get(offset + index) == place.recipe)
    })
    and (not @is_last or answer.size <= offset + size)
    and if @is_complete {
      @places.size == min(size, max(answer.size - offset, 0))
        and (@places.size == size or @is_last)
        and every place in @places { place.is_certain and place.min_total == place.max_total }
    }
}

// Whether each of these first recipes that falls on the page is shown in its place, as certain.
pub spec fn Page.is_certain_of(self, leaders: [RecipeId], offset: Size, size: Size) -> Bool {
  every position in offset..min(offset + size, leaders.size) {
    @places.get(position - offset) is some(place)
      and place.recipe == leaders[position]
      and place.is_certain
  }
}

// No recipe comes twice, nothing after a guess is certain, and higher best cases come first.
pub spec fn may_follow(later: Place, earlier: Place) -> Bool {
  later.recipe != earlier.recipe
    and (earlier.is_certain or not later.is_certain)
    and earlier.max_total >= later.max_total
    and if earlier.max_total == later.max_total { earlier.recipe < later.recipe }
}

// Returns up to `size` places, starting `offset` places below the best.
pub fn page_of(evidence: Evidence, offset: Size, size: Size) -> Page {
  claim every place in result.places { evidence.has_passed(place.recipe) }
  claim every place in result.places { not evidence.falls_short(place.recipe) }
  claim if evidence.has_found_all() and result.places.size < size { result.is_last }
  claim every catalog: Catalog {
    every answer: List<RecipeId> {
      if evidence.agrees_with(catalog) and catalog.has_answer(answer) {
        result.is_true(catalog, answer, offset, size)
      }
    }
  }

  claim every leaders: List<RecipeId> {
    if evidence.proves_order(leaders) { result.is_certain_of(leaders, offset, size) }
  }

  claim every leaders: List<RecipeId> {
    if evidence.settles(leaders, offset + size) { result.is_complete }
  }

  passed = passed_in_order(evidence)
  rival = best_unchecked(evidence)
  certain = count_certain(evidence, passed, rival)
  proof leaders_begin_every_answer(evidence, passed, certain)

  var places = List<Place>()
  for position in offset..min(offset + size, passed.size) {
    invariant places.size == position - offset

    Standing { recipe, total } = passed[position]
    min_total = evidence.worst_case(recipe).total
    places.push(Place { recipe, min_total, max_total: total, is_certain: position < certain })
  }

  // The bounds that are shown hold for guesses too, though those may not be eligible.
  prove every catalog: Catalog {
    if evidence.agrees_with(catalog) {
      every place in places {
        catalog.is_suitable(place.recipe)
          and place.max_total >= catalog.minimum
          and place.min_total <= catalog.total(place.recipe) <= place.max_total
      }
    }
  }

  has_found_all = rival is none and evidence.has_seen_enough()
  prove every catalog: Catalog {
    every answer: List<RecipeId> {
      if has_found_all and evidence.agrees_with(catalog) and catalog.has_answer(answer) {
        answer.size <= passed.size
      }
    }
  } by {
    nothing_follows(evidence, catalog, answer, passed)
  }

  is_last = has_found_all and passed.size <= offset + size
  is_exact = places.all(place => place.is_certain and place.min_total == place.max_total)
  Page { places, is_complete: is_exact and (places.size == size or is_last), is_last }
}

// The best case of each recipe that has passed its dietary check and could reach the minimum, from
// the highest down.
fn passed_in_order(evidence: Evidence) -> List<Standing> {
  claim holds_the_passed(evidence, result) and is_descending(result) and has_no_repeats(result)
  claim every standing in result { evidence.is_best_case(standing) }

  var passed = List<Standing>()
  for recipe, diet in evidence.seen {
    invariant every standing in passed { not _rest.has(standing.recipe) }

    if diet != :passed { continue }
    best = evidence.best_case(recipe)
    if best.total >= evidence.minimum { passed.push(best) }
  }

  passed.sort_with(outranks)
  passed
}

// An unchecked recipe is never shown, but it might pass, so it competes for every position
// unless it falls short of the minimum.
fn best_unchecked(evidence: Evidence) -> Standing? {
  claim covers_the_unchecked(evidence, result) and is_real_rival(evidence, result)

  var best: Standing? = none
  for recipe, diet in evidence.seen {
    if diet != :unchecked { continue }
    standing = evidence.best_case(recipe)
    if standing.total < evidence.minimum { continue }
    if best is some(other) and outranks(other, standing) { continue }
    best = standing
  }

  best
}

// Counts the leading recipes whose worst case reaches the minimum, and beats the best case of all
// that could follow them.
fn count_certain(evidence: Evidence, passed: [Standing], rival: Standing?) -> Size {
  proved require holds_the_passed(evidence, passed) and is_descending(passed)
  proved require has_no_repeats(passed) and every each in passed { evidence.is_best_case(each) }
  proved require covers_the_unchecked(evidence, rival) and is_real_rival(evidence, rival)

  claim result <= passed.size and every position in 0..result { leads(evidence, passed, position) }
  claim every leaders: List<RecipeId> {
    if evidence.proves_order(leaders) { begins_with(passed, leaders) and leaders.size <= result }
  }

  prove every leaders: List<RecipeId> {
    if evidence.proves_order(leaders) { begins_with(passed, leaders) }
  } by {
    leaders_come_first(evidence, passed, leaders, leaders.size)
  }

  for position, standing in passed {
    worst = evidence.worst_case(standing.recipe)
    if worst.total < evidence.minimum or not evidence.outranks_unseen(worst) { return position }
    if rival is some(unchecked) and not outranks(worst, unchecked) { return position }
    if passed.get(position + 1) is some(next) and not outranks(worst, next) { return position }
    proof bounds_show_leader(evidence, passed, rival, position, worst)
  }

  passed.size
}
