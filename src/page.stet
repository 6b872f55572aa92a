// Turns the evidence into a page of results. Only this module decides what's shown and what's
// certain, so a poor choice of questions can waste calls but can't make a page wrong.

import ./evidence { Evidence, Standing, outranks }
import ./reading { RecipeId }

pub data Place {
  recipe: RecipeId,
  // The recipe's total lies between these two, which are equal on a complete page.
  min_total: Int,
  max_total: Int,
  // Whether the bounds prove that the recipe has this position. Otherwise it's a guess.
  is_certain: Bool,
}

pub data Page {
  places: List<Place>,
  // Whether this is exactly the page that scoring every recipe would give.
  is_complete: Bool,
  // Whether it's certain that no recipe follows this page.
  is_last: Bool,
}

// Returns up to `size` places, starting `offset` places below the best.
pub fn page_of(evidence: Evidence, offset: Size, size: Size) -> Page {
  passed = passed_in_order(evidence)
  rival = best_unchecked(evidence)
  certain = count_certain(evidence, passed, rival)

  var places = List<Place>()
  for position in offset..min(offset + size, passed.size) {
    Standing { recipe, total } = passed[position]
    min_total = evidence.worst_case(recipe).total
    places.push(Place { recipe, min_total, max_total: total, is_certain: position < certain })
  }

  is_all_ranked = certain == passed.size and rival is none and evidence.has_seen_all()
  is_last = is_all_ranked and passed.size <= offset + size
  is_exact = places.all(place => place.is_certain and place.min_total == place.max_total)
  Page { places, is_complete: is_exact and (places.size == size or is_last), is_last }
}

// The best case of each recipe that has passed its dietary check, from the highest down.
fn passed_in_order(evidence: Evidence) -> List<Standing> {
  var passed = List<Standing>()
  for recipe, diet in evidence.seen {
    if diet == :passed { passed.push(evidence.best_case(recipe)) }
  }

  passed.sort_with(outranks)
  passed
}

// An unchecked recipe is never shown, but it might pass, so it competes for every position.
fn best_unchecked(evidence: Evidence) -> Standing? {
  var best: Standing? = none
  for recipe, diet in evidence.seen {
    if diet != :unchecked { continue }
    standing = evidence.best_case(recipe)
    if best is some(other) and outranks(other, standing) { continue }
    best = standing
  }

  best
}

// Counts the leading recipes whose worst case beats the best case of all that could follow them.
fn count_certain(evidence: Evidence, passed: [Standing], rival: Standing?) -> Size {
  for position, standing in passed {
    worst = evidence.worst_case(standing.recipe)
    if not evidence.outranks_unseen(worst) { return position }
    if rival is some(unchecked) and not outranks(worst, unchecked) { return position }
    if passed.get(position + 1) is some(next) and not outranks(worst, next) { return position }
  }

  passed.size
}
