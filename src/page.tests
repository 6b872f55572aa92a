import ./evidence { Criterion }
import ./reading { Entry, Score }

// Evidence from two rankings of equal weight, each read as far as the entries that are given.
fn after_reading(first: [(RecipeId, Score)], second: [(RecipeId, Score)]) -> Evidence {
  var evidence = Evidence.new(List.filled(2, Criterion { weight: 1, max_score: 100 }))
  for (recipe, score) in first { evidence.add_entry(0, Entry { recipe, score }) }
  for (recipe, score) in second { evidence.add_entry(1, Entry { recipe, score }) }
  evidence
}

fn Page.marks(self) -> List<(RecipeId, Bool)> {
  @places.map(place => (place.recipe, place.is_certain))
}

test "ties go to the smaller id, and a page can start anywhere" {
  var evidence = after_reading([(9, 60), (4, 50), (2, 10)], [(4, 50), (9, 40)])
  for source in 0..2 { evidence.finish(source) }
  for recipe in [9, 4, 2] { evidence.add_check(recipe, true) }

  first = page_of(evidence, 0, 2)
  expect first.marks() == [(4, true), (9, true)] and first.is_complete and not first.is_last

  second = page_of(evidence, 2, 2)
  expect second.marks() == [(2, true)] and second.is_complete and second.is_last
  expect page_of(evidence, 7, 2) == Page { places: [], is_complete: true, is_last: true }
}

test "an unchecked recipe is hidden, and puts the positions below it in doubt" {
  var evidence = after_reading([(1, 90), (2, 80), (3, 70)], [])
  for source in 0..2 { evidence.finish(source) }
  for recipe in [1, 3] { evidence.add_check(recipe, true) }

  doubtful = page_of(evidence, 0, 3)
  expect doubtful.marks() == [(1, true), (3, false)]
  expect not doubtful.is_complete and not doubtful.is_last

  evidence.add_check(2, false)
  expect page_of(evidence, 0, 3).marks() == [(1, true), (3, true)]
}

test "the bounds can prove a position without an exact total" {
  var evidence = after_reading([(1, 90), (2, 50), (3, 45), (4, 0)], [(5, 10)])
  for recipe in [1, 2, 3] { evidence.add_check(recipe, true) }

  expect page_of(evidence, 0, 3).marks() == [(1, true), (2, false), (3, false)]
  expect page_of(evidence, 0, 1) == Page {
    places: [Place { recipe: 1, min_total: 90, max_total: 100, is_certain: true }],
    is_complete: false,
    is_last: false,
  }
}

test "a page that's short because too little was read isn't complete" {
  page = page_of(after_reading([], []), 0, 1)
  expect page == Page { places: [], is_complete: false, is_last: false }
}
