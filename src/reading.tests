fn Reading.bounds(self, recipe: RecipeId) -> (Score, Score) {
  (@min_score(recipe), @max_score(recipe))
}

test "each entry lowers the bound on the recipes that are still unread" {
  var reading = Reading.new(100, false)
  expect reading.bounds(7) == (0, 100)
  reading.add_entry(Entry { recipe: 1, score: 80 })
  expect reading.bounds(1) == (80, 80) and reading.bounds(7) == (0, 80)
  reading.finish()
  expect reading.bounds(1) == (80, 80) and reading.bounds(7) == (0, 0)
}

test "a lookup fixes one score, and the ranking may list that recipe later" {
  var reading = Reading.new(100, false)
  reading.add_score(1, 30)
  expect reading.bounds(1) == (30, 30) and reading.bounds(7) == (0, 100) and reading.depth == 0
  reading.add_entry(Entry { recipe: 1, score: 30 })
  expect reading.bounds(7) == (0, 30) and reading.depth == 1
}

test "what a ranking can't have said is refused" {
  var reading = Reading.new(100, false)
  expect reading.add_entry(Entry { recipe: 1, score: 101 }) fails :out_of_order
  reading.add_entry(Entry { recipe: 1, score: 80 })
  reading.add_score(2, 30)

  expect reading.add_entry(Entry { recipe: 3, score: 81 }) fails :out_of_order
  expect reading.add_entry(Entry { recipe: 1, score: 80 }) fails :repeated
  expect reading.add_entry(Entry { recipe: 2, score: 31 }) fails :changed
  expect reading.add_score(3, 81) fails :out_of_order
  expect reading.add_score(1, 79) fails :changed
}

test "a ranking that promises ties by id is held to it" {
  var reading = Reading.new(100, true)
  expect not reading.is_past(4)
  reading.add_entry(Entry { recipe: 5, score: 80 })
  expect reading.is_past(5) and not reading.is_past(6)
  expect reading.add_entry(Entry { recipe: 4, score: 80 }) fails :out_of_order
  reading.add_entry(Entry { recipe: 4, score: 79 })
}
