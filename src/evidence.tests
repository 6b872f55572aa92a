fn two_rankings() -> Evidence {
  Evidence.new([Criterion { weight: 3, max_score: 10 }, Criterion { weight: 1, max_score: 100 }])
}

fn Evidence.bounds(self, recipe: RecipeId) -> (Int, Int) {
  (@worst_case(recipe).total, @best_case(recipe).total)
}

test "a total's bounds close in as its scores arrive" {
  var evidence = two_rankings()
  expect evidence.threshold() == 130

  evidence.add_entry(0, Entry { recipe: 1, score: 9 })
  expect evidence.bounds(1) == (27, 127) and evidence.threshold() == 127

  evidence.add_entry(1, Entry { recipe: 2, score: 60 })
  expect evidence.bounds(1) == (27, 87) and evidence.bounds(2) == (60, 87)

  evidence.add_score(1, 1, 50)
  expect evidence.bounds(1) == (77, 77) and evidence.threshold() == 87
}

test "a total that equals the threshold could still lose a tie to an unseen recipe" {
  var evidence = two_rankings()
  evidence.add_entry(0, Entry { recipe: 5, score: 9 })
  evidence.add_entry(1, Entry { recipe: 5, score: 60 })
  expect not evidence.outranks_unseen(evidence.worst_case(5))

  evidence.add_entry(1, Entry { recipe: 6, score: 59 })
  expect evidence.outranks_unseen(evidence.worst_case(5))
}

test "with ties in any order, a total of 0 is only safe once every ranking has ended" {
  var evidence = two_rankings()
  evidence.add_entry(0, Entry { recipe: 5, score: 0 })
  evidence.finish(1)
  expect not evidence.outranks_unseen(evidence.worst_case(5))

  evidence.finish(0)
  expect evidence.outranks_unseen(evidence.worst_case(5))
}

test "a second ranking's entry doesn't undo a dietary check" {
  var evidence = two_rankings()
  evidence.add_entry(0, Entry { recipe: 5, score: 9 })
  evidence.add_check(5, false)
  evidence.add_entry(1, Entry { recipe: 5, score: 60 })
  expect evidence.seen.get(5) == :failed
}
