fn Reading.bounds(self, recipe: RecipeId) -> (Score, Score) {
  (@min_score(recipe), @max_score(recipe))
}

test "each entry lowers the bound on the recipes that are still unread" {
  var reading = Reading.new(100, false)
  expect reading.bounds(7) == (0, 100)
  reading.add_entry(Entry { recipe: 1, score: 80 })
  expect reading.bounds(1) == (80, 80) and reading.bounds(7) == (0, 80)
  reading.finish()
  expect reading.bounds(1) == (80, 80) and reading.bounds(7) == (0, 0)
}

test "a lookup fixes one score, and the ranking may list that recipe later" {
  var reading = Reading.new(100, false)
  reading.add_score(1, 30)
  expect reading.bounds(1) == (30, 30) and reading.bounds(7) == (0, 100) and reading.depth == 0
  reading.add_entry(Entry { recipe: 1, score: 30 })
  expect reading.bounds(7) == (0, 30) and reading.depth == 1
}

test "what a ranking can't have said is refused" {
  var reading = Reading.new(100, false)
  expect reading.add_entry(Entry { recipe: 1, score: 101 }) fails Conflict {
    recipe: 1,
    flaw: :out_of_order,
  }

  reading.add_entry(Entry { recipe: 1, score: 80 })
  reading.add_score(2, 30)

  expect reading.add_entry(Entry { recipe: 3, score: 81 }) fails Conflict {
    recipe: 3,
    flaw: :out_of_order,
  }

  expect reading.add_entry(Entry { recipe: 1, score: 80 }) fails Conflict {
    recipe: 1,
    flaw: :repeated,
  }

  expect reading.add_entry(Entry { recipe: 2, score: 31 }) fails Conflict {
    recipe: 2,
    flaw: :changed,
  }

  expect reading.add_score(3, 81) fails Conflict { recipe: 3, flaw: :out_of_order }
  expect reading.add_score(1, 79) fails Conflict { recipe: 1, flaw: :changed }
}

test "a ranking that promises ties by id is held to it" {
  var reading = Reading.new(100, true)
  expect not reading.is_past(4)
  reading.add_entry(Entry { recipe: 5, score: 80 })
  expect reading.is_past(5) and not reading.is_past(6)
  expect reading.add_entry(Entry { recipe: 4, score: 80 }) fails Conflict {
    recipe: 4,
    flaw: :out_of_order,
  }

  reading.add_entry(Entry { recipe: 4, score: 79 })
}

type Few = u32 where it <= 2
type Statement = next(Few, Few) | scores(Few, Few) | ends

// Every ranking of up to three recipes, with scores from 0 to 2.
fn small_rankings(ties_by_id: Bool) -> List<List<Entry>> {
  var rankings: List<List<Entry>> = [[]], done = 0
  while rankings.get(done) is some(start) {
    longer = List
      .filled_by(9, n => Entry { recipe: n / 3, score: u32(n % 3) })
      .filter(entry => start.all(earlier => may_precede(earlier, entry, ties_by_id)))
      .map(entry => start + [entry])
    rankings.append(longer)
    done += 1
  }

  rankings
}

fn may_precede(a: Entry, b: Entry, ties_by_id: Bool) -> Bool {
  if a.score == b.score and ties_by_id { return a.recipe < b.recipe }
  a.recipe != b.recipe and a.score >= b.score
}

fn Statement.is_true_of(self, ranking: [Entry], depth: Int) -> Bool {
  match self {
    :next(recipe, score) => ranking.get(depth) == Entry { recipe, score }
    :scores(recipe, score) =>
      (ranking.first_where(entry => entry.recipe == recipe)?.score else 0) == score
    :ends => ranking.size == depth
  }
}

fn Reading.accepts(edit self, statement: Statement) -> Bool {
  {
    match statement {
      :next(recipe, score) => @add_entry(Entry { recipe, score })
      :scores(recipe, score) => @add_score(recipe, score)
      :ends => @finish()
    }
  } catch _ {
    return false
  }

  true
}

test "an answer is refused just when no ranking fits it and all the earlier ones" (
  statements: List<Statement>,
  ties_by_id: Bool,
) {
  var reading = Reading.new(2, ties_by_id), possible = small_rankings(ties_by_id)
  for statement in statements {
    // A search never scans a ranking that has ended.
    if reading.is_finished and statement is :next(_, _) { continue }
    fitting = possible.filter(ranking => statement.is_true_of(ranking, reading.depth))
    expect reading.accepts(statement) == (fitting.size > 0)
    if fitting.size > 0 { possible = fitting }
  }
}
