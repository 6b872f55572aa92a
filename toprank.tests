import ./src/reading { Entry }

fn source(weight: u32, max_score: Score) -> Source {
  Source { criterion: Criterion { weight, max_score }, prices: Prices { scan: 1, lookup: 1 } }
}

fn one_source() -> Search {
  var search = Search.new([source(1, 100)], 1, 1)
  search.start_page(0, 1)
  search
}

test "the highest total has to fit" {
  // 2^63 - 1 is 2^31 * (2^32 - 1) + (2^31 - 1).
  large = source(1 << 31, u32.max_value())
  _ = Search.new([large, source(1, (1 << 31) - 1)], 1, 1)
  expect Search.new([large, source(1, 1 << 31)], 1, 1) fails :total_too_large
}

test "a minimum can be any number but a negative one" {
  _ = Search.new([source(1, 100)], 1, 1, minimum: each(0, 101, Int.max_value()))
  negative = each(-1, Int.min_value())
  expect Search.new([source(1, 100)], 1, 1, minimum: negative) fails :negative_minimum
}

test "a page's range can't be negative" {
  var search = one_source()
  expect search.start_page(-1, 1) fails :bad_range
  expect search.start_page(0, -1) fails :bad_range
}

test "a reply has to fit the request, which waits until one does" {
  var search = one_source()
  expect search.reply(:verdicts([true])) fails :unexpected_reply
  request = search.next_request()
  expect search.reply(:verdicts([true])) fails :unexpected_reply
  expect search.next_request() == request
}

test "a reply has to have one answer for each recipe" {
  var search = Search.new([source(100, 100), source(1, 10)], 1, 1)
  search.start_page(0, 1)
  _ = search.next_request()
  search.reply(:batch(Batch { entries: [Entry { recipe: 7, score: 50 }], is_last: true }))
  expect search.next_request() is some(:look_up(_))
  expect search.reply(:scores([])) fails :unexpected_reply
  expect search.reply(:scores([1, 2])) fails :unexpected_reply
  search.reply(:scores([1]))
  expect search.next_request() is some(:check(_))
  expect search.reply(:verdicts([])) fails :unexpected_reply
  expect search.reply(:verdicts([true, true])) fails :unexpected_reply
}

test "a contradiction ends the search" {
  var search = one_source()
  _ = search.next_request()
  entries = [Entry { recipe: 1, score: 5 }, Entry { recipe: 2, score: 6 }]
  expect search.reply(:batch(Batch { entries, is_last: true })) fails :contradiction(Contradiction {
    source: 0,
    recipe: 2,
    flaw: :out_of_order,
  })

  search.start_page(0, 1)
  expect search.next_request() fails :contradiction(_)
  expect search.page() fails :contradiction(_)
}

test "a lookup's contradiction ends the search too" {
  var search = Search.new([source(100, 100), source(1, 10)], 1, 1)
  search.start_page(0, 1)
  _ = search.next_request()
  search.reply(:batch(Batch { entries: [Entry { recipe: 7, score: 50 }], is_last: true }))
  expect search.next_request() == :look_up(GroupLookup { source: 1, recipes: [7] })
  expect search.reply(:scores([11])) fails :contradiction(Contradiction {
    source: 1,
    recipe: 7,
    flaw: :out_of_order,
  })

  expect search.page() fails :contradiction(_)
}

test "a ranking that skips a recipe whose score was looked up ends the search" {
  var search = Search.new([source(100, 100), source(1, 10)], 1, 1)
  search.start_page(0, 2)
  _ = search.next_request()
  search.reply(:batch(Batch { entries: [Entry { recipe: 7, score: 50 }], is_last: true }))
  expect search.next_request() == :look_up(GroupLookup { source: 1, recipes: [7] })
  search.reply(:scores([9]))
  expect search.next_request() == :check([7])
  search.reply(:verdicts([true]))

  ends_early = Batch { entries: [], is_last: true }
  goes_past = Batch { entries: [Entry { recipe: 8, score: 3 }], is_last: false }
  expect search.next_request() is some(:scan(_))
  expect search.reply(:batch(each(ends_early, goes_past))) fails :contradiction(Contradiction {
    source: 1,
    recipe: 7,
    flaw: :skipped,
  })

  expect search.page() fails :contradiction(_)
}
