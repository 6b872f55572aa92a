// Pages from sources that always answer.

import ../src/budget { Prices }
import ../src/protocol { GroupLookup, Scan }
import ./site { Few, Ranking, Site, Sketch, SmallId, ranking, site_from, totals_of }

test "any page matches scoring every recipe" (
  sketches: List<Sketch>,
  forbidden: List<SmallId>,
  ranges: List<(Few, Few)>,
) {
  var site = site_from(sketches, forbidden), search = site.search()
  for (offset, size) in ranges {
    page = site.serve_page(edit search, offset, size)
    expect page.is_complete and totals_of(page) == site.expected_page(offset, size)
  }

  expect site.asked.all(request => site.asked.count(other => other == request) == 1)
}

test "paging to the end gives each allowed recipe once" (
  sketches: List<Sketch>,
  forbidden: List<SmallId>,
  size: Few,
) {
  var site = site_from(sketches, forbidden), search = site.search(), shown = List<(Int, Int)>()
  loop {
    page = site.serve_page(edit search, shown.size, size + 1)
    expect page.is_complete
    shown.append(totals_of(page))
    if page.is_last { break }
  }

  expect shown == site.score_everything()
}

test "an unread recipe wins a tie if its id is smaller" {
  var site = Site { rankings: [ranking(1, [(9, 50), (8, 50), (1, 50), (5, 49), (6, 48)])] }
  var search = site.search()
  expect totals_of(site.serve_page(edit search, 0, 1)) == [(1, 50)]
  expect site.asked.count(request => request is :scan(_)) == 4
}

test "a ranking that lists ties by id isn't read to the end of a tie" {
  five_stars = ranking(1, List.filled_by(100, id => (id, u32(5))))
  var site = Site { rankings: [Ranking { ..five_stars, ties_by_id: true }] }
  var search = site.search()
  expect totals_of(site.serve_page(edit search, 0, 2)) == [(0, 5), (1, 5)]
  expect site.asked.count(request => request is :scan(_)) == 2
}

test "a ranking with no weight is only read for recipes whose total is 0" {
  var site = Site { rankings: [ranking(2, [(7, 50), (8, 40)]), ranking(0, [(3, 99), (8, 1)])] }
  var search = site.search()
  expect totals_of(site.serve_page(edit search, 0, 2)) == [(7, 100), (8, 80)]
  expect not site.asked.has(:scan(Scan { source: 1, offset: 0 }))
  expect not site.asked.has(:look_up(GroupLookup { source: 1, recipes: [7] }))

  expect totals_of(site.serve_page(edit search, 2, 2)) == [(3, 0)]
}

test "a page that's asked for again needs no more calls" {
  var site = Site { rankings: [ranking(1, [(1, 9), (2, 8), (3, 1)]), ranking(1, [(2, 9), (3, 1)])] }
  var search = site.search()
  first = site.serve_page(edit search, 0, 2)
  site.asked.clear()
  expect site.serve_page(edit search, 0, 2) == first and site.asked.is_empty()
}

test "a ranking by id can be left partway through its zeros" {
  empty_pantry = ranking(1, List.filled_by(100, id => (id, u32(0))))
  var site = Site { rankings: [Ranking { ..empty_pantry, ties_by_id: true }] }
  var search = site.search()
  expect totals_of(site.serve_page(edit search, 0, 2)) == [(0, 0), (1, 0)]
  expect site.asked.count(request => request is :scan(_)) == 2
}

data Tie { weight: Few, score: Few, scan_price: Few, lookup_price: Few }

test "no tie is read to its end, at any scores and prices, if the rankings list ties by id" (
  ties: List<Tie>,
  size: Few,
) {
  rankings = ties.first_items(3).map(tie => Ranking {
    ..ranking(tie.weight + 1, List.filled_by(200, id => (id, tie.score))),
    ties_by_id: true,
    prices: Prices { scan: tie.scan_price + 1, lookup: tie.lookup_price + 1 },
  })

  var site = Site { rankings }, search = site.search()
  page = site.serve_page(edit search, 0, size)
  expect page.is_complete and totals_of(page) == site.expected_page(0, size)
  expect not site.asked.any(request => request is :scan(scan) and scan.offset == 199)
}
