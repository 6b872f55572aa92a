// Searches that leave out the recipes below a minimum total.

import ../src/page { Page, Place }
import ./site { Few, Site, Sketch, SmallId, SmallTotal, marks_of, ranking, site_from, totals_of }

test "paging gives what it would with no minimum, up to the last recipe that reaches it" (
  sketches: List<Sketch>,
  forbidden: List<SmallId>,
  limits: [Few; 5],
  minimum: SmallTotal,
  size: Few,
) {
  var plain = site_from(sketches, forbidden), plain_search = plain.search()
  var site = Site { ..plain.with_limits(limits), minimum }, search = site.search()
  var shown = List<(Int, Int)>()
  loop {
    page = site.serve_page(edit search, shown.size, size + 1)
    expect page.is_complete
    shown.append(totals_of(page))
    if page.is_last { break }
    expect page.places.size == size + 1
  }

  all = totals_of(plain.serve_page(edit plain_search, 0, 20))
  expect shown == all[..all.count(((_, total)) => total >= minimum)]
}

test "a clear leader is only certain if it's sure to reach the minimum" {
  minimum = each(900, 901, 1000)
  var site = Site {
    rankings: [ranking(10, [(1, 90), (2, 50), (3, 45)]), ranking(1, [(3, 99)])],
    minimum,
    faults: [:no_scans(1), :no_lookups(1)],
  }

  var search = site.search()
  expect site.serve_page(edit search, 0, 3) == Page {
    places: [Place { recipe: 1, min_total: 900, max_total: 1000, is_certain: minimum == 900 }],
    is_complete: false,
    is_last: true,
  }

  site.faults = []
  page = site.serve_page(edit search, 0, 3)
  expect page.is_complete and page.is_last and totals_of(page) == site.score_everything()
}

test "an unanswered check only leaves a page in doubt if its recipe could reach the minimum" {
  minimum = each(80, 81)
  var site = Site { rankings: [ranking(1, [(1, 90), (2, 80)])], minimum, faults: [:no_check(2)] }
  var search = site.search()
  page = site.serve_page(edit search, 0, 10)
  expect marks_of(page) == [(1, true)]
  expect page.is_complete == (minimum == 81) and page.is_last == (minimum == 81)
}
