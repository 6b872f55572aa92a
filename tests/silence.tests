// Pages from sources that stop answering.

import ../src/protocol { Batch, Request }
import ./asking { Asking, Call }
import ./site {
  Fault, Few, Ranking, Site, Sketch, SmallId, SmallTotal, marks_of, numbered, ranking, site_from,
  totals_of,
}

test "whatever goes unanswered, a page tells no lies, and a later one recovers" (
  sketches: List<Sketch>,
  forbidden: List<SmallId>,
  limits: [Few; 5],
  askings: List<Asking>,
  minimum: SmallTotal,
) {
  single = Site { ..site_from(sketches, forbidden), minimum: each(0, minimum) }
  var site = each(single, single.with_limits(limits)), search = site.search(), passed = Set<Int>()
  truth = site.score_everything()
  allowed = Site { ..site, minimum: 0 }.score_everything()
  for asking in askings {
    for Call { request, reply, .. } in asking.run(edit site, edit search, [:outage, :giving_up]) {
      if request is :check(recipes) and reply is :verdicts(verdicts) {
        for at, recipe in recipes {
          if verdicts[at] == true { passed.add(recipe) }
        }
      }
    }

    page = search.page()
    for index, place in page.places {
      expect passed.has(place.recipe) and place.max_total >= site.minimum
      expect allowed.any(((id, total)) => {
        id == place.recipe and place.min_total <= total <= place.max_total
      })

      if place.is_certain { expect truth[asking.offset + index].0 == place.recipe }
    }

    if page.is_complete {
      expect totals_of(page) == site.expected_page(asking.offset, asking.size)
    }

    if page.is_last { expect truth.size <= asking.offset + asking.size }
  }

  site.faults = []
  recovered = site.serve_page(edit search, 0, 20)
  expect recovered.is_complete and totals_of(recovered) == truth
}

test "while an outage lasts, paging repeats nothing, and marks all that one long page would" (
  sketches: List<Sketch>,
  forbidden: List<SmallId>,
  faults: List<Fault>,
  healthy_calls: Few,
  size: Few,
) {
  var site = Site { ..site_from(sketches, forbidden), patience: 100 }, search = site.search()
  search.start_page(0, size + 1)
  for _ in 0..healthy_calls { search.reply(site.answer(search.next_request() else break)) }

  // One missing score isn't a lasting outage, as the next test shows.
  lasting = faults.filter(fault => fault is not :no_score(_, _) | :bad_score(_, _))
  site.faults = lasting.first_items(3)
  var shown = List<(Int, Bool)>()
  loop {
    page = site.serve_page(edit search, shown.size, size + 1)
    shown.append(marks_of(page))
    if page.places.size <= size { break }
  }

  expect shown == marks_of(site.serve_page(edit search, 0, 20))
}

test "a missing score only ends the single lookups of a page that needs it" {
  var site = Site {
    rankings: [ranking(1, []), Ranking { ..ranking(1, [(1, 9), (2, 8)]), batch_size: 2 }],
    forbidden: Set.of([1]),
    faults: [:no_scans(0), :no_score(0, 1)],
  }

  var search = site.search()
  expect site.serve_page(edit search, 0, 1).places[0].max_total == 108
  expect site.serve_page(edit search, 0, 1).places[0].max_total == 8
}

test "during an outage, a page reads just one recipe past its end" {
  var site = Site {
    rankings: [Ranking { ..numbered(100), ties_by_id: true }],
    faults: [:no_check(0)],
  }

  var search = site.search()
  for offset in 0..15 by 5 {
    expect site.serve_page(edit search, offset, 5).places.size == 5

    // These are the hidden recipe, those shown so far, and one more.
    expect site.asked.count(request => request is :scan(_)) == 1 + offset + 5 + 1
  }
}

test "a dead source doesn't make a page read the others to the end" {
  var site = Site {
    rankings: [numbered(100), numbered(100)],
    faults: [:no_scans(1), :no_lookups(1)],
  }

  var search = site.search()
  expect marks_of(site.serve_page(edit search, 0, 3)) == [(0, false), (1, false), (2, false)]

  // It takes a fifth entry to show that nothing unread ties with the fourth.
  expect site.asked.count(request => request is :scan(scan) and scan.source == 0) == 5
  expect site.asked.count(request => request is :check(_)) == 4
  expect site.asked.size == 5 + 4 + 2
}

test "in any outage, dear checks pass at most one recipe more than the page needs" (
  sketches: List<Sketch>,
  forbidden: List<SmallId>,
  faults: List<Fault>,
  offset: Few,
  size: Few,
) {
  var site = Site { ..site_from(sketches, forbidden), check_cost: u32.max_value() }
  var search = site.search(), passes = 0
  site.faults = faults.first_items(3)
  search.start_page(offset, size)
  while search.next_request() is some(request) {
    reply = site.answer(request)
    if reply == :verdicts([true]) { passes += 1 }
    search.reply(reply)
  }

  expect passes <= offset + size + 1
}

fn is_retry_of(request: Request, missed: Request) -> Bool {
  match (request, missed) {
    (:scan(a), :scan(b)) => a.source == b.source
    (:look_up(a), :look_up(b)) => a.source == b.source
    else => request == missed
  }
}

test "with flaky sources, a page repeats no answered or missed call, and stops once it's settled" (
  sketches: List<Sketch>,
  forbidden: List<SmallId>,
  askings: List<Asking>,
) {
  var site = site_from(sketches, forbidden), search = site.search(), answered = List<Request>()
  for asking in askings {
    var missed = List<Request>()
    for Call { request, reply, was_settled } in asking.run(edit site, edit search, [:silences]) {
      expect not answered.has(request) and not missed.any(miss => is_retry_of(request, miss))
      expect not was_settled
      if reply is :silence { missed.push(request) } else { answered.push(request) }
    }

    if missed.is_empty() { expect search.page().is_complete }
  }
}

test "a source that dies leaves the clear winner certain, and the close ones guesses" {
  var site = Site {
    rankings: [ranking(10, [(1, 90), (2, 50), (3, 45), (4, 0)]), ranking(1, [(3, 99), (2, 1)])],
    faults: [:no_scans(1), :no_lookups(1)],
  }

  var search = site.search()
  page = site.serve_page(edit search, 0, 3)
  expect marks_of(page) == [(1, true), (2, false), (3, false)] and not page.is_complete
  expect page.places[0].min_total == 900 and page.places[0].max_total == 1000

  site.faults = []
  expect totals_of(site.serve_page(edit search, 0, 3)) == [(1, 900), (3, 549), (2, 501)]
}

test "scans and lookups stand in for each other" {
  var site = Site {
    rankings: [ranking(10, [(1, 90), (2, 50), (3, 45), (4, 0)]), ranking(1, [(3, 99), (2, 1)])],
    faults: [each(Fault.no_scans(1), Fault.no_lookups(1))],
  }

  var search = site.search()
  page = site.serve_page(edit search, 0, 3)
  expect page.is_complete and totals_of(page) == site.expected_page(0, 3)
}

test "an unanswered check hides its recipe, and the page is filled from below" {
  var site = Site {
    rankings: [ranking(1, [(1, 90), (2, 80), (3, 70), (4, 60)])],
    faults: [:no_check(2)],
  }

  var search = site.search()
  expect marks_of(site.serve_page(edit search, 0, 3)) == [(1, true), (3, false), (4, false)]
}

test "an unanswered check does no harm if its recipe turns out to rank too low" {
  var site = Site {
    rankings: [ranking(1, [(1, 90), (2, 80), (3, 1)]), ranking(1, [(2, 80), (3, 2), (1, 1)])],
    check_cost: 0,
    faults: [:no_check(1), :no_scans(1)],
  }

  var search = site.search()
  page = site.serve_page(edit search, 0, 1)
  expect site.asked.has(:check([1])) and page.is_complete and totals_of(page) == [(2, 160)]
}

test "a dead checker isn't asked about every recipe" {
  var site = Site { rankings: [numbered(100)], faults: [:no_checks] }, search = site.search()
  page = site.serve_page(edit search, 0, 10)
  expect page.places.is_empty() and not page.is_complete
  expect site.asked.count(request => request is :check(_)) == 3 and site.asked.size < 10
}

test "recipes whose checks never answer don't stop the paging" {
  var site = Site {
    rankings: [numbered(20)],
    faults: [:no_check(1), :no_check(3), :no_check(5), :no_check(7)],
  }

  var search = site.search()
  expect site.serve_page(edit search, 0, 5).places.map(place => place.recipe) == [0, 2, 4, 6, 8]
  expect site.serve_page(edit search, 5, 3).places.map(place => place.recipe) == [9, 10, 11]
}

test "an empty batch that isn't the last counts as silence" {
  var search = Site { rankings: [ranking(1, [(1, 90)])] }.search()
  search.start_page(0, 1)
  expect search.next_request() is some(:scan(_))
  search.reply(:batch(Batch { entries: [], is_last: false }))
  expect search.next_request() is none and not search.page().is_complete
}
