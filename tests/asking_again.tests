// What a reader gets by asking for a page again and again, while some calls keep missing.

import ../src/page { Page }
import ../toprank { Search }
import ./asking { Asking }
import ./site {
  Fault, Few, Ranking, Site, Sketch, SmallId, numbered, ranking, site_from, totals_of,
}

// A recipe whose check gets no answer, and how it fails.
data BadRow { recipe: SmallId, breaks_its_group: Bool }

fn BadRow.fault(self) -> Fault {
  if @breaks_its_group { :bad_check(@recipe) } else { :no_check(@recipe) }
}

test "whichever checks fail, asking again gives the page that leaving out just those would" (
  sketches: List<Sketch>,
  forbidden: List<SmallId>,
  limits: [Few; 5],
  patience: Few,
  bad_rows: List<BadRow>,
  offset: Few,
  size: Few,
) {
  var site = Site { ..site_from(sketches, forbidden).with_limits(limits), patience: patience + 1 }
  var search = site.search(), without_them = copy site
  for row in bad_rows.first_items(6) {
    site.faults.push(row.fault())
    without_them.forbidden.add(row.recipe)
  }

  for _ in 0..30 { _ = site.serve_page(edit search, offset, size) }
  expect totals_of(search.page()) == without_them.expected_page(offset, size)
}

// One recipe's check, which is a bad row until it recovers, if it ever does.
data Checker { recovers_after: Few?, breaks_its_group: Bool }

// Lists one recipe for each checker, with ids from 0.
fn site_with(checkers: [Checker], limit: Few, patience: Few) -> Site {
  rating = Ranking { ..numbered(checkers.size), batch_size: 5 }
  Site { rankings: [rating], check_limit: limit + 1, patience: patience + 1 }
}

// `elapsed` says how far each recipe has come toward its recovery.
fn faults_of(checkers: [Checker], elapsed: fn(Int) -> Int) -> List<Fault> {
  var faults = List<Fault>()
  for recipe, Checker { recovers_after, breaks_its_group } in checkers {
    if recovers_after is some(wait) and elapsed(recipe) >= wait { continue }
    faults.push(BadRow { recipe, breaks_its_group }.fault())
  }

  faults
}

fn expect_the_recovered(checkers: [Checker], page: Page) {
  shown = page.places.map(place => place.recipe)
  for id, checker in checkers { expect shown.has(id) == (checker.recovers_after is not none) }
}

test "asking for a page again and again shows every recipe whose check would now be answered" (
  drawn: List<Checker>,
  limit: Few,
  patience: Few,
) {
  checkers = drawn.first_items(9)
  single = Site { rankings: [numbered(checkers.size)], patience: patience + 1 }
  var site = each(single, site_with(checkers, limit, patience)), search = site.search()

  // This is enough for each recipe to have as many turns as any needs.
  for _ in 0..5 * checkers.size {
    site.faults = faults_of(checkers, id => {
      site.asked.count(request => request is :check(recipes) and recipes.has(id))
    })

    _ = site.serve_page(edit search, 0, 10)
  }

  expect_the_recovered(checkers, search.page())
}

test "whichever pages come in between, asking again shows each recipe whose check recovered" (
  checkers: [Checker; 9],
  limit: Few,
  patience: Few,
  between: List<Asking>,
) {
  var site = site_with(checkers, limit, patience), search = site.search()
  for round in 0..30 {
    site.faults = faults_of(checkers, _ => round)
    for asking in between.first_items(3) { _ = asking.run(edit site, edit search, [:giving_up]) }
    _ = site.serve_page(edit search, 0, 9)
  }

  expect_the_recovered(checkers, search.page())
}

test "a check that recovers is made again, though every new one goes unanswered" (patience: Few) {
  pairs = List.filled_by(1000, id => (id, u32(1)))
  rating = Ranking { ..ranking(1, pairs), ties_by_id: true }
  var site = Site { rankings: [rating], patience: patience + 1, faults: [:no_checks] }
  var search = site.search(), recovered = each(0..9)
  for _ in 0..9 { _ = site.serve_page(edit search, 0, 1) }

  for _ in 0..60 {
    search.start_page(0, 1)
    while search.next_request() is some(request) {
      site.faults = if request == :check([recovered]) { [] } else { [:no_checks] }
      search.reply(site.answer(request))
    }
  }

  expect totals_of(search.page()) == [(recovered, 1)]
}

test "with no scans to stand in, asking again gets past a row that breaks a group lookup" (
  bad_row: SmallId,
  limit: Few,
) {
  rating = Ranking { ..numbered(9), weight: 1000, batch_size: 9 }
  speed = Ranking { ..ranking(1, List.filled_by(9, id => (id, u32(7)))), lookup_limit: limit + 1 }
  var site = Site { rankings: [rating, speed], faults: [:no_scans(1), :bad_score(1, bad_row)] }

  // The page ends just before that row, so single lookups would complete it.
  var search = site.search(), size = if bad_row < 0 { 9 } else { bad_row }
  _ = site.serve_page(edit search, 0, size)
  expect totals_of(site.serve_page(edit search, 0, size)) == site.expected_page(0, size)
}

test "a page that puts off its retries stops once it's settled, and is complete if it misses none" (
  sketches: List<Sketch>,
  forbidden: List<SmallId>,
  limits: [Few; 5],
  askings: List<Asking>,
) {
  var site = site_from(sketches, forbidden).with_limits(limits), search = site.search()
  for asking in askings {
    calls = asking.run(edit site, edit search, [:silences, :interruptions])
    expect not calls.any(call => call.was_settled)
    if not calls.any(call => call.reply is :silence | :interrupted) {
      expect search.page().is_complete
      expect totals_of(search.page()) == site.expected_page(asking.offset, asking.size)
    }
  }
}

test "retries stop after as many misses in a row as the patience allows" {
  var site = Site { rankings: [numbered(20)] }, search = site.search()
  site.faults = [:no_check(0), :no_check(2), :no_check(4), :no_check(6), :no_check(8)]
  expect checks_for_top_six(edit site, edit search) == List.filled_by(12, id => id)
  for last in [4, 6, 8] {
    expect checks_for_top_six(edit site, edit search) == [0, 2, last]
  }

  // An answer starts the count again.
  site.faults.retain(fault => fault != :no_check(4))
  expect checks_for_top_six(edit site, edit search) == [0, 2, 4, 6, 8]
}

fn checks_for_top_six(edit site: Site, edit search: Search) -> List<Int> {
  site.asked.clear()
  _ = site.serve_page(edit search, 0, 6)
  site.asked.filter_map(request => if request is :check([recipe]) { recipe } else { none })
}

test "a check that was missed once is retried, even behind three that never answer" {
  var site = Site { rankings: [numbered(20)] }, search = site.search()
  site.faults = [:no_check(0), :no_check(2), :no_check(4), :no_check(6)]
  _ = site.serve_page(edit search, 0, 4)

  site.faults.retain(fault => fault != :no_check(6))
  _ = site.serve_page(edit search, 0, 4)
  expect site.serve_page(edit search, 0, 4).places.map(place => place.recipe) == [1, 3, 5, 6]
}

test "retrying a dead checker doesn't get dearer each time" {
  var site = Site { rankings: [numbered(100)], faults: [:no_checks] }, search = site.search()
  for _ in 0..10 {
    site.asked.clear()
    expect site.serve_page(edit search, 0, 10).places.is_empty()
    expect site.asked.count(request => request is :check(_)) <= 6
  }

  site.faults = []
  expect site.serve_page(edit search, 0, 10).is_complete
}
