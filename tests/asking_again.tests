// What a reader gets by asking for a page again and again, while some calls keep missing.

import ../src/protocol { Reply }
import ./site {
  Fault, Few, Ranking, Site, Sketch, SmallId, knows_the_first, ranking, site_from, totals_of,
}

// A recipe whose check never gets an answer, and how it fails.
data BadRow { recipe: SmallId, breaks_its_group: Bool }

fn BadRow.fault(self) -> Fault {
  if @breaks_its_group { :bad_check(@recipe) } else { :no_check(@recipe) }
}

test "whichever checks fail, asking again gives the page that leaving out just those would" (
  sketches: List<Sketch>,
  forbidden: List<SmallId>,
  limits: [Few; 5],
  patience: Few,
  bad_rows: List<BadRow>,
  offset: Few,
  size: Few,
) {
  var site = Site { ..site_from(sketches, forbidden).with_limits(limits), patience: patience + 1 }
  var search = site.search(), without_them = copy site
  for row in bad_rows.first_items(6) {
    site.faults.push(row.fault())
    without_them.forbidden.add(row.recipe)
  }

  for _ in 0..30 { _ = site.serve_page(edit search, offset, size) }
  expect totals_of(search.page()) == without_them.expected_page(offset, size)
}

type Checker = answers | recovers | leaves_out | breaks_its_group

// A page that's asked for in between. If it has a number of calls, it ends after those.
data Visit { offset: Few, size: Few, calls: Few? }

// Lists one recipe for each checker, with ids from 0.
fn site_with(checkers: [Checker], limit: Few, patience: Few) -> Site {
  pairs = List.filled_by(checkers.size, id => (id, u32(100 - id)))
  rating = Ranking { ..ranking(1, pairs), batch_size: 5 }
  Site { rankings: [rating], check_limit: limit + 1, patience: patience + 1 }
}

fn faults_of(checkers: [Checker], has_recovered: Bool) -> List<Fault> {
  var faults = List<Fault>()
  for id, checker in checkers {
    match checker {
      :answers => {}
      :recovers => if not has_recovered { faults.push(:bad_check(id)) }
      :leaves_out => faults.push(:no_check(id))
      :breaks_its_group => faults.push(:bad_check(id))
    }
  }

  faults
}

test "whichever pages come in between, asking again shows each recipe whose check recovered" (
  checkers: [Checker; 9],
  limit: Few,
  patience: Few,
  between: List<Visit>,
) {
  var site = site_with(checkers, limit, patience), search = site.search()
  for round in 0..30 {
    site.faults = faults_of(checkers, round >= 3)
    for visit in between.first_items(3) {
      search.start_page(visit.offset, visit.size)
      for _ in 0..(visit.calls else 100) {
        search.reply(site.answer(search.next_request() else break))
      }
    }

    _ = site.serve_page(edit search, 0, 9)
  }

  shown = search.page().places.map(place => place.recipe)
  for id, checker in checkers { expect shown.has(id) == (checker is :answers | :recovers) }
}

test "a check that recovers is made again, though every new one goes unanswered" (patience: Few) {
  pairs = List.filled_by(1000, id => (id, u32(1)))
  rating = Ranking { ..ranking(1, pairs), ties_by_id: true }
  var site = Site { rankings: [rating], patience: patience + 1, faults: [:no_checks] }
  var search = site.search(), recovered = each(0..9)
  for _ in 0..9 { _ = site.serve_page(edit search, 0, 1) }

  for _ in 0..60 {
    search.start_page(0, 1)
    while search.next_request() is some(request) {
      site.faults = if request == :check([recovered]) { [] } else { [:no_checks] }
      search.reply(site.answer(request))
    }
  }

  expect totals_of(search.page()) == [(recovered, 1)]
}

test "with no scans to stand in, asking again gets past a row that breaks a group lookup" (
  bad_row: SmallId,
  limit: Few,
) {
  rating = Ranking { ..ranking(1000, List.filled_by(9, id => (id, u32(100 - id)))), batch_size: 9 }
  speed = Ranking { ..ranking(1, List.filled_by(9, id => (id, u32(7)))), lookup_limit: limit + 1 }
  var site = Site { rankings: [rating, speed], faults: [:no_scans(1), :bad_score(1, bad_row)] }

  // The page ends just before that row, so single lookups would complete it.
  var search = site.search(), size = if bad_row < 0 { 9 } else { bad_row }
  _ = site.serve_page(edit search, 0, size)
  expect totals_of(site.serve_page(edit search, 0, size)) == site.expected_page(0, size)
}

// What happens to one call, and how long that takes. A page ends at a call that's interrupted.
type Outcome = answered | silent | interrupted
data Asking { offset: Few, size: Few, calls: List<(Outcome, Few)> }

test "a page that puts off its retries stops once it's settled, and is complete if it misses none" (
  sketches: List<Sketch>,
  forbidden: List<SmallId>,
  limits: [Few; 5],
  askings: List<Asking>,
) {
  var site = site_from(sketches, forbidden).with_limits(limits), search = site.search()
  for Asking { offset, size, calls } in askings {
    var outcomes = List<Outcome>()
    search.start_page(offset, size)
    while search.next_request() is some(request) and not outcomes.has(:interrupted) {
      expect not knows_the_first(search, offset + size)
      (outcome, took) = calls.get(outcomes.size) else (Outcome.answered, u32(0))
      reply: Reply = match outcome {
        :answered => site.answer(request)
        :silent => :silence
        :interrupted => :interrupted
      }

      search.reply(reply, took)
      outcomes.push(outcome)
    }

    if outcomes.all(outcome => outcome == :answered) {
      expect search.page().is_complete
      expect totals_of(search.page()) == site.expected_page(offset, size)
    }
  }
}
