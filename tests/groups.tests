// Lookups and checks that name many recipes.

import ../src/protocol { GroupLookup, Lookup, Question, Scan }
import ./asking { Asking, Call }
import ./site { Few, Ranking, Site, Sketch, SmallId, marks_of, ranking, site_from, totals_of }

fn five_recipes(check_limit: u32) -> Site {
  rating = ranking(1, [(1, 90), (2, 80), (3, 70), (4, 60), (5, 50)])
  Site { rankings: [Ranking { ..rating, batch_size: 5 }], forbidden: Set.of([1, 4]), check_limit }
}

test "whatever the limits, a page is the one that single calls give" (
  sketches: List<Sketch>,
  forbidden: List<SmallId>,
  limits: [Few; 5],
  ranges: List<(Few, Few)>,
) {
  var single = site_from(sketches, forbidden), single_search = single.search()
  var site = single.with_limits(limits), search = site.search()
  for (offset, size) in ranges {
    page = site.serve_page(edit search, offset, size)
    expect page.is_complete and totals_of(page) == site.expected_page(offset, size)
    expect page.places == single.serve_page(edit single_search, offset, size).places
  }
}

test "checks name the best recipes first, and each of them once" {
  var site = five_recipes(2), search = site.search()
  for _ in 0..2 {
    expect totals_of(site.serve_page(edit search, 0, 10)) == [(2, 80), (3, 70), (5, 50)]
    expect site.asked[1..] == [:check([1, 2]), :check([3, 4]), :check([5])]
  }
}

test "a lookup leaves out the recipes that are unsuitable, or whose scores are known" {
  var site = five_recipes(u32.max_value())
  site.check_cost = 0
  site.rankings[0].weight = 10
  site.rankings.push(Ranking { ..ranking(1, [(3, 9), (5, 8), (2, 7)]), lookup_limit: 10 })
  site.rankings[0].prices.scan = 1000
  var search = site.search()
  search.start_page(0, 3)
  expect search.next_request() == :scan(Scan { source: 1, offset: 0 })
  search.reply(site.answer(:scan(Scan { source: 1, offset: 0 })))

  site.faults = [:no_scans(1)]
  expect site.serve_page(edit search, 0, 3).is_complete
  lookups = site.asked.filter(request => request is :look_up(_))
  expect lookups == [:look_up(GroupLookup { source: 1, recipes: [2, 5] })]
}

test "a group that got no reply before its page ended is named again by the next" {
  var site = five_recipes(10), search = site.search()
  search.start_page(0, 1)
  search.reply(site.answer(search.next_request() else panic("it has to scan")))
  for _ in 0..2 {
    expect search.next_request() == :check([1, 2, 3, 4, 5])
    search.start_page(0, 1)
  }
}

test "a check that answers some of its recipes doesn't try the patience" {
  var site = Site { ..five_recipes(2), patience: 1, faults: [:no_check(1), :no_check(4)] }
  var search = site.search()
  expect marks_of(site.serve_page(edit search, 0, 10)) == [(2, false), (3, false), (5, false)]

  site.faults = []
  site.asked.clear()
  expect site.serve_page(edit search, 0, 10).is_complete and site.asked == [:check([1, 4])]
}

test "a check that answers none of its recipes counts once against the patience" {
  var site = Site { ..five_recipes(2), patience: 2 }, search = site.search()
  site.faults = if each(true, false) {
    [:no_checks]
  } else {
    [:no_check(1), :no_check(2), :no_check(3), :no_check(4)]
  }

  expect site.serve_page(edit search, 0, 10).places.is_empty()
  expect site.asked[1..] == [:check([1, 2]), :check([3, 4])]
}

test "a check is only a retry if an earlier page missed all of its recipes" {
  var site = Site { ..five_recipes(2), patience: 1, faults: [:no_check(2)], forbidden: Set() }
  var search = site.search()
  expect site.serve_page(edit search, 0, 1).is_complete

  // Recipe 3 is new, so the first miss uses up the patience.
  site.faults = [:no_checks]
  site.asked.clear()
  _ = site.serve_page(edit search, 0, 10)
  expect site.asked == [:check([2, 3])]

  site.asked.clear()
  _ = site.serve_page(edit search, 0, 10)
  expect site.asked == [:check([2]), :check([4, 5]), :check([3])]
}

fn lookups_of(site: Site) -> List<List<Int>> {
  site.asked.filter_map(request => if request is :look_up(group) { group.recipes } else { none })
}

test "a source's lookups only end when one of them answers none of its recipes" {
  var site = Site { ..five_recipes(1), forbidden: Set(), faults: [:no_scans(1), :no_score(1, 1)] }
  site.rankings.push(Ranking { ..ranking(1, []), lookup_limit: 2 })
  site.faults += [:no_score(1, 3), :no_score(1, 4)]
  var search = site.search()
  page = site.serve_page(edit search, 0, 10)
  expect page.places.map(place => (place.recipe, place.max_total))
    == [(1, 190), (3, 170), (4, 160), (5, 150), (2, 80)]

  expect lookups_of(site) == [[1, 2], [3, 4]]

  site.faults = [:no_scans(1)]
  site.asked.clear()
  _ = site.serve_page(edit search, 0, 10)
  expect lookups_of(site) == [[1, 5], [3], [4]]
}

test "a scan stands in for a score that was left out" {
  var site = Site { ..five_recipes(1), faults: [:no_score(1, 2)] }
  site.rankings.push(Ranking { ..ranking(1, [(3, 9), (5, 8), (2, 7)]), lookup_limit: 10 })
  site.rankings[0].weight = 100
  var search = site.search()
  page = site.serve_page(edit search, 0, 1)
  expect page.is_complete and totals_of(page) == [(2, 8007)]
  expect site.asked.count(request => request is :look_up(_)) == 1
}

test "whatever is left out, a call only names what it may, and none follows a settled page" (
  sketches: List<Sketch>,
  forbidden: List<SmallId>,
  limits: [Few; 5],
  askings: List<Asking>,
) {
  var site = site_from(sketches, forbidden).with_limits(limits), search = site.search()
  var listed = Set<Int>(), told = Set<Question>(), ended = Set<Int>()
  for drawn in askings {
    asking = Asking { ..drawn, faults: drawn.faults.first_items(1) }
    var missed = Set<Question>()
    for call in asking.run(edit site, edit search, [:outage, :gaps]) {
      Call { request, reply, was_settled } = call
      expect not was_settled
      is_given: List<Bool> = match reply {
        :scores(scores) => scores.map(score => score is not none)
        :verdicts(verdicts) => verdicts.map(verdict => verdict is not none)
        else => []
      }

      var named = List<Question>()
      match request {
        :scan(Scan { source, .. }) => if reply is :batch(batch) {
          for entry in batch.entries {
            listed.add(entry.recipe)
            told.add(:look_up(Lookup { source, recipe: entry.recipe }))
          }

          // All the other scores are then known to be 0.
          if batch.is_last or batch.entries.any(entry => entry.score == 0) { ended.add(source) }
        }
        :look_up(GroupLookup { source, recipes }) => {
          expect 0 < recipes.size <= site.rankings[source].lookup_limit and not ended.has(source)
          for recipe in recipes {
            expect listed.has(recipe)
              and not (told.has(:check(recipe)) and site.forbidden.has(recipe))
            named.push(:look_up(Lookup { source, recipe }))
          }
        }
        :check(recipes) => {
          expect 0 < recipes.size <= site.check_limit and recipes.all(recipe => listed.has(recipe))
          named = recipes.map(recipe => Question.check(recipe))
        }
      }

      for at, question in named {
        expect not told.has(question) and not missed.has(question)
        if is_given.get(at) == true { told.add(question) } else { missed.add(question) }
      }
    }
  }
}
