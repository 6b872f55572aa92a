// Searches that leave out the recipes below a minimum total.

import ../src/page { Page, Place }
import ../src/protocol { GroupLookup, Reply, Request, Scan }
import ./asking { Asking, Call }
import ./site {
  Few, Ranking, Site, Sketch, SmallId, SmallTotal, marks_of, ranking, site_from, totals_of,
}

test "paging gives what it would with no minimum, up to the last recipe that reaches it" (
  sketches: List<Sketch>,
  forbidden: List<SmallId>,
  limits: [Few; 5],
  minimum: SmallTotal,
  size: Few,
) {
  var plain = site_from(sketches, forbidden), plain_search = plain.search()
  var site = Site { ..plain.with_limits(limits), minimum }, search = site.search()
  var shown = List<(Int, Int)>()
  loop {
    page = site.serve_page(edit search, shown.size, size + 1)
    expect page.is_complete
    shown.append(totals_of(page))
    if page.is_last { break }
    expect page.places.size == size + 1
  }

  all = totals_of(plain.serve_page(edit plain_search, 0, 20))
  expect shown == all[..all.count(((_, total)) => total >= minimum)]
}

test "a clear leader is only certain if it's sure to reach the minimum" {
  minimum = each(900, 901, 1000)
  var site = Site {
    rankings: [ranking(10, [(1, 90), (2, 50), (3, 45)]), ranking(1, [(3, 99)])],
    minimum,
    faults: [:no_scans(1), :no_lookups(1)],
  }

  var search = site.search()
  expect site.serve_page(edit search, 0, 3) == Page {
    places: [Place { recipe: 1, min_total: 900, max_total: 1000, is_certain: minimum == 900 }],
    is_complete: false,
    is_last: true,
  }

  site.faults = []
  page = site.serve_page(edit search, 0, 3)
  expect page.is_complete and page.is_last and totals_of(page) == site.score_everything()
}

test "an unanswered check only leaves a page in doubt if its recipe could reach the minimum" {
  minimum = each(80, 81)
  var site = Site { rankings: [ranking(1, [(1, 90), (2, 80)])], minimum, faults: [:no_check(2)] }
  var search = site.search()
  page = site.serve_page(edit search, 0, 10)
  expect marks_of(page) == [(1, true)]
  expect page.is_complete == (minimum == 81) and page.is_last == (minimum == 81)
}

test "a group isn't filled up with recipes that fall short" {
  rating = Ranking { ..ranking(1, [(1, 90), (2, 80), (3, 70), (4, 60)]), batch_size: 4 }
  var site = Site { rankings: [rating], minimum: 70, check_limit: 10 }, search = site.search()
  expect site.serve_page(edit search, 0, 1).is_complete
  expect site.asked[1..] == [:check([1, 2, 3])]
}

// A plain record of the replies so far, from which to work out what could still reach the minimum.
data Heard {
  ceilings: List<u32>,
  scores: Map<(Int, Int), u32> = Map(),
  // The recipes that have been listed, and whether each has failed its check.
  has_failed: Map<Int, Bool> = Map(),
}

fn Heard.add(edit self, request: Request, reply: Reply) {
  match (request, reply) {
    (:scan(Scan { source, .. }), :batch(batch)) => {
      for entry in batch.entries {
        @scores[(source, entry.recipe)] = entry.score
        @ceilings[source] = entry.score
        if not @has_failed.has(entry.recipe) { @has_failed[entry.recipe] = false }
      }

      if batch.is_last { @ceilings[source] = 0 }
    }
    (:look_up(GroupLookup { source, recipes }), :scores(scores)) => for at, recipe in recipes {
      if scores[at] is some(score) { @scores[(source, recipe)] = score }
    }
    (:check(recipes), :verdicts(verdicts)) => for at, recipe in recipes {
      @has_failed[recipe] = verdicts[at] == false
    }
    else => {}
  }
}

fn Heard.could_reach(self, site: Site, recipe: Int) -> Bool {
  var best = 0
  for source, each in site.rankings {
    best += Int(each.weight) * Int(@scores.get((source, recipe)) else @ceilings[source])
  }

  best >= site.minimum
}

const unlisted_recipe = 99

fn Heard.could_use(self, site: Site, request: Request) -> Bool {
  match request {
    :scan(Scan { source, .. }) => @could_reach(site, unlisted_recipe)
      or @has_failed.any((recipe, has_failed) => {
        not has_failed and not @scores.has((source, recipe)) and @could_reach(site, recipe)
      })
    :look_up(GroupLookup { recipes, .. }) | :check(recipes) =>
      recipes.all(recipe => @could_reach(site, recipe))
  }
}

test "in any outage, what falls short is neither asked about nor shown, and holds up no page" (
  sketches: List<Sketch>,
  forbidden: List<SmallId>,
  limits: [Few; 5],
  minimum: SmallTotal,
  askings: List<Asking>,
) {
  var site = Site { ..site_from(sketches, forbidden).with_limits(limits), minimum }
  var search = site.search(), heard = Heard { ceilings: site.rankings.map(each => each.max_score) }
  for asking in askings {
    for Call { request, reply, .. } in asking.run(edit site, edit search, [:outage]) {
      expect heard.could_use(site, request)
      heard.add(request, reply)
    }

    page = search.page()
    expect page.places.all(place => heard.could_reach(site, place.recipe))
    hopefuls = heard.has_failed.count((recipe, has_failed) => {
      not has_failed and heard.could_reach(site, recipe)
    })

    shows_them_all = hopefuls == asking.offset + page.places.size and not page.places.is_empty()
    if (hopefuls == 0 or shows_them_all) and not heard.could_reach(site, unlisted_recipe) {
      expect page.is_last
    }
  }
}
