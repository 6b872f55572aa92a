// How much a search spends, and on what.

import random
import ../src/budget { Prices }
import ../src/protocol { Request }
import ../src/reading { Entry }
import ./site { Few, Ranking, Site, Sketch, SmallId, site_from, totals_of }

const recipe_count = 3000

// Three unrelated rankings of the same recipes, of which a diet forbids half.
fn large_site(prices: Prices, check_cost: u32) -> Site {
  var rng = random.new(1), rankings = List<Ranking>()
  for weight in [u32(3), 2, 1] {
    var entries = List<Entry>()
    for recipe in 0..recipe_count { entries.push(Entry { recipe, score: u32(rng.below(1001)) }) }
    entries.sort_by(entry => -Int(entry.score))
    rankings.push(Ranking { weight, max_score: 1000, entries, batch_size: 10, prices })
  }

  forbidden = Set.of(List.filled_by(recipe_count / 2, half => half * 2))
  Site { rankings, forbidden, check_cost }
}

data Calls { scans: Int, lookups: Int, checks: Int }

fn calls_for_top_ten(take site: Site) -> Calls {
  var search = site.search()
  expect totals_of(site.serve_page(edit search, 0, 10)) == site.expected_page(0, 10)
  Calls {
    scans: site.asked.count(request => request is :scan(_)),
    lookups: site.asked.count(request => request is :look_up(_)),
    checks: site.asked.count(request => request is :check(_)),
  }
}

// The textbook threshold algorithm scans the rankings in step, and looks up each recipe that it
// meets in the other two.
fn textbook_calls(site: Site) -> Calls {
  (_, tenth_total) = site.score_everything()[9]
  var seen = Set<Int>(), depth = 0
  loop {
    depth += 10
    for each in site.rankings {
      seen.extend(each.entries[depth - 10..depth].map(e => e.recipe))
    }

    threshold = site.rankings.sum(each => Int(each.weight) * each.entries[depth - 1].score)
    if tenth_total > threshold { break }
  }

  Calls { scans: 3 * depth / 10, lookups: 2 * seen.size, checks: 10 }
}

fn Calls.cost(self, prices: Prices, check_cost: u32) -> Int {
  @scans * prices.scan + @lookups * prices.lookup + @checks * check_cost
}

test "at any prices, it spends less than the textbook algorithm, and under half of a full scan" {
  prices = Prices { scan: each(u32(1), 10, 1000), lookup: each(u32(1), 10, 1000) }
  site = large_site(prices, 1)
  cost = calls_for_top_ten(site).cost(prices, 1)

  full_scan = Calls { scans: 3 * recipe_count / 10, lookups: 0, checks: 10 }
  expect cost < textbook_calls(site).cost(prices, 1)
  expect cost * 2 < full_scan.cost(prices, 1)
}

test "it avoids whichever kind of call is dear" {
  dear_lookups = calls_for_top_ten(large_site(Prices { scan: 1, lookup: 1000 }, 1))
  dear_scans = calls_for_top_ten(large_site(Prices { scan: 1000, lookup: 1 }, 1))
  expect dear_lookups.lookups == 0
  expect dear_scans.scans * 3 < dear_lookups.scans
}

test "a dear check waits until the recipe has earned its place" {
  site = large_site(Prices { scan: 10, lookup: 10 }, 1000)
  (tenth, _) = site.score_everything()[9]
  without_diet = Site { ..site, forbidden: Set() }.score_everything()
  expect calls_for_top_ten(site).checks - 1 == without_diet.find_where(((id, _)) => id == tenth)
}

test "a cheap check comes first, and saves lookups" {
  prices = Prices { scan: 100, lookup: 10 }
  with_cheap_checks = calls_for_top_ten(large_site(prices, 1))
  with_dear_checks = calls_for_top_ten(large_site(prices, 1000))
  expect with_cheap_checks.lookups * 3 < with_dear_checks.lookups * 2
}

test "of two rankings, the one that's cheap to scan is read further" {
  var site = large_site(Prices { scan: 1000, lookup: 1 }, 1)
  cheap = each(0..3)
  site.rankings[cheap].prices.scan = 1
  var search = site.search()
  _ = site.serve_page(edit search, 0, 10)

  cheap_scans = site.asked.count(request => request is :scan(scan) and scan.source == cheap)
  expect cheap_scans * 2 > site.asked.count(request => request is :scan(_))
}

test "checks stop coming first once the diet turns out to forbid little" {
  site = Site { ..large_site(Prices { scan: 100, lookup: 10 }, 4), forbidden: Set() }

  // After 23 passes, the chance of a rejection is put at 1 in 25, so even a scan isn't worth
  // saving.
  expect calls_for_top_ten(site).checks <= 23 + 10
}

test "of two missing scores, the one that's cheap to look up comes first" {
  var site = large_site(Prices { scan: 100_000, lookup: 1 }, 1)
  for edit ranking in site.rankings { ranking.weight = 1 }
  dear = each(0..3)
  site.rankings[dear].prices.lookup = 10
  var search = site.search()
  _ = site.serve_page(edit search, 0, 10)

  dear_lookups = site.asked.count(request => request is :look_up(lookup) and lookup.source == dear)
  expect dear_lookups * 4 < site.asked.count(request => request is :look_up(_))
}

test "with no prices, a page takes fewer calls than a full scan" {
  var site = large_site(Prices { scan: 0, lookup: 0 }, 0)
  site.rankings.reverse()
  calls = calls_for_top_ten(site)
  expect calls.scans + calls.lookups < 3 * recipe_count / 10
}

fn calls_at_one_price(take site: Site, price: u32, size: Int) -> List<Request> {
  for edit ranking in site.rankings { ranking.prices = Prices { scan: price, lookup: price } }
  site.check_cost = price
  var search = site.search()
  _ = site.serve_page(edit search, 0, size)
  site.asked
}

test "if all calls have one price, it doesn't matter what that is" (
  sketches: List<Sketch>,
  forbidden: List<SmallId>,
  size: Few,
) {
  site = site_from(sketches, forbidden)

  // A power of two keeps the estimates' rounding the same.
  for price in [u32(0), 2, 1 << 31] {
    expect calls_at_one_price(site, price, size) == calls_at_one_price(site, 1, size)
  }
}

test "whichever calls are free, a generous maximum doesn't get a ranking read to its end" {
  prices = Prices { scan: each(u32(0), 1), lookup: each(u32(0), 1) }
  var site = large_site(prices, each(u32(0), 1))
  for edit ranking in site.rankings { ranking.max_score = 10_000 }
  var search = site.search()
  _ = site.serve_page(edit search, 0, 10)
  expect not site.asked.any(request => request is :scan(scan) and scan.offset == recipe_count - 10)
}
