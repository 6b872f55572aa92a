// A fake recipe site, which answers a search's requests and can also score every recipe.

import ../src/budget { Prices }
import ../src/evidence { Criterion }
import ../src/page { Page }
import ../src/protocol { Batch, Reply, Request }
import ../src/reading { Entry }
import ../toprank { Search, Source }

pub data Ranking {
  weight: u32,
  max_score: u32,
  entries: List<Entry>,
  ties_by_id: Bool = false,
  batch_size: Size = 1,
  prices: Prices = Prices { scan: 1, lookup: 1 },
  lookup_limit: u32 = 1,
}

pub type Fault =
  | no_scans(Few)
  | no_lookups(Few)
  | no_score(Few, SmallId)
  | no_check(SmallId)
  | no_checks
  // These fail any call that names the recipe.
  | bad_score(Few, SmallId)
  | bad_check(SmallId)

pub data Site {
  rankings: List<Ranking>,
  forbidden: Set<Int> = Set(),
  minimum: Int = 0,
  check_cost: u32 = 1,
  check_limit: u32 = 1,
  patience: u32 = 3,
  faults: List<Fault> = [],
  asked: List<Request> = [],
}

// Makes a ranking from pairs of a recipe and its score, which are already in order.
pub fn ranking(weight: u32, pairs: [(Int, u32)]) -> Ranking {
  Ranking {
    weight,
    max_score: 100,
    entries: pairs.map(((recipe, score)) => Entry { recipe, score }),
  }
}

// Lists this many recipes, with ids from 0, and gives each the score `100 - id`.
pub fn numbered(count: Size) -> Ranking {
  ranking(1, List.filled_by(count, id => (id, u32(100 - id))))
}

pub fn Site.search(self) -> Search {
  sources = @rankings.map(each => {
    criterion = Criterion {
      weight: each.weight,
      max_score: each.max_score,
      ties_by_id: each.ties_by_id,
    }

    Source { criterion, prices: each.prices, lookup_limit: each.lookup_limit }
  })

  Search.new(sources, @check_cost, @patience, @check_limit, @minimum)
}

pub fn Site.answer(edit self, request: Request) -> Reply {
  @asked.push(request)
  if @faults.any(fault => silences(fault, request)) { return :silence }
  match request {
    :scan(scan) => {
      Ranking { entries, batch_size, .. } = @rankings[scan.source]
      end = min(scan.offset + batch_size, entries.size)
      :batch(Batch { entries: entries[scan.offset..end], is_last: end == entries.size })
    }
    :look_up(group) => :scores(group.recipes.map(recipe => @score_of(group.source, recipe)))
    :check(recipes) => :verdicts(recipes.map(recipe => @verdict_on(recipe)))
  }
}

fn Site.score_of(self, source: Size, recipe: Int) -> u32? {
  if @faults.any(fault => fault is :no_score(at, id) and at == source and id == recipe) {
    return none
  }

  @rankings[source].entries.first_where(each => each.recipe == recipe)?.score else 0
}

fn Site.verdict_on(self, recipe: Int) -> Bool? {
  if @faults.any(fault => fault is :no_check(id) and id == recipe) { return none }
  not @forbidden.has(recipe)
}

fn silences(fault: Fault, request: Request) -> Bool {
  match fault {
    :no_scans(source) => request is :scan(scan) and scan.source == source
    :no_lookups(source) => request is :look_up(lookup) and lookup.source == source
    :no_score(_, _) | :no_check(_) => false
    :no_checks => request is :check(_)
    :bad_score(source, recipe) =>
      request is :look_up(lookup) and lookup.source == source and lookup.recipes.has(recipe)
    :bad_check(recipe) => request is :check(recipes) and recipes.has(recipe)
  }
}

pub fn Site.serve_page(edit self, edit search: Search, offset: Int, size: Int) -> Page {
  search.start_page(offset, size)
  while search.next_request() is some(request) { search.reply(@answer(request)) }
  search.page()
}

// The plain model: every allowed recipe that reaches the minimum, with its total, best first.
pub fn Site.score_everything(self) -> List<(Int, Int)> {
  var totals = Map<Int, Int>()
  for each in @rankings {
    for entry in each.entries {
      totals.get_or_insert(entry.recipe, 0) += Int(each.weight) * Int(entry.score)
    }
  }

  allowed = totals.into_list().filter(((recipe, _)) => not @forbidden.has(recipe))
  good_enough = allowed.filter(((_, total)) => total >= @minimum)
  good_enough.sorted_by(((recipe, total)) => (-total, recipe))
}

pub fn Site.expected_page(self, offset: Int, size: Int) -> List<(Int, Int)> {
  all = @score_everything()
  all[min(offset, all.size)..min(offset + size, all.size)]
}

pub fn marks_of(page: Page) -> List<(Int, Bool)> {
  page.places.map(place => (place.recipe, place.is_certain))
}

pub fn totals_of(page: Page) -> List<(Int, Int)> {
  page.places.map(place => (place.recipe, place.min_total))
}

// The values here are few, so that generated sites are full of ties, zeros and overlaps.
pub type Few = u32 where it <= 3
pub type SmallId = Int where -3 <= it <= 8
pub type SmallTotal = Int where 0 <= it <= 16

pub data Sketch {
  weight: Few,
  ties_by_id: Bool,
  batch_size: Few,
  prices: Prices,
  scores: List<(SmallId, Few)>,
}

pub fn site_from(sketches: [Sketch], forbidden: [SmallId]) -> Site {
  Site { rankings: sketches.first_items(4).map(ranking_from), forbidden: Set.of(forbidden) }
}

// Gives the checks and each ranking's lookups a limit of their own, which may be 1.
pub fn Site.with_limits(self, choices: [Few; 5]) -> Site {
  limits = choices.map(choice => [1, 2, 3, u32.max_value()][choice])
  var site = Site { ..self, check_limit: limits[4] }
  for source, edit each in site.rankings { each.lookup_limit = limits[source] }
  site
}

fn ranking_from(sketch: Sketch) -> Ranking {
  var scores = Map<Int, u32>()
  for (recipe, score) in sketch.scores { scores[recipe] = score }
  entries = scores.map((recipe, score) => Entry { recipe, score })
  Ranking {
    weight: sketch.weight,
    max_score: 3,
    entries: entries.sorted_by(
      entry => (-Int(entry.score), if sketch.ties_by_id { entry.recipe } else { 0 })
    ),
    ties_by_id: sketch.ties_by_id,
    batch_size: sketch.batch_size + 1,
    prices: sketch.prices,
  }
}
