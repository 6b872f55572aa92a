// What a reader gets by asking for a page again and again, while some calls keep missing.

import ./site { Fault, Few, Ranking, Site, Sketch, SmallId, ranking, site_from, totals_of }

// A recipe whose check never gets an answer, and how it fails.
data BadRow { recipe: SmallId, breaks_its_group: Bool }

fn BadRow.fault(self) -> Fault {
  if @breaks_its_group { :bad_check(@recipe) } else { :no_check(@recipe) }
}

test "whichever checks fail, asking again gives the page that leaving out just those would" (
  sketches: List<Sketch>,
  forbidden: List<SmallId>,
  limits: [Few; 5],
  patience: Few,
  bad_rows: List<BadRow>,
  offset: Few,
  size: Few,
) {
  var site = Site { ..site_from(sketches, forbidden).with_limits(limits), patience: patience + 1 }
  var search = site.search(), without_them = copy site
  for row in bad_rows.first_items(6) {
    site.faults.push(row.fault())
    without_them.forbidden.add(row.recipe)
  }

  for _ in 0..30 { _ = site.serve_page(edit search, offset, size) }
  expect totals_of(search.page()) == without_them.expected_page(offset, size)
}

test "with no scans to stand in, asking again gets past a row that breaks a group lookup" (
  bad_row: SmallId,
  limit: Few,
) {
  rating = Ranking { ..ranking(1000, List.filled_by(9, id => (id, u32(100 - id)))), batch_size: 9 }
  speed = Ranking { ..ranking(1, List.filled_by(9, id => (id, u32(7)))), lookup_limit: limit + 1 }
  var site = Site { rankings: [rating, speed], faults: [:no_scans(1), :bad_score(1, bad_row)] }

  // The page ends just before that row, so single lookups would complete it.
  var search = site.search(), size = if bad_row < 0 { 9 } else { bad_row }
  _ = site.serve_page(edit search, 0, size)
  expect totals_of(site.serve_page(edit search, 0, size)) == site.expected_page(0, size)
}
