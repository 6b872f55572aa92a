// Estimates which call is the best value, from the prices and from what earlier calls achieved.

import ./evidence { Evidence }
import ./reading { Score }

// The price of one call, in any unit, so long as a search uses the same one throughout.
pub type Cost = u32

pub data Prices { scan: Cost, lookup: Cost }

// A price in small parts, of which a free call costs one. If it cost nothing, all free calls would
// tie, and the first would be chosen however little it achieved.
type Parts = Int where it > 0

fn in_parts(price: Cost) -> Parts { max(Int(price) * 1024, 1) }

type Meter {
  scan_price: Parts,
  lookup_price: Parts,
  lookups: Int = 0,
  // The ceiling after each scan.
  ceilings: List<Score> = [],
}

pub type Budget { meters: List<Meter>, check_price: Parts, verdicts: Int = 0, rejections: Int = 0 }

pub fn Budget.new(prices: [Prices], check_cost: Cost) -> Budget {
  meters = prices.map(each => Meter {
    scan_price: in_parts(each.scan),
    lookup_price: in_parts(each.lookup),
  })

  Budget { meters, check_price: in_parts(check_cost) }
}

pub fn Budget.note_scan(edit self, source: Size, ceiling: Score) {
  @meters[source].ceilings.push(ceiling)
}

pub fn Budget.note_lookup(edit self, source: Size) { @meters[source].lookups += 1 }

pub fn Budget.note_verdict(edit self, has_passed: Bool) {
  @verdicts += 1
  if not has_passed { @rejections += 1 }
}

// What scanning this source is likely to cost for each point that the threshold falls.
pub fn Budget.scan_cost_per_point(self, evidence: Evidence, source: Size) -> F64 {
  meter = @meters[source]
  if evidence.headroom(source) == 0 { return F64.infinity() }
  if meter.ceilings.is_empty() {
    return F64(meter.scan_price) / F64(evidence.headroom(source))
  }

  // The first quarter of the scans is left out, since an early drop says nothing of the tail, and
  // the declared maximum may be far above any real score.
  scans = meter.ceilings.size
  earlier = (scans - 1) / 4
  ceiling = F64(evidence.readings[source].ceiling)
  recent_fall = (F64(meter.ceilings[earlier]) - ceiling) / F64(scans - earlier)

  // This is a hope that fades, so that a long run of ties isn't given up on for good.
  fall_per_scan = recent_fall + ceiling / F64(scans) / F64(scans)
  F64(meter.scan_price) / (fall_per_scan * F64(evidence.criteria[source].weight))
}

// What a lookup costs for each point of doubt that it removes. The source must have some headroom.
pub fn Budget.lookup_cost_per_point(self, evidence: Evidence, source: Size) -> F64 {
  F64(@meters[source].lookup_price) / F64(evidence.headroom(source))
}

// A lookup is sure to settle one recipe, while a scan may settle many or none. Nothing says in
// advance which will pay, so this keeps a source's spending on the two level.
pub fn Budget.prefers_scan(self, source: Size) -> Bool {
  Meter { scan_price, lookup_price, lookups, ceilings } = @meters[source]
  i128(ceilings.size + 1) * scan_price < i128(lookups + 1) * lookup_price
}

// Whether a dietary check is likely to save more than it costs, by making the next call to this
// source needless.
pub fn Budget.prefers_check(self, source: Size) -> Bool {
  Meter { scan_price, lookup_price, .. } = @meters[source]
  chance_of_rejection = F64(@rejections + 1) / F64(@verdicts + 2)
  saving = if @prefers_scan(source) { scan_price } else { lookup_price }
  F64(@check_price) < chance_of_rejection * F64(saving)
}
