// How well a guess fits the passes that are in use, which have news and aren't set aside.
import ./evidence { is_match, overall_fit }
import ./reading { Comparison }

pub data Gauge { fit: Int, matched: Int, in_use: Int }

// A full gauge can hide a miss that's set aside, so readiness goes by `every_pass_matches` instead.
pub fn Gauge.is_full(self) -> Bool { @in_use > 0 and @matched == @in_use }

spec fn is_in_use(comparison: Comparison, set_aside: Set<Int>) -> Bool {
  comparison.pass.seen is not none and not set_aside.has(comparison.pass.number)
}

pub fn Gauge.new(passes: [Comparison], set_aside: Set<Int>) -> Gauge {
  claim result.in_use == passes.count(it => is_in_use(it, set_aside))
  claim result.matched == passes.count(it => is_in_use(it, set_aside) and it.fit() == 100)
  claim (result.fit == 100) == (result.in_use > 0 and result.matched == result.in_use)
  spec total = passes.sum(it => if is_in_use(it, set_aside) { Int(it.fit() else 0) } else { 0 })
  claim result.fit == if result.in_use == 0 { 0 } else { total / result.in_use }

  fits = passes.filter_map(it => if set_aside.has(it.pass.number) { none } else { it.fit() })
  prove fits.sum() == total
  Gauge { fit: overall_fit(fits), matched: fits.count(is_match), in_use: fits.size }
}
