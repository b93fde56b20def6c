// Sets a period beside the service that came before it.
import parallel
import ./fleet { Totals }
import ./verdicts { Assessment }

// Returns what the earlier report made of each of the period's batches, if it listed that one.
pub fn earlier_assessments(period: Totals, earlier: Totals) -> List<Assessment?> {
  assessments = verdicts.assess(earlier)
  parallel.map(period.batches, batch => earlier.find_batch(batch.name).map(at => assessments[at]))
}
