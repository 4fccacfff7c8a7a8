// How a laptop's record bears on a check whose value has gone bad.
import ./definitions { Check }
import ./evidence { Evidence }
import ./policies { Demand }
import ./records { Memory }

// The earliest deadline of the demands that the value breaks.
fn first_due(evidence: Evidence, demands: [Demand]) -> Moment? {
  demands
    .filter_map(demand => if evidence.breaks(demand.expected) { demand.due } else { none })
    .min()
}

// Returns the kept value if the check is to be judged by it, and none if by the report's own.
pub fn recall(
  check: Check,
  demands: [Demand],
  reported: Evidence,
  memory: read Memory?,
  now: Moment,
) -> Evidence? {
  if reported.is_fresh(now) { return none }
  kept = Evidence.kept(try check.kind.read((try memory).value))
  due = try first_due(kept, demands)
  if first_due(reported, demands) is some(own) and own <= due { none } else { kept }
}
