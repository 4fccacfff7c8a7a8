// How a laptop's record bears on a check whose value has gone bad.
import ./definitions { Check }
import ./evidence { Evidence }
import ./policies { Demand }
import ./records { Grace, Memory }

pub const days_between_graces = 30

// The earliest deadline of the demands that the value breaks.
fn first_due(evidence: Evidence, demands: [Demand], grace: Grace?) -> Moment? {
  demands
    .filter_map(demand => if evidence.breaks(demand.expected) {
      demand.due_with(grace)
    } else {
      none
    })
    .min()
}

// Returns the kept value if the check is to be judged by it, and none if by the report's own.
pub fn recall(
  check: Check,
  demands: [Demand],
  reported: Evidence,
  memory: Memory?,
  grace: Grace?,
  now: Moment,
) -> Evidence? {
  if reported.is_fresh(now) { return none }
  kept = Evidence.kept(try check.kind.read((try memory).value))
  due = try first_due(kept, demands, grace)
  if first_due(reported, demands, grace) is some(own) and own <= due { none } else { kept }
}

// Returns none unless a grace begins now.
pub fn new_grace(
  check: Check,
  demands: [Demand],
  reported: Evidence,
  memory: Memory?,
  now: Moment,
) -> Grace? {
  ends = now + 1h * try check.grace_hours
  if not (try memory).is_passing { return none }
  earlier = memory?.grace
  if earlier is some(grace) and now - grace.began < 24h * days_between_graces { return none }

  evidence = recall(check, demands, reported, memory, earlier, now) else reported
  has_slipped = demands.any(demand => {
    demand.is_rule() and demand.due_with(earlier) < ends and evidence.breaks(demand.expected)
  })

  if has_slipped { Grace { began: now, ends } } else { none }
}
