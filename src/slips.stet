// How a laptop's record bears on a check whose value has gone bad.
import ./definitions { Check }
import ./evidence { Evidence }
import ./policies { Demand, are_demands }
import ./records { Grace, Memory }
import ./terms { Situation }

pub const days_between_graces = 30

// Whether these hold what the policy, the report and the record say about the check.
pub spec fn are_about(
  situation: Situation,
  check: Check,
  demands: [Demand],
  reported: Evidence,
  memory: Memory?,
  now: Moment,
) -> Bool {
  check == situation.check
    and now == situation.now
    and are_demands(demands, situation)
    and reported.value() == situation.reported_value()
    and reported.is_fresh(now) == situation.has_fresh_value()
    and identical(memory, situation.memory())
}

// The earliest deadline of the demands that the value breaks.
pub fn first_due(evidence: Evidence, demands: [Demand], grace: Grace?) -> Moment? {
  claim every situation: Situation {
    if are_demands(demands, situation) {
      situation.is_first_broken(grace, evidence.value(), result)
    }
  }

  demands
    .filter_map(demand => if evidence.breaks(demand.expected) {
      demand.due_with(grace)
    } else {
      none
    })
    .min()
}

// Returns the kept value if the check is to be judged by it, and none if by the report's own.
pub fn recall(
  check: Check,
  demands: [Demand],
  reported: Evidence,
  memory: Memory?,
  grace: Grace?,
  now: Moment,
) -> Evidence? {
  claim if result is some(evidence) {
    evidence is :kept(value) and memory is some(kept) and check.kind.read(kept.value) == value
  }

  claim every situation: Situation {
    if are_about(situation, check, demands, reported, memory, now) {
      (result is not none) == situation.is_recalled(grace)
        and (result else reported).value() == situation.judged_value(grace)
    }
  }

  if reported.is_fresh(now) { return none }
  kept = Evidence.kept(try check.kind.read((try memory).value))
  due = try first_due(kept, demands, grace)
  if first_due(reported, demands, grace) is some(own) and own <= due { none } else { kept }
}

// Returns none unless a grace begins now.
pub fn new_grace(
  check: Check,
  demands: [Demand],
  reported: Evidence,
  memory: Memory?,
  now: Moment,
) -> Grace? {
  claim every situation: Situation {
    if are_about(situation, check, demands, reported, memory, now) {
      (result else situation.kept_grace()) == situation.latest_grace()
    }
  }

  ends = now + 1h * try check.grace_hours
  if not (try memory).is_passing { return none }
  earlier = memory?.grace
  if earlier is some(grace) and now - grace.began < 24h * days_between_graces { return none }

  evidence = recall(check, demands, reported, memory, earlier, now) else reported
  has_slipped = demands.any(demand => {
    demand.is_rule() and demand.due_with(earlier) < ends and evidence.breaks(demand.expected)
  })

  if has_slipped { Grace { began: now, ends } } else { none }
}
