// How a laptop's record bears on a check whose value has gone bad.
import ./definitions { Check, Definition }
import ./evidence { Evidence }
import ./laptops { Laptop }
import ./policies { Demand, are_demands }
import ./records { Grace, Memory, Record }
import ./terms {
  breaks_demand, has_fresh_value, is_first_broken, is_recalled, judged_value, kept_grace,
  kept_value, latest_grace, memory_of, reported_value, would_break,
}
import ./values { Value }

pub const days_between_graces = 30

// Whether these hold what the policy, the report and the record say about the check.
pub spec fn are_inputs(
  demands: [Demand],
  reported: Evidence,
  memory: Memory?,
  definition: Definition,
  laptop: Laptop,
  record: Record?,
  check: Check,
  now: Moment,
) -> Bool {
  are_demands(demands, definition, laptop, record, check, now)
    and reported.value() == reported_value(laptop, check)
    and reported.is_fresh(now) == has_fresh_value(definition, laptop, check, now)
    and identical(memory, memory_of(record, check))
}

// The earliest deadline of the demands that the value breaks.
pub fn first_due(evidence: Evidence, demands: [Demand], grace: Grace?) -> Moment? {
  claim every definition: Definition, laptop: Laptop, record: Record?, check: Check, now: Moment {
    if are_demands(demands, definition, laptop, record, check, now) {
      is_first_broken(definition, laptop, record, check, now, grace, evidence.value(), result)
    }
  }

  demands
    .filter_map(demand => if evidence.breaks(demand.expected) {
      demand.due_with(grace)
    } else {
      none
    })
    .min()
}

// Returns the kept value if the check is to be judged by it, and none if by the report's own.
pub fn recall(
  check: Check,
  demands: [Demand],
  reported: Evidence,
  memory: Memory?,
  grace: Grace?,
  now: Moment,
) -> Evidence? {
  claim if result is some(evidence) {
    evidence is :kept(value) and memory is some(kept) and check.kind.read(kept.value) == value
  }

  claim every definition: Definition, laptop: Laptop, record: Record? {
    if are_inputs(demands, reported, memory, definition, laptop, record, check, now) {
      (result is not none) == is_recalled(definition, laptop, record, check, now, grace)
        and (result else reported).value()
          == judged_value(definition, laptop, record, check, now, grace)
    }
  }

  if reported.is_fresh(now) { return none }
  kept = Evidence.kept(try check.kind.read((try memory).value))
  due = try first_due(kept, demands, grace)
  if first_due(reported, demands, grace) is some(own) and own <= due { none } else { kept }
}

// Returns none unless a grace begins now.
pub fn new_grace(
  check: Check,
  demands: [Demand],
  reported: Evidence,
  memory: Memory?,
  now: Moment,
) -> Grace? {
  claim every definition: Definition, laptop: Laptop, record: Record? {
    if are_inputs(demands, reported, memory, definition, laptop, record, check, now) {
      (result else kept_grace(record, check))
        == latest_grace(definition, laptop, record, check, now)
    }
  }

  ends = now + 1h * try check.grace_hours
  if not (try memory).is_passing { return none }
  earlier = memory?.grace
  if earlier is some(grace) and now - grace.began < 24h * days_between_graces { return none }

  evidence = recall(check, demands, reported, memory, earlier, now) else reported
  has_slipped = demands.any(demand => {
    demand.is_rule() and demand.due_with(earlier) < ends and evidence.breaks(demand.expected)
  })

  if has_slipped { Grace { began: now, ends } } else { none }
}

// Whichever value is judged, it breaks something that's due as early as what the other breaks.
pub proof fn worst_value_is_judged(
  definition: Definition,
  laptop: Laptop,
  record: Record?,
  check: Check,
  now: Moment,
  value: Value?,
) {
  require value == reported_value(laptop, check)
    or (value == kept_value(record, check) and not has_fresh_value(definition, laptop, check, now))

  spec grace = latest_grace(definition, laptop, record, check, now)
  claim every due: Moment {
    if would_break(definition, laptop, record, check, now, grace, value, due) {
      any sooner: Moment {
        sooner <= due and breaks_demand(definition, laptop, record, check, now, sooner)
      }
    }
  }
}
